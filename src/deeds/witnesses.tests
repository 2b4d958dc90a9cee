// A witness, such as the oak in "a stake 15 feet west of an oak", isn't the monument.
import server/scenarios
import ./lots { expect_report }

test "a witness to a point isn't taken for the corner" with scenarios {
  monuments = """
    P,1015,2320,iron pipe
    C,1660,2320,cedar post
    """
  entries = """
    thence north 20 chains to a point 15 feet west of an iron pipe
      no match: no monument nearby fits the phrase
      corner: E 1000.00 N 2320.00 (computed from the call)

    thence east 10 chains to a cedar post
      accepted: C (cedar post), score 100, misfit +0.00 ft and +0°00'00"
      corner: E 1660.00 N 2320.00
    """
  expect_report(monuments, entries, unresolved: [1])
}

test "a witness is no rival to the monument that it witnesses" with scenarios {
  monuments = """
    S,1000,2320,stone
    O,1013.2,2320,white oak
    """
  entries = """
    thence north 20 chains to a stone 20 links west of a white oak
      accepted: S (stone), score 29, misfit +0.00 ft and +0°00'00"
      corner: E 1000.00 N 2320.00
    """
  expect_report(monuments, entries)
}

test "a witness in the catalog doesn't make its monument a candidate" with scenarios {
  monuments = """
    P,1012.5,2320,iron pin 12.5 ft east of a white oak
    Q,1660,2320,iron pin 2 rods south of a red oak
    """
  entries = """
    thence north 20 chains to a white oak
      no match: no monument nearby fits the phrase
      corner: E 1000.00 N 2320.00 (computed from the call)

    thence east 10 chains to an iron pin
      accepted: Q (iron pin 2 rods south of a red oak), score 50, misfit +0.00 ft and +0°00'00"
      corner: E 1660.00 N 2320.00
    """
  expect_report(monuments, entries, unresolved: [1])
}

test "a witness after \"whence\" isn't taken for the corner" with scenarios {
  monuments = """
    B,1000,1660,cedar stake
    C,1013.2,1660,white oak
    D,1330,1660,stone whence a beech bears north 10 links
    E,1330,1666.6,beech
    """
  entries = """
    thence north 10 chains to a stake whence a white oak bears east 20 links
      accepted: B (cedar stake), score 23, misfit +0.00 ft and +0°00'00"
      corner: E 1000.00 N 1660.00

    thence east 5 chains to a beech
      accepted: E (beech), score 100, misfit +0.07 ft and -1°08'45"
      corner: E 1330.00 N 1666.60
    """
  expect_report(monuments, entries)
}

test "a distance before a name ends nothing, and one after it still scores" with scenarios {
  monuments = """
    P,1000,1660,iron pipe
    Q,1330,1660,iron pipe 3 feet long
    R,1000,1990,iron pipe 4 feet north of a beech
    """
  entries = """
    thence north 10 chains to a 2 foot iron pipe
      accepted: P (iron pipe), score 67, misfit +0.00 ft and +0°00'00"
      corner: E 1000.00 N 1660.00

    thence east 5 chains to an iron pipe
      ambiguous: 2 candidates agree with the distance
        R (iron pipe 4 feet north of a beech), score 50, misfit +0.00 ft and -90°00'00"
        Q (iron pipe 3 feet long), score 58, misfit +0.00 ft and +0°00'00"
      corner: E 1330.00 N 1660.00 (computed from the call)
    """
  expect_report(monuments, entries, unresolved: [2])
}

test "a distance with a foot mark ends a name, unless it comes first" with scenarios {
  monuments = """
    S,1000,1660,stake
    O,1015,1660,white oak
    P,1330,1672,iron pin 12’ north of a beech
    Q,1330,1462,iron pipe
    """
  entries = """
    thence north 10 chains to a stake 15' west of a white oak
      accepted: S (stake), score 34, misfit +0.00 ft and +0°00'00"
      corner: E 1000.00 N 1660.00

    thence east 5 chains to a beech
      no match: no monument nearby fits the phrase
      corner: E 1330.00 N 1660.00 (computed from the call)

    thence south 3 chains to a 2' iron pipe
      accepted: Q (iron pipe), score 80, misfit +0.00 ft and +0°00'00"
      corner: E 1330.00 N 1462.00
    """
  expect_report(monuments, entries, unresolved: [2])
}

test "a fraction of a chain after a size keeps the witness out" with scenarios {
  monuments = """
    B,1000,1660,4x4 post
    C,1033,1660,oak
    D,1330,1660,stone
    E,1330,1000,6x6 1/2 chain west of a beech
    """
  entries = """
    thence north 10 chains to a 4x4 1/2 chain west of an oak
      accepted: B (4x4 post), score 25, misfit +0.00 ft and +0°00'00"
      corner: E 1000.00 N 1660.00

    thence east 5 chains to a 2 x 4 1/2 foot stone
      accepted: D (stone), score 29, misfit +0.00 ft and +0°00'00"
      corner: E 1330.00 N 1660.00

    thence south 10 chains to a beech
      no match: no monument nearby fits the phrase
      corner: E 1330.00 N 1000.00 (computed from the call)
    """
  expect_report(monuments, entries, unresolved: [3])
}
