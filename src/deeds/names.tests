// Which words of a phrase say what its monument is.
import server/scenarios
import ./lots { expect_report }

test "being found or marked doesn't make a monument a candidate" with scenarios {
  monuments = """
    P,1000,1660,iron pin found
    S,1330,1660,marked stone
    O,1330,1462,white oak
    """
  entries = """
    thence north 10 chains to an iron pipe found
      no match: no monument nearby fits the phrase
      corner: E 1000.00 N 1660.00 (computed from the call)

    thence east 5 chains to a marked tree
      no match: no monument nearby fits the phrase
      corner: E 1330.00 N 1660.00 (computed from the call)

    thence south 3 chains to a marked 2 foot white oak
      accepted: O (white oak), score 67, misfit +0.00 ft and +0°00'00"
      corner: E 1330.00 N 1462.00
    """
  expect_report(monuments, entries, unresolved: [1, 2])
}

test "a point in the road is no point of rocks" with scenarios {
  monuments = """
    R,1000,1660,point of rocks
    T,1264,1660,point of rocks
    """
  entries = """
    thence north 10 chains to a point in the road
      no match: no monument nearby fits the phrase
      corner: E 1000.00 N 1660.00 (computed from the call)

    thence east 4 chains to the point of rocks
      accepted: T (point of rocks), score 100, misfit +0.00 ft and +0°00'00"
      corner: E 1264.00 N 1660.00

    thence south 3 chains to a point
      the call names no monument
      corner: E 1264.00 N 1462.00 (computed from the call)
    """
  expect_report(monuments, entries, unresolved: [1])
}

test "a name may open with a distance, be only a size, or end at a bracket" with scenarios {
  monuments = """
    B,1000,1660,stone wall
    C,1000,1660.5,fence
    D,1330,1660,26 inch tree
    E,1330.5,1660,24 inch oak
    F,1330,1000,4x4 post
    G,1330,1000.5,6x6 post
    H,1000.5,1000,twin hickories
    """
  entries = """
    thence north 10 chains to a 1,320 foot stone wall, by a fence
      accepted: B (stone wall), score 50, misfit +0.00 ft and +0°00'00"
      corner: E 1000.00 N 1660.00

    thence east 5 chains to a 24 inch tree
      accepted: D (26 inch tree), score 67, misfit +0.00 ft and +0°00'00"
      corner: E 1330.00 N 1660.00

    thence south 10 chains to a 4x4
      accepted: F (4x4 post), score 67, misfit +0.00 ft and +0°00'00"
      corner: E 1330.00 N 1000.00

    thence west 5 chains to a hickory (near the granite bound)
      accepted: H (twin hickories), score 40, misfit -0.50 ft and +0°00'00"
      corner: E 1000.50 N 1000.00
    """
  expect_report(monuments, entries)
}
