// A size, such as 24" or 4x4, counts in the score but not in which monuments fit.
import server/scenarios
import ./lots { expect_report }

test "a monument of another kind is no candidate for having the same size" with scenarios {
  monuments = """
    R,1660,1000,1/2 inch rebar
    W,1660,1660,24 inch white oak
    O,1000,2320,24 inch red oak
    """
  entries = """
    thence north 10 chains to a 1/2 inch pipe
      no match: no monument nearby fits the phrase
      corner: E 1000.00 N 1660.00 (computed from the call)

    thence east 10 chains to a 24 inch white oak
      accepted: W (24 inch white oak), score 100, misfit +0.00 ft and +0°00'00"
      corner: E 1660.00 N 1660.00
    """
  expect_report(monuments, entries, unresolved: [1])
}

test "a tree of another size is still a rival" with scenarios {
  monuments = """
    G,1000,1660,"26"" oak"
    H,1660,1000,"24"" oak"
    """
  entries = """
    thence north 10 chains to a 24" oak
      ambiguous: 2 candidates agree with the distance
        G (26" oak), score 50, misfit +0.00 ft and +0°00'00"
        H (24" oak), score 100, misfit +0.00 ft and +90°00'00"
      corner: E 1000.00 N 1660.00 (computed from the call)
    """
  expect_report(monuments, entries, unresolved: [1])
}

test "a pipe fits a pipe of any size or none, and no rebar" with scenarios {
  monuments = """
    P,1000,1660,iron pipe
    R,1000.5,1660,1/2 inch rebar
    Q,1264,1660,3/4 inch pipe
    """
  entries = """
    thence north 10 chains to a 1/2 inch pipe
      accepted: P (iron pipe), score 34, misfit +0.00 ft and +0°00'00"
      corner: E 1000.00 N 1660.00

    thence east 4 chains to a 1/2 inch pipe
      accepted: Q (3/4 inch pipe), score 50, misfit +0.00 ft and +0°00'00"
      corner: E 1264.00 N 1660.00
    """
  expect_report(monuments, entries)
}

test "the \"in.\" or \"by\" of a size doesn't cut a name short" with scenarios {
  monuments = """
    P,1000,1660,iron pipe
    C,1660,1000,2 in. cedar post
    S,1660,1660,4 by 4 stone
    """
  entries = """
    thence north 10 chains to a 2 in. iron pipe
      accepted: P (iron pipe), score 80, misfit +0.00 ft and +0°00'00"
      corner: E 1000.00 N 1660.00

    thence east 10 chains to a stone
      accepted: S (4 by 4 stone), score 67, misfit +0.00 ft and +0°00'00"
      corner: E 1660.00 N 1660.00
    """
  expect_report(monuments, entries)
}

test "a size in \"in.\" at the end of a call hides no rival" with scenarios {
  monuments = """
    B,1000,1660,white oak
    C,1330,1660,iron pipe
    D,1330.5,1660,pipe
    """
  entries = """
    thence north 10 chains to an oak 24 in.;
      accepted: B (white oak), score 50, misfit +0.00 ft and +0°00'00"
      corner: E 1000.00 N 1660.00

    thence east 5 chains to a pipe 2 in.
      ambiguous: 2 candidates agree with the distance
        C (iron pipe), score 50, misfit +0.00 ft and +0°00'00"
        D (pipe), score 67, misfit +0.50 ft and +0°00'00"
      corner: E 1330.00 N 1660.00 (computed from the call)
    """
  expect_report(monuments, entries, unresolved: [2])
}

test "a fraction's sign in the catalog doesn't hide a rival" with scenarios {
  size = each("½", "1/2")
  monuments = """
    H,1000,1660,"½"" pipe"
    P,1660,1000,pipe
    """
  entries = """
    north 10 chains to a {size}" pipe
      ambiguous: 2 candidates agree with the distance
        H (½" pipe), score 100, misfit +0.00 ft and +0°00'00"
        P (pipe), score 50, misfit +0.00 ft and +90°00'00"
      corner: E 1000.00 N 1660.00 (computed from the call)
    """
  expect_report(monuments, entries, unresolved: [1])
}

test "a size is read as its figures, however its fraction is typed" with scenarios {
  monuments = """
    B,1000,1660,⅝ inch pipe
    C,1000,1660.5,steel rebar
    D,1330,1660.5,5\u{2044}8 inch rebar
    E,1330.5,1660.5,iron pipe
    F,1330.5,1000.5,"⅝"" rebar"
    G,1330.5,1000,"5/8"" rebar"
    """
  entries = """
    thence north 10 chains to a ⅝ inch rebar
      accepted: C (steel rebar), score 34, misfit +0.50 ft and +0°00'00"
      corner: E 1000.00 N 1660.50

    thence east 5 chains to a 5\u{2044}8 inch pipe
      accepted: E (iron pipe), score 34, misfit +0.50 ft and +0°00'00"
      corner: E 1330.50 N 1660.50

    thence south 10 chains to a capped rebar
      ambiguous: 2 candidates agree with the distance
        F (⅝" rebar), score 40, misfit +0.00 ft and +0°00'00"
        G (5/8" rebar), score 40, misfit +0.50 ft and +0°00'00"
      corner: E 1330.50 N 1000.50 (computed from the call)
    """
  expect_report(monuments, entries, unresolved: [3])
}

test "a size may have a dash, a times sign or an opening quote" with scenarios {
  monuments = """
    B,1000,1660,24–inch elm
    C,1000,1660.5,white oak
    D,1330,1660.5,cedar post
    E,1330,1000.5,red oak
    """
  entries = """
    thence north 10 chains to a 24–inch oak
      accepted: C (white oak), score 40, misfit +0.50 ft and +0°00'00"
      corner: E 1000.00 N 1660.50

    thence east 5 chains to a 4×4 post
      accepted: D (cedar post), score 50, misfit +0.00 ft and +0°00'00"
      corner: E 1330.00 N 1660.50

    thence south 10 chains to a 24“ oak
      accepted: E (red oak), score 50, misfit +0.00 ft and +0°00'00"
      corner: E 1330.00 N 1000.50
    """
  expect_report(monuments, entries)
}

test "a size may be joined by hyphens, or be feet and then inches" with scenarios {
  monuments = """
    B,1000,1660,cedar post
    C,1000,1660.5,4-by-4 stone
    D,1330,1660,locust post
    E,1330.5,1660,2 ft. 6 in. stone
    F,1330,1000,fence post
    G,1330,999.5,4-by-4 post
    """
  entries = """
    thence north 10 chains to a 4-by-4 post
      accepted: B (cedar post), score 50, misfit +0.00 ft and +0°00'00"
      corner: E 1000.00 N 1660.00

    thence east 5 chains to a 2 ft. 6 in. post
      accepted: D (locust post), score 34, misfit +0.00 ft and +0°00'00"
      corner: E 1330.00 N 1660.00

    thence south 10 chains to a post
      ambiguous: 2 candidates agree with the distance
        F (fence post), score 67, misfit +0.00 ft and +0°00'00"
        G (4-by-4 post), score 67, misfit +0.50 ft and +0°00'00"
      corner: E 1330.00 N 1000.00 (computed from the call)
    """
  expect_report(monuments, entries, unresolved: [3])
}

test "a fraction's sign is read in a course, a size, a witness's distance and a second call"
    with scenarios {
  monuments = """
    B,1000,1206.25,"1 1/2"" pipe"
    C,1000,1206.75,"1½"" rebar"
    D,1148.5,1206.25,cedar stake
    E,1149,1206.25,white oak
    """
  entries = """
    thence north 12½ rods to a 1½" pipe
      accepted: B (1 1/2" pipe), score 100, misfit +0.00 ft and +0°00'00"
      corner: E 1000.00 N 1206.25

    thence east 2¼ chains to a stake 7½' west of a white oak
      accepted: D (cedar stake), score 23, misfit +0.00 ft and +0°00'00"
      corner: E 1148.50 N 1206.25

    thence south 3 chains to a post; then WEST 2¼ chains to a stone
      unreadable: each call needs a line of its own
    """
  expect_report(monuments, entries, unresolved: [3])
}
