// A call to the beginning runs to the known corner.
import server/scenarios
import ./lots { expect_report }

test "the closing call is accepted when the acreage follows" with scenarios {
  monuments = """
    B,1000,2320,stone pile
    C,2320,2320,cedar post
    D,2320.5,1000,white oak
    """
  entries = """
    thence north 20 chains to the old stone pile
      accepted: B (stone pile), score 100, misfit +0.00 ft and +0°00'00"
      corner: E 1000.00 N 2320.00

    thence east 20 chains to a cedar post
      accepted: C (cedar post), score 100, misfit +0.00 ft and +0°00'00"
      corner: E 2320.00 N 2320.00

    thence south 20 chains to a white oak
      accepted: D (white oak), score 100, misfit +0.00 ft and -0°01'18"
      corner: E 2320.50 N 1000.00

    thence west 20 chains to the point of beginning, containing 40 acres, more or less.
      accepted: A (granite bound), score 100, misfit +0.50 ft and +0°00'00"
      corner: E 1000.00 N 1000.00
    """
  expect_report(monuments, entries)
}

test "a closing call with the acreage still has to agree" with scenarios {
  monuments = """
    B,1000,1660,cedar post
    """
  entries = """
    thence north 10 chains to a cedar post
      accepted: B (cedar post), score 100, misfit +0.00 ft and +0°00'00"
      corner: E 1000.00 N 1660.00

    thence south 9.9 chains to the place of beginning and containing 4 acres
      no match: no candidate agrees with the distance
        nearest: A (granite bound), score 100, misfit +6.60 ft and +0°00'00"
      corner: E 1000.00 N 1006.60 (computed from the call)
    """
  expect_report(monuments, entries, unresolved: [2])
}

test "the beginning of a wall is looked up, and the beginning of the deed isn't" with scenarios {
  monuments = """
    B,1000,1660,cedar post
    W,1660,1660,stone wall
    """
  entries = """
    thence north 10 chains to a cedar post
      accepted: B (cedar post), score 100, misfit +0.00 ft and +0°00'00"
      corner: E 1000.00 N 1660.00

    thence east 10 chains to the beginning of a stone wall
      accepted: W (stone wall), score 80, misfit +0.00 ft and +0°00'00"
      corner: E 1660.00 N 1660.00

    thence south 10 chains to a point 10 chains east of the granite bound
      no match: no monument nearby fits the phrase
      corner: E 1660.00 N 1000.00 (computed from the call)

    thence west 10 chains to the Beginning. Containing 10 acres.
      accepted: A (granite bound), score 100, misfit +0.00 ft and +0°00'00"
      corner: E 1000.00 N 1000.00
    """
  expect_report(monuments, entries, unresolved: [3])
}
