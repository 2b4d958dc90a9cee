// A call that can't be read for sure is refused, and the corner is lost.
import server/scenarios
import ./lots { expect_report }

test "a second call with no \"thence\" makes its line unreadable" with scenarios {
  monuments = """
    B,1000,1660,post
    C,1330,1660,stake
    D,1330,1462,cedar post
    F,1924,1462,stone
    """
  entries = """
    thence north 10 chains to a post, from which an oak bears N 45 E 20 links
      accepted: B (post), score 23, misfit +0.00 ft and +0°00'00"
      corner: E 1000.00 N 1660.00

    thence east 5 chains to a stake 15 feet to the west of an oak
      accepted: C (stake), score 29, misfit +0.00 ft and +0°00'00"
      corner: E 1330.00 N 1660.00

    thence south 3 chains to a cedar post; then east 9 chains to a stone
      unreadable: each call needs a line of its own

    thence south 7 chains to a point
      not looked up: there's no previous corner to measure from
    """
  expect_report(monuments, entries, unresolved: [3, 4])
}

test "a distance whose fraction has lost its space is refused" with scenarios {
  monuments = """
    B,1000,1660,cedar post
    """
  entries = """
    thence N 45 E 201/2 feet to a point
      unreadable: expected a distance in chains, rods, feet or links, largest unit first
    """
  expect_report(monuments, entries, unresolved: [1])
}

test "a bearing whose fraction has lost its space is refused" with scenarios {
  monuments = """
    B,1000,1660,cedar post
    """
  entries = """
    thence N 51/2 E 20 chains to a point
      unreadable: expected a bearing, such as north 45 degrees east
    """
  expect_report(monuments, entries, unresolved: [1])
}
