// A monument has to be at its call's distance, in whatever unit that's written.
import server/scenarios
import ./lots { expect_report }

test "a misfit of exactly the tolerance agrees in every unit, and a larger one doesn't"
    with scenarios {
  monuments = """
    B,1000,1661.32,stone pile
    C,1328.68,1661.32,cedar post
    D,1328.68,1000,iron pin
    E,667.35,1000,white oak
    """
  entries = """
    thence north 9 chains and 100 links to a heap of rocks
      accepted: B (stone pile), score 100, misfit +1.32 ft and +0°00'00"
      corner: E 1000.00 N 1661.32

    thence east 20 poles to a post
      accepted: C (cedar post), score 67, misfit -1.32 ft and +0°00'00"
      corner: E 1328.68 N 1661.32

    thence south 660 feet to an iron rod
      accepted: D (iron pin), score 100, misfit +1.32 ft and +0°00'00"
      corner: E 1328.68 N 1000.00

    thence west 1,000 links to a white oak tree
      no match: no candidate agrees with the distance
        nearest: E (white oak), score 100, misfit +1.33 ft and +0°00'00"
      corner: E 668.68 N 1000.00 (computed from the call)
    """
  expect_report(monuments, entries, unresolved: [4])
}
