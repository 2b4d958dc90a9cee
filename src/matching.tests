import ./lengths { foot, max_length }

const ring = Ring { corner: Point { east: 0, north: 0 }, distance: 500 * foot, tolerance: foot }

fn candidate(east: Int, north: Int, score: Score = 100) -> Candidate {
  at = Point { east, north }
  Candidate { monument: Monument { id: "{east},{north}", description: "stone", at }, score }
}

test "the tolerance is met exactly, on both sides" {
  expect ring.has(Point { east: 0, north: each(499, 500, 501) * foot })
  expect ring.has(Point { east: -300_600_000, north: 400_800_000 })
  expect not ring.has(Point { east: each(499 * foot - 1, 501 * foot + 1), north: 0 })
  expect not ring.has(Point { east: 1, north: 501 * foot })
}

test "a tolerance that's longer than the call takes in the corner itself" {
  expect Ring { ..ring, tolerance: 600 * foot }.has(ring.corner)
}

test "opposite ends of the grid can be compared" {
  corner = Point { east: -max_length, north: -max_length }
  widest = Ring { corner, distance: max_length, tolerance: max_length }
  expect widest.has(Point { east: max_length, north: -max_length })
  expect not widest.has(Point { east: max_length, north: max_length })
}

test "the one candidate that agrees is accepted, even with the worst score" {
  fitting = candidate(300 * foot, 400 * foot, score: 1)
  expect choose([candidate(0, 502 * foot), fitting], ring) == :accepted(fitting)
}

test "two that agree are ambiguous, even if one is better or they're in one place" {
  best = candidate(300 * foot, 400 * foot)
  other = each(candidate(0, -501 * foot, score: 1), best)
  expect choose([best, candidate(0, 0), other], ring) == :ambiguous([best, other])
}

test "there's no match if none agrees" {
  expect choose([], ring) == :no_match
  expect choose([candidate(0, 498 * foot)], ring) == :no_match
}
