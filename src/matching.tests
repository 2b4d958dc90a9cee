import ./bearings { Bearing, degree }
import ./catalog { Monument, Score }
import ./lengths { foot, max_length }

const due_north = Bearing { meridian: :north, angle: 0, side: :east }

const zone = Zone {
  corner: Point { east: 0, north: 0 },
  course: Course { bearing: due_north, distance: 500 * foot },
  tolerance: foot,
  bearing_tolerance: none,
}

fn candidate(east: Int, north: Int, score: Score = 100) -> Candidate {
  at = Point { east, north }
  Candidate { monument: Monument { id: "{east},{north}", description: "stone", at }, score }
}

test "the tolerance is met exactly, on both sides" {
  expect zone.has(Point { east: 0, north: each(499, 500, 501) * foot })
  expect zone.has(Point { east: -300_600_000, north: 400_800_000 })
  expect not zone.has(Point { east: each(499 * foot - 1, 501 * foot + 1), north: 0 })
  expect not zone.has(Point { east: 1, north: 501 * foot })
}

test "a tolerance that's longer than the call takes in the corner itself" {
  expect Zone { ..zone, tolerance: 600 * foot }.has(zone.corner)
}

test "opposite ends of the grid can be compared" {
  corner = Point { east: -max_length, north: -max_length }
  widest = Zone {
    ..zone,
    corner,
    course: Course { ..zone.course, distance: max_length },
    tolerance: max_length,
  }

  expect widest.has(Point { east: max_length, north: -max_length })
  expect not widest.has(Point { east: max_length, north: max_length })
}

test "the one candidate that agrees is accepted, even with the worst score" {
  fitting = candidate(300 * foot, 400 * foot, score: 1)
  expect judge([candidate(0, 502 * foot), fitting], zone).0 == :accepted(fitting)
}

test "two that agree are ambiguous, even if one is better or they're in one place" {
  best = candidate(300 * foot, 400 * foot)
  other = each(candidate(0, -501 * foot, score: 1), best)
  expect judge([best, candidate(0, 0), other], zone).0 == :ambiguous([best, other])
}

test "there's no match if none agrees" {
  short = candidate(0, 498 * foot)
  expect judge([], zone).0 == :no_match(none)
  expect judge([short], zone).0 == :no_match(short)
}

// The point that's 500 feet from the corner, and this many seconds clockwise of north.
fn aside(seconds: F64) -> Point {
  radians = (seconds / 3600.0).to_radians()
  Point { east: grid.rounded(500e6 * radians.sin()), north: grid.rounded(500e6 * radians.cos()) }
}

test "a bearing is judged to the nearest second, on both sides" {
  narrow = Zone { ..zone, bearing_tolerance: degree + each(0, second - 1) }
  sign = each(1.0, -1.0)
  expect narrow.has(aside(sign * 3600.4))
  expect not narrow.has(aside(sign * 3600.6))
}

test "even the widest bearing tolerance takes in nothing behind the surveyor" {
  widest = Zone { ..zone, bearing_tolerance: 90 * degree }
  expect widest.has(Point { east: each(500, -500) * foot, north: 0 })
  expect not widest.has(Point { east: 0, north: -500 * foot })
}

test "a point within the tolerance of the call's end agrees, whatever its bearing" {
  due_east = Course { bearing: Bearing { ..due_north, angle: 90 * degree }, distance: 10 * foot }
  short = Zone { ..zone, course: due_east, bearing_tolerance: 0 }
  sign = each(1, -1)
  expect short.has(Point { east: 10 * foot, north: sign * foot })
  expect not short.has(Point { east: 10 * foot, north: sign * (foot + 1) })
}

test "the corner itself has no bearing to be off, but its distance still has to agree" {
  strict = Zone { ..zone, bearing_tolerance: 0 }
  expect Zone { ..strict, tolerance: 500 * foot }.has(zone.corner)
  expect not strict.has(zone.corner)
}

test "one that agrees in both is accepted over those that agree in distance alone" {
  narrow = Zone { ..zone, bearing_tolerance: degree }
  (behind, ahead, beside) =
    (candidate(0, -500 * foot), candidate(0, 501 * foot), candidate(500 * foot, 0))
  candidates = [behind, candidate(0, 502 * foot), ahead, candidate(foot, -502 * foot), beside]
  expect judge(candidates, narrow) == (:accepted(ahead), [behind, beside])
  expect judge(candidates, zone).1 == []
}
