import ./bearings { Angle, Meridian, Side, degree }
import ./lengths { foot }

const origin = Point { east: 0, north: 0 }

fn course(meridian: Meridian, degrees: Int, side: Side, feet: Int) -> Course {
  Course { bearing: Bearing { meridian, angle: degrees * degree, side }, distance: feet * foot }
}

test "a course ends in its own quadrant" {
  expect course(:north, 30, :east, 100).end(origin) == Point { east: 50 * foot, north: 86_602_540 }
  expect course(:south, 30, :west, 100).end(origin)
    == Point { east: -50 * foot, north: -86_602_540 }
  expect course(:north, 90, :west, 100).end(origin) == Point { east: -100 * foot, north: 0 }
}

test "a course that leaves the grid has no end" {
  expect course(:north, 0, :east, 1).end(Point { east: 0, north: max_length }) is none
}

test "a misfit is positive if the monument is farther, or clockwise" {
  monument = Point { east: 300 * foot, north: 400 * foot }
  beyond = course(:north, 36, :east, 499).misfit(origin, monument)
  expect beyond.feet == 1.0 and beyond.degrees is some(turn) and turn.is_near(0.869898, 0.00001)
  short = course(:north, 37, :east, 502).misfit(origin, monument)
  expect short.feet == -2.0 and short.degrees is some(back) and back.is_near(-0.130102, 0.00001)
}

test "a monument on the corner itself has no misfit in bearing" {
  expect course(:north, 10, :east, 1).misfit(origin, origin) == Misfit { feet: -1.0, degrees: none }
}

test "the end of a course fits that course" (bearing: Bearing, feet: u16) {
  run = Course { bearing, distance: (Int(feet) + 1) * foot }
  end = run.end(origin) else panic("it's on the grid")
  misfit = run.misfit(origin, end)
  expect misfit.feet.abs() < 0.000001 and misfit.degrees is some(turn) and turn.abs() < 0.0001
  expect run.gap(origin, end) < 1.0
}

test "a point is read in feet" {
  expect Point.read("5000.25, -120") == Point { east: 5_000_250_000, north: -120 * foot }
  expect Point.read(each("M-101", "5000", "1,2,3", "1000000001,0")) is none
}
