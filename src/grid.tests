import ./bearings { Angle, Meridian, Side, degree }
import ./lengths { foot }

const origin = Point { east: 0, north: 0 }

fn course(meridian: Meridian, degrees: Int, side: Side, feet: Int) -> Course {
  Course { bearing: Bearing { meridian, angle: degrees * degree, side }, distance: feet * foot }
}

test "a course ends in its own quadrant" {
  expect course(:north, 30, :east, 100).end(origin) == Point { east: 50 * foot, north: 86_602_540 }
  expect course(:south, 30, :west, 100).end(origin)
    == Point { east: -50 * foot, north: -86_602_540 }
  expect course(:north, 90, :west, 100).end(origin) == Point { east: -100 * foot, north: 0 }
}

// This model has no floats and no azimuth. Its fractions are in units of 10^-18.
const one: i128 = 1_000_000_000_000_000_000
const pi: i128 = 3_141_592_653_589_793_238

// Sums the two Taylor series.
fn sine_and_cosine(angle: Angle) -> (i128, i128) {
  radians = pi * angle / (180 * degree)
  var term = one, sine: i128 = 0, cosine = one
  for n in 1..30 {
    term = term * radians / one / n
    signed = if n % 4 < 2 { term } else { -term }
    if n % 2 == 1 { sine += signed } else { cosine += signed }
  }

  (sine, cosine)
}

fn expect_exact_end(run: Course, from: Point) {
  (sine, cosine) = sine_and_cosine(run.bearing.angle)
  east = from.east * one + run.distance * if run.bearing.side is :east { sine } else { -sine }
  north = from.north * one
    + run.distance * if run.bearing.meridian is :north { cosine } else { -cosine }

  // Half a millionth of a foot is for rounding to the grid, and the rest is for the floats.
  slack = one / 2 + 2000 * i128(run.distance) + 200 * i128(max(from.east.abs(), from.north.abs()))
  if run.end(from) is some(end) {
    expect (end.east * one - east).abs() <= slack and (end.north * one - north).abs() <= slack
  } else {
    expect max(east.abs(), north.abs()) + slack > max_length * one
  }
}

test "any course ends where exact arithmetic says" (run: Course, from: Point) {
  expect_exact_end(run, from)
}

test "so does a long one on each degree of each quadrant" (past: u32) {
  (meridian, side) = (each(Meridian.all), each(Side.all))
  for degrees in 0..=90 {
    bearing = Bearing { meridian, angle: min(degrees * degree + past, 90 * degree), side }
    for distance in [5280 * foot, max_length] {
      expect_exact_end(Course { bearing, distance }, origin)
    }
  }
}

test "a course that leaves the grid has no end" {
  expect course(:north, 0, :east, 1).end(Point { east: 0, north: max_length }) is none
}

test "a misfit is positive if the monument is farther, or clockwise" {
  monument = Point { east: 300 * foot, north: 400 * foot }
  beyond = course(:north, 36, :east, 499).misfit(origin, monument)
  expect beyond.feet == 1.0 and beyond.degrees is some(turn) and turn.is_near(0.869898, 0.00001)
  short = course(:north, 37, :east, 502).misfit(origin, monument)
  expect short.feet == -2.0 and short.degrees is some(back) and back.is_near(-0.130102, 0.00001)
}

test "a monument on the corner itself has no misfit in bearing" {
  expect course(:north, 10, :east, 1).misfit(origin, origin) == Misfit { feet: -1.0, degrees: none }
}

test "the end of a course fits that course" (bearing: Bearing, feet: u16) {
  run = Course { bearing, distance: (Int(feet) + 1) * foot }
  end = run.end(origin) else panic("it's on the grid")
  misfit = run.misfit(origin, end)
  expect misfit.feet.abs() < 0.000001 and misfit.degrees is some(turn) and turn.abs() < 0.0001
  expect run.gap(origin, end) < 1.0
}

test "a point is read in feet" {
  expect Point.read("5000.25, -120") == Point { east: 5_000_250_000, north: -120 * foot }
  expect Point.read(each("M-101", "5000", "1,2,3", "1000000001,0")) is none
}
