// Points on the county's plane grid, and the courses that run between them.
import ./bearings { Bearing }
import ./lengths { Length, max_length }

// In millionths of a foot, as lengths are.
pub type Coordinate = Int where -max_length <= it <= max_length
pub data Point { east: Coordinate, north: Coordinate }

// Reads an easting and a northing in feet, such as "5000.25,-120".
pub fn Point.read(text: Str) -> Point? {
  (east, north) = text.cut(',')
  Point { east: try read_coordinate(east), north: try read_coordinate(try north) }
}

type ExactFeet = Decimal(6)

fn read_coordinate(text: Str) -> Coordinate? {
  Coordinate.of((try ExactFeet.read(text.trim())).units)
}

// What a call says about the way to the next corner.
pub data Course { bearing: Bearing, distance: Length }

// How the line to a monument differs from a course: the feet by which it's longer, and the degrees
// by which it's clockwise. A line of no length has no bearing.
pub data Misfit { feet: F64, degrees: F64? }

// The misfit in bearing to the nearest second, which is how it's both shown and judged.
pub fn Misfit.seconds(self) -> Int? { rounded((try @degrees) * 3600.0) }

pub fn rounded(number: F64) -> Int {
  number.round().to_int() else panic("nothing on the grid is that large")
}

pub fn to_feet(length: Int) -> F64 { F64(length) / F64(lengths.foot) }

// Where the course ends, or none if that's off the grid.
pub fn Course.end(self, from: Point) -> Point? {
  // The prover can't follow a sine, so grid.tests compares the end with exact arithmetic.
  (east, north) = @offset()
  Point { east: try shifted(from.east, east), north: try shifted(from.north, north) }
}

fn shifted(from: Coordinate, offset: F64) -> Coordinate? {
  // It's off by at most two millionths of a foot, and is none only past the edge of the grid.
  claim if offset.abs() <= F64(max_length) {
    if result is some(to) {
      (F64(to - from) - offset).abs() <= 2.0
    } else {
      (F64(from) + offset).abs() > F64(max_length)
    }
  }

  (F64(from) + offset).round().to_int(-max_length, max_length)
}

// How far `to` is from where the course ends.
pub fn Course.gap(self, from: Point, to: Point) -> F64 {
  (east, north) = @offset()
  (F64(to.east - from.east) - east).hypot(F64(to.north - from.north) - north)
}

pub fn Course.misfit(self, from: Point, to: Point) -> Misfit {
  east = to_feet(to.east - from.east)
  north = to_feet(to.north - from.north)
  Misfit {
    feet: east.hypot(north) - to_feet(@distance),
    degrees: if from == to { none } else { @bearing.turn_to(east.atan2(north).to_degrees()) },
  }
}

fn Course.offset(self) -> (F64, F64) {
  azimuth = @bearing.azimuth().to_radians()
  (F64(@distance) * azimuth.sin(), F64(@distance) * azimuth.cos())
}
