// Quadrant bearings, such as north 45 degrees east. Angles are in millionths of a second of arc.
import ./amounts { Amount }

pub const second = 1_000_000
const minute = 60 * second
pub const degree = 60 * minute
const circle = 360 * degree

pub type Angle = Int where 0 <= it <= 90 * degree
pub type Meridian = north | south
pub type Side = east | west
pub data Bearing { meridian: Meridian, angle: Angle, side: Side }

// How far the deed's north is from the grid's, and to which side.
pub data Declination { angle: Angle, side: Side }

// Returns none if the angle is over 90 degrees, or has 60 or more minutes or seconds.
pub fn angle_of(degrees: Amount, minutes: Amount, seconds: Amount) -> Angle? {
  spec total = degrees.in_parts(degree) + minutes.in_parts(minute) + seconds.in_parts(second)
  claim (result is not none)
    == (is_under_60(minutes) and is_under_60(seconds) and total <= 90 * degree)
  claim if result is some(angle) { angle == total }

  // No rounding lets an angle in that's written as more than 90 degrees, however slightly.
  claim if degrees.numerator > 90 * degrees.denominator { result is none }
  claim if degrees.numerator == 90 * degrees.denominator
      and minutes.numerator + seconds.numerator > 0 {
    result is none
  }

  if minutes.numerator / minutes.denominator >= 60 { return none }
  if seconds.numerator / seconds.denominator >= 60 { return none }
  Angle.of(
    try Int.of(degrees.in_parts(degree) + minutes.in_parts(minute) + seconds.in_parts(second))
  )
}

spec fn is_under_60(amount: Amount) -> Bool { amount.numerator < 60 * amount.denominator }

// The direction in degrees, clockwise from north.
pub fn Bearing.azimuth(self) -> F64 {
  // It's turned from the meridian by the angle, and toward the side that's named.
  spec start = if @meridian is :south { 180.0 } else if @side is :east { 0.0 } else { 360.0 }
  claim ((result - start).abs() * 3.6e9 - F64(@angle)).abs() <= 0.01
  claim if @side is :east { 0.0 <= result <= 180.0 } else { 180.0 <= result <= 360.0 }

  degrees = F64(@angle) / F64(degree)
  match (@meridian, @side) {
    (:north, :east) => degrees
    (:south, :east) => 180.0 - degrees
    (:south, :west) => 180.0 + degrees
    (:north, :west) => 360.0 - degrees
  }
}

// The shorter turn from this bearing to an azimuth, in degrees. Clockwise is positive.
pub fn Bearing.turn_to(self, azimuth: F64) -> F64 {
  clockwise = (azimuth - @azimuth()).floor_mod(360.0)
  if clockwise > 180.0 { clockwise - 360.0 } else { clockwise }
}

// Turns the bearing clockwise by an east declination, and the other way by a west one.
pub fn Bearing.turned(self, declination: Declination) -> Bearing {
  claim is_turned(result, self, declination) and prefers_north_and_east(result)

  turn = if declination.side is :east { declination.angle } else { -declination.angle }
  bearing_at(@exact_azimuth() + turn)
}

// Rounds the angle to the nearest second.
pub fn Bearing.rounded(self) -> Bearing {
  claim result.angle % second == 0 and prefers_north_and_east(result)
  claim 2 * (from_north(result) - from_north(self)).abs() <= second
    or (from_north(result) == 180 * degree and 2 * (from_north(self) + 180 * degree) <= second)

  bearing_at(Bearing { ..self, angle: (@angle + second / 2) / second * second }.exact_azimuth())
}

fn Bearing.exact_azimuth(self) -> Int {
  match (@meridian, @side) {
    (:north, :east) => @angle
    (:south, :east) => 180 * degree - @angle
    (:south, :west) => 180 * degree + @angle
    (:north, :west) => circle - @angle
  }
}

fn bearing_at(azimuth: Int) -> Bearing {
  clockwise = azimuth.floor_mod(circle)
  (side, turn) = if clockwise <= 180 * degree {
    (Side.east, clockwise)
  } else {
    (Side.west, circle - clockwise)
  }

  if turn <= 90 * degree { return Bearing { meridian: :north, angle: turn, side } }
  Bearing { meridian: :south, angle: 180 * degree - turn, side }
}

// Whether `run` is exactly the declination away from `written`, on the side that's named.
pub spec fn is_turned(run: Bearing, written: Bearing, declination: Declination) -> Bool {
  turn = from_north(run) - from_north(written)
  error = if declination.side is :east {
    turn - declination.angle
  } else {
    turn + declination.angle
  }

  error == 0 or error.abs() == 360 * degree
}

// From -180 to 180 degrees, with east positive.
spec fn from_north(bearing: Bearing) -> Int {
  size = if bearing.meridian is :north { bearing.angle } else { 180 * degree - bearing.angle }
  if bearing.side is :east { size } else { -size }
}

spec fn prefers_north_and_east(bearing: Bearing) -> Bool {
  (bearing.angle > 0 or bearing.side is :east)
    and (bearing.angle < 90 * degree or bearing.meridian is :north)
}
