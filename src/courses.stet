// Reads a call's bearing and distance, such as "north 45 degrees east 20 chains". Whatever it
// doesn't know is refused, since a word that's skipped could change the course.
import ./amounts { Amount }
import ./bearings { Angle, Bearing, Meridian, Side, angle_of, degree }
import ./figures { Sums, are_words, is_angle_as_written, is_as_written, plus_angle, read_so_far }
import ./grid { Course }
import ./lengths { Length, Unit, length_of, unit_named }
import ./tokens { Tokens }
import ./unreadable { Unreadable }

// Reads all that comes before a call's "to".
pub fn read_course(take tokens: Tokens) -> Course {
  proved require tokens.at == 0
  claim if succeeds { is_as_written(result, old tokens.list) }

  _ = tokens.eat("thence")
  bearing = read_bearing(edit tokens)
  _ = tokens.eat("a distance of")
  distance = read_distance(edit tokens)
  _ = tokens.eat("more or less")
  if not tokens.is_at_end() { fail Unreadable.bad_target }
  Course { bearing, distance }
}

pub table meridian_named(word: Str) -> Meridian? {
  "north" or "n" => :north
  "south" or "s" => :south
  else           => none
}

pub table side_named(word: Str) -> Side? {
  "east" or "e" => :east
  "west" or "w" => :west
  else          => none
}

pub type AngleUnit = degrees | minutes | seconds

pub table angle_unit_named(word: Str) -> AngleUnit? {
  "degrees" or "degree" or "deg" or "°" or "º" => :degrees
  "minutes" or "minute" or "min" or "'" or "′" or "’" => :minutes
  "seconds" or "second" or "sec" or "\"" or "''" or "\u{2033}" or "”" => :seconds
  else                                         => none
}

const zero = Amount { numerator: 0, denominator: 1 }

fn read_bearing(edit tokens: Tokens) -> Bearing {
  proved require are_words(tokens.list, 0, tokens.at)

  spec start = read_so_far(old tokens)
  claim tokens.list == old tokens.list
  claim if succeeds {
    read_so_far(tokens).length == start.length
      and is_angle_as_written(result.angle, read_so_far(tokens).angle - start.angle, tokens.list)
  }

  _ = tokens.eat("due")
  if tokens.word(side_named) is some(side) {
    return Bearing { meridian: :north, angle: 90 * degree, side }
  }

  meridian = tokens.word(meridian_named) else fail Unreadable.bad_bearing
  if is_distance_next(tokens) { return Bearing { meridian, angle: 0, side: :east } }

  degrees = angle_part(edit tokens, :degrees) else tokens.amount() else fail Unreadable.bad_bearing
  minutes = angle_part(edit tokens, :minutes) else zero
  seconds = angle_part(edit tokens, :seconds) else zero
  side = tokens.word(side_named) else fail Unreadable.bad_bearing
  angle = angle_of(degrees, minutes, seconds) else fail Unreadable.bad_angle
  Bearing { meridian, angle, side }
}

fn is_distance_next(tokens: Tokens) -> Bool {
  var ahead = copy tokens
  ahead.eat("a distance of") or ahead.measure(unit_named) is not none
}

// Unlike a bearing's angle, this one may have no degrees, and never has a bare number for them.
pub fn angle_with_units(edit tokens: Tokens) -> Angle? {
  spec start = read_so_far(old tokens)
  claim tokens.list == old tokens.list
  claim if result is some(angle) {
    read_so_far(tokens) == Sums { ..start, angle: start.angle + angle }
  }

  degrees = angle_part(edit tokens, :degrees)
  minutes = angle_part(edit tokens, :minutes)
  seconds = angle_part(edit tokens, :seconds)
  if degrees is none and minutes is none and seconds is none { return none }
  angle_of(degrees else zero, minutes else zero, seconds else zero)
}

fn angle_part(edit tokens: Tokens, unit: AngleUnit) -> Amount? {
  claim tokens.list == old tokens.list
  claim if result is some(amount) {
    read_so_far(tokens) == plus_angle(read_so_far(old tokens), amount, unit)
  } else {
    tokens.at == old tokens.at
  }

  (amount, _) = try tokens.measure(word => if angle_unit_named(word) == unit { unit } else { none })
  amount
}

// Reads "20 chains", or a sum such as "20 chains and 15 links".
pub fn read_distance(edit tokens: Tokens) -> Length {
  spec start = read_so_far(old tokens)
  claim tokens.list == old tokens.list
  claim if succeeds {
    read_so_far(tokens) == Sums { ..start, length: start.length + result }
  }

  var total: Length = 0, previous: Unit? = none
  loop {
    invariant read_so_far(tokens) == Sums { ..start, length: start.length + total }

    is_promised = previous is none or tokens.eat("and")
    (amount, unit) = tokens.measure(unit_named) else {
      if is_promised { fail Unreadable.bad_distance }
      return total
    }

    if previous is some(larger) and unit.length >= larger.length { fail Unreadable.bad_distance }
    part = length_of(amount, unit) else fail Unreadable.too_long
    total = Length.of(total + part) else fail Unreadable.too_long
    previous = unit
  }
}
