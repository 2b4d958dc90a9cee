// Reads the lengths and angles in the command's options, which are written as in a call.
import ./bearings { Angle, Declination }
import ./courses { angle_with_units, read_distance, side_named }
import ./figures { Sums, sums_in }
import ./lengths { Length }
import ./tokens { Tokens }

// Reads a length by itself, such as "2 links".
pub fn read_length(text: Str) -> Length? {
  claim if result is some(length) { sums_in(Tokens.of(text).list) == Sums { length, angle: 0 } }

  read_whole(text, (edit tokens) => read_distance(edit tokens) catch _ { return none })
}

// Reads an angle by itself, such as "1°30'" or "30 minutes".
pub fn read_angle(text: Str) -> Angle? {
  claim if result is some(angle) { sums_in(Tokens.of(text).list) == Sums { length: 0, angle } }

  read_whole(text, angle_with_units)
}

// Reads an angle and its side, such as "2°15' W".
pub fn read_declination(text: Str) -> Declination? {
  claim if result is some(declination) {
    sums_in(Tokens.of(text).list) == Sums { length: 0, angle: declination.angle }
  }

  read_whole(text, (edit tokens) => {
    angle = try angle_with_units(edit tokens)
    Declination { angle, side: try tokens.word(side_named) }
  })
}

// Returns none if `read_value` leaves any of the text unread.
fn read_whole<T: Plain>(text: Str, read_value: fn(edit Tokens) -> T?) -> T? {
  var tokens = Tokens.of(text)
  value = try read_value(edit tokens)
  if tokens.is_at_end() { value } else { none }
}
