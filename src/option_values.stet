// Reads the lengths and angles in the command's options, which are written as in a call.
import ./bearings { Angle, Declination }
import ./courses { angle_with_units, read_distance, side_named }
import ./figures { Sums }
import ./lengths { Length }
import ./tokens { split_at_to }

// Reads a length by itself, such as "2 links".
pub fn read_length(text: Str) -> Length? {
  claim if result is some(length) {
    spec list = split_at_to(text).0.list
    figures.sums_before(list, list.size) == Sums { length, angle: 0 }
  }

  var (tokens, rest) = split_at_to(text)
  length = read_distance(edit tokens) catch _ { return none }
  if tokens.is_at_end() and rest is none { length } else { none }
}

// Reads an angle by itself, such as "1°30'" or "30 minutes".
pub fn read_angle(text: Str) -> Angle? {
  claim if result is some(angle) {
    spec list = split_at_to(text).0.list
    figures.sums_before(list, list.size) == Sums { length: 0, angle }
  }

  var (tokens, rest) = split_at_to(text)
  angle = try angle_with_units(edit tokens)
  if tokens.is_at_end() and rest is none { angle } else { none }
}

// Reads an angle and its side, such as "2°15' W".
pub fn read_declination(text: Str) -> Declination? {
  claim if result is some(declination) {
    spec list = split_at_to(text).0.list
    figures.sums_before(list, list.size) == Sums { length: 0, angle: declination.angle }
  }

  var (tokens, rest) = split_at_to(text)
  angle = try angle_with_units(edit tokens)
  side = try tokens.word(side_named)
  if tokens.is_at_end() and rest is none { Declination { angle, side } } else { none }
}
