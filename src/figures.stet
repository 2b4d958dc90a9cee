// What the numbers in a call mean, for the claims on its reader. Every number counts once, in the
// unit that's written after it, whatever the order of the words. None of this runs.
import ./amounts { Amount }
import ./bearings { degree }
import ./courses { AngleUnit, angle_unit_named, side_named }
import ./grid { Course }
import ./lengths { unit_named }
import ./tokens { Token, Tokens }

pub spec data Sums { length: Int, angle: Int }

pub spec fn is_as_written(course: Course, tokens: [Token]) -> Bool {
  sums = sums_in(tokens)
  course.distance == sums.length and is_angle_as_written(course.bearing.angle, sums.angle, tokens)
}

// Due east and due west are 90 degrees, though no angle is written.
pub spec fn is_angle_as_written(angle: Int, written: Int, tokens: [Token]) -> Bool {
  angle == written or (angle == 90 * degree and written == 0 and has_side_before_numbers(tokens))
}

spec fn has_side_before_numbers(tokens: [Token]) -> Bool {
  any at, token in tokens {
    token is :word(word) and side_named(word) is not none and are_words(tokens, 0, at)
  }
}

pub spec fn are_words(tokens: [Token], start: Int, end: Int) -> Bool {
  every at in start..end { tokens.get(at) is some(:word(_)) }
}

pub spec fn read_so_far(tokens: Tokens) -> Sums { sums_before(tokens.list, tokens.at) }

pub spec fn sums_in(tokens: [Token]) -> Sums { sums_before(tokens, tokens.size) }

pub spec fn sums_before(tokens: [Token], end: Int) -> Sums {
  if end <= 0 { return Sums { length: 0, angle: 0 } }
  earlier = sums_before(tokens, end - 1)
  amount = amount_at(tokens, end - 1) else return earlier
  plus(earlier, amount, label_of(tokens, end - 1))
}

// A number with no unit is a number of degrees.
pub spec fn plus(sums: Sums, amount: Amount, label: Token?) -> Sums {
  some(:word(word)) = label else return plus_angle(sums, amount, :degrees)
  unit = unit_named(word) else return plus_angle(sums, amount, angle_unit_named(word) else :degrees)
  Sums { ..sums, length: sums.length + amount.in_parts(unit.length) }
}

pub spec fn plus_angle(sums: Sums, amount: Amount, unit: AngleUnit) -> Sums {
  part = match unit {
    :degrees => amount.in_parts(degree)
    :minutes => amount.in_parts(degree / 60)
    :seconds => amount.in_parts(degree / 3600)
  }

  Sums { ..sums, angle: sums.angle + part }
}

spec fn amount_at(tokens: [Token], at: Int) -> Amount? {
  if tokens.get(at) is some(:number(figures)) { Amount.read(figures) } else { none }
}

// The token after a number, or after the fraction that goes with it.
spec fn label_of(tokens: [Token], at: Int) -> Token? {
  is_whole = amount_at(tokens, at) is some(amount) and amount.denominator == 1
  is_fraction_next = tokens.get(at + 1) is some(:number(figures)) and figures.has('/')
  tokens.get(if is_whole and is_fraction_next { at + 2 } else { at + 1 })
}
