// Numbers as deeds write them, kept exact until they're converted to a whole count of a small unit.

// A number that isn't negative, as a fraction.
pub data Amount { numerator: Int, denominator: Int } where numerator >= 0, denominator >= 1

// Reads "20", "20.5", ".5", "1,320" or "1/2".
pub fn Amount.read(text: Str) -> Amount? {
  if text.cut('/') is (above, some(below)) {
    numerator = try above.parse_digits(10)
    denominator = try below.parse_digits(10)
    return if denominator == 0 { none } else { Amount { numerator, denominator } }
  }

  (grouped, after_point) = text.cut('.')
  whole = try without_commas(grouped)
  decimals = after_point else ""
  Amount {
    numerator: try "{whole}{decimals}".parse_digits(10),
    denominator: try Int(10).checked_pow(decimals.size),
  }
}

// Returns none unless the commas set off thousands, so that "20,5" can't be taken for 205.
fn without_commas(digits: Str) -> Text? {
  (first, some(rest)) = digits.cut(',') else return digits
  if not (1 <= first.size <= 3) or first.starts_with("0") { return none }
  if not rest.split(',').all(group => group.size == 3) { return none }
  digits.replace(",", "")
}

// Joins the parts of a mixed number, such as 12 1/2. Returns none for any other pair.
pub fn Amount.with_fraction(self, fraction: Amount) -> Amount? {
  if @denominator != 1 or not (0 < fraction.numerator < fraction.denominator) { return none }
  numerator = try Int.of(i128(@numerator) * fraction.denominator + fraction.numerator)
  Amount { numerator, denominator: fraction.denominator }
}

// Counts this amount in parts, of which `per_whole` make one. It rounds up, so that an amount
// that's over a limit is still over it afterward.
pub fn Amount.in_parts(self, per_whole: Size) -> i128 {
  claim result >= 0
  claim (result - 1) * @denominator < @numerator * per_whole <= result * @denominator

  (i128(@numerator) * per_whole + @denominator - 1) / @denominator
}
