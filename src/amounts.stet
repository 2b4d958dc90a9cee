// Numbers as deeds write them, kept exact until they're converted to a whole count of a small unit.

// A number that isn't negative, as a fraction.
pub data Amount { numerator: Int, denominator: Int } where numerator >= 0, denominator >= 1

// Reads "20", "20.5", ".5", "1,320" or "1/2".
pub fn Amount.read(text: Str) -> Amount? {
  claim if result is some(amount) {
    amount.numerator == numerator_of(text) and amount.denominator == denominator_of(text)
  }

  // No sign or letter is passed over, and plain figures are never refused.
  claim if result is not none {
    every byte in text.bytes { byte is '0'..='9' | ',' | '.' | '/' }
  }

  claim if 1 <= text.size <= 18 and text.bytes.all(byte => byte.is_digit()) { result is not none }

  // A fraction is read only if it's less than 1, so "201/2" can't stand in for "20 1/2".
  claim if text.has('/') and result is some(amount) { amount.numerator < amount.denominator }

  if text.cut('/') is (above, some(below)) {
    numerator = try above.parse_digits(10)
    denominator = try below.parse_digits(10)
    return if numerator >= denominator { none } else { Amount { numerator, denominator } }
  }

  (grouped, after_point) = text.cut('.')
  whole = try without_commas(grouped)
  decimals = after_point else ""
  prove every byte in text.bytes {
    byte == ',' or byte == '.' or (whole.bytes + decimals.bytes).has(byte)
  }

  prove digits_in(text) == digits_in(whole) + digits_in(decimals)
  prove if (whole.bytes + decimals.bytes).parse_digits(10) is not none {
    digits_in(text) == whole.bytes + decimals.bytes
  }

  prove if text.size <= 18 and text.bytes.all(byte => byte.is_digit()) {
    value_of_digits(text, 10) < Int(10).power(18)
  } by {
    digits_fit(text)
  }

  Amount {
    numerator: try "{whole}{decimals}".parse_digits(10),
    denominator: try Int(10).checked_pow(decimals.size),
  }
}

// What figures mean: the digits before any slash, over those after it or over a power of ten.
spec fn numerator_of(figures: [u8]) -> Int { value_of_digits(digits_in(figures.cut('/').0), 10) }

spec fn digits_in(figures: [u8]) -> [u8] { figures.filter(byte => '0' <= byte <= '9') }

spec fn denominator_of(figures: [u8]) -> Int {
  if figures.cut('/').1 is some(below) { return value_of_digits(below, 10) }
  if figures.cut('.').1 is some(decimals) { Int(10).power(decimals.size) } else { 1 }
}

// Returns none unless the commas set off thousands, so that "20,5" can't be taken for 205.
fn without_commas(digits: Str) -> Text? {
  claim if result is some(bare) { digits_in(bare) == digits_in(digits) }
  claim if result is some(bare) {
    every byte in digits.bytes { byte == ',' or bare.bytes.has(byte) }
  }

  claim if not digits.has(',') { result == digits }

  (first, some(rest)) = digits.cut(',') else return digits
  if not (1 <= first.size <= 3) or first.starts_with("0") { return none }
  if not rest.split(',').all(group => group.size == 3) { return none }
  proof only_commas_go(digits)
  digits.replace(",", "")
}

// Joins the parts of a mixed number, such as 12 1/2. Returns none for any other pair.
pub fn Amount.with_fraction(self, fraction: Amount) -> Amount? {
  claim if result is some(mixed) {
    every per_whole: Size {
      mixed.in_parts(per_whole) == @in_parts(per_whole) + fraction.in_parts(per_whole)
    }
  }

  if @denominator != 1 or not (0 < fraction.numerator < fraction.denominator) { return none }
  numerator = try Int.of(i128(@numerator) * fraction.denominator + fraction.numerator)
  Amount { numerator, denominator: fraction.denominator }
}

// Counts this amount in parts, of which `per_whole` make one. It rounds up, so that an amount
// that's over a limit is still over it afterward.
pub fn Amount.in_parts(self, per_whole: Size) -> i128 {
  claim result >= 0
  claim (result - 1) * @denominator < @numerator * per_whole <= result * @denominator

  (i128(@numerator) * per_whole + @denominator - 1) / @denominator
}

proof fn only_commas_go(figures: [u8]) {
  decreases figures.size
  claim digits_in(figures.replace(",", "")) == digits_in(figures)
  claim every byte in figures { byte == ',' or figures.replace(",", "").has(byte) }

  if figures.find_bytes(",") is some(at) { only_commas_go(figures[at + 1..]) }
}

proof fn digits_fit(digits: [u8]) {
  require every byte in digits { '0' <= byte <= '9' }
  claim value_of_digits(digits, 10) < Int(10).power(digits.size)
}
