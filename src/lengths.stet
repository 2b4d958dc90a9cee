// Converts chains, rods, links and feet to one unit, the millionth of a foot. A link is a whole
// number of those, so lengths can be compared exactly.
import ./amounts { Amount }

pub const foot = 1_000_000

// A billion feet is far beyond any county, and keeps the squares of lengths inside an i128.
pub const max_length = 1_000_000_000 * foot

pub type Length = Int where 0 <= it <= max_length

// A distance ends a monument's name, so county/measures.c has to know these words too.
// catalog.tests tries the library on each of them.
pub table Unit | length: Size | words: List<Text> {
  chain        | 66_000_000   | ["chain", "chains", "ch", "chs"]
  rod          | 16_500_000   | ["rod", "rods", "pole", "poles", "perch", "perches"]
  foot         | 1_000_000    | ["foot", "feet", "ft"]
  link         | 660_000      | ["link", "links", "lk", "lks"]
}

claim Unit.foot.length == foot
claim Unit.chain.length == 66 * Unit.foot.length
claim Unit.chain.length == 4 * Unit.rod.length
claim Unit.chain.length == 100 * Unit.link.length

pub fn unit_named(word: Str) -> Unit? {
  // The table has all the words there are, and none is in it for two units.
  claim every unit: Unit { (result == unit) == unit.words.has(word) }

  Unit.all.first_where(unit => unit.words.has(word))
}

// Returns none if it's longer than `max_length`.
pub fn length_of(amount: Amount, unit: Unit) -> Length? {
  claim (result is none) == (amount.numerator * unit.length > max_length * amount.denominator)

  // It's the exact length, rounded up by less than a millionth of a foot.
  claim if result is some(length) {
    0 <= length * amount.denominator - amount.numerator * unit.length < amount.denominator
  }

  Length.of(try Int.of(amount.in_parts(unit.length)))
}
