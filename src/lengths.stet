// Converts chains, rods, links and feet to one unit, the millionth of a foot. A link is a whole
// number of those, so lengths can be compared exactly.
import ./amounts { Amount }

pub const foot = 1_000_000

// A billion feet is far beyond any county, and keeps the squares of lengths inside an i128.
pub const max_length = 1_000_000_000 * foot

pub type Length = Int where 0 <= it <= max_length

pub table Unit | length: Size {
  chain        | 66_000_000
  rod          | 16_500_000
  foot         | 1_000_000
  link         | 660_000
}

claim Unit.foot.length == foot
claim Unit.chain.length == 66 * Unit.foot.length
claim Unit.chain.length == 4 * Unit.rod.length
claim Unit.chain.length == 100 * Unit.link.length

// county/words.c lists these words too, since a distance ends a monument's name.
pub table unit_named(word: Str) -> Unit? {
  "chain" or "chains" or "ch" or "chs" => :chain
  "rod" or "rods" or "pole" or "poles" or "perch" or "perches" => :rod
  "foot" or "feet" or "ft"             => :foot
  "link" or "links" or "lk" or "lks"   => :link
  else                                 => none
}

// Returns none if it's longer than `max_length`.
pub fn length_of(amount: Amount, unit: Unit) -> Length? {
  claim (result is none) == (amount.numerator * unit.length > max_length * amount.denominator)

  // It's the exact length, rounded up by less than a millionth of a foot.
  claim if result is some(length) {
    0 <= length * amount.denominator - amount.numerator * unit.length < amount.denominator
  }

  Length.of(try Int.of(amount.in_parts(unit.length)))
}
