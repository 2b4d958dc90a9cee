// Writes numbers in each way that a deed may, for the tests of its readers.
import sim

// The ways to write a number. Each is under 60, apart from one with thousands.
pub type Below60 = Int where 0 <= it < 60
pub type Digit = Int where 1 <= it <= 9

pub type Figures =
  | whole(Below60)
  | hundredths(Below60, Digit)
  | bare_point(Digit)
  | thousands(Digit, Below60)
  | fraction(Digit)
  | mixed(Below60, Digit)
  | with_sign(Below60, Quarters)

pub table Quarters | sign: Str | count: Int {
  one              | "¼"       | 1
  two              | "½"       | 2
  three            | "¾"       | 3
}

// Returns the text, and its value in 400ths.
pub fn Figures.spelled(self) -> (Text, Int) {
  match self {
    :whole(n) => ("{n}", 400 * n)
    :hundredths(n, digit) => ("{n}.0{digit}", 400 * n + 4 * digit)
    :bare_point(digit) => (".{digit}", 40 * digit)
    :thousands(digit, n) => ("{digit},{n.zero_pad(3)}", 400 * (1000 * digit + n))
    :fraction(digit) => ("{digit}/16", 25 * digit)
    :mixed(n, digit) => ("{n} {digit}/16", 400 * n + 25 * digit)
    :with_sign(n, quarters) => ("{n}{quarters.sign}", 400 * n + 100 * quarters.count)
  }
}

const breaks: List<Text> = [" ", "\t", ", ", ". ", ",", ";"]

// Writes each number with its unit, and adds up their values.
pub fn spell(parts: [(Figures?, Str, Int)]) -> (Text, Int) {
  var text = "", total = 0
  for (figures, unit, size) in parts {
    (number, value) = figures?.spelled() else continue
    text.add("{sim.one_of(breaks)}{number}{sim.one_of(["", " "])}{unit}")
    total += value * size / 400
  }

  (text, total)
}
