// Splits the course of a call, or an option's value, into numbers and words.
import scan
import ./amounts { Amount }
import ./figures { are_words, plus, read_so_far, sums_before }

// A sign such as ° counts as a word.
pub type Token = number(Text) | word(Text)

pub type Tokens { pub readonly list: List<Token>, pub readonly at: Size = 0 }

const digits = ascii_set("0123456789")
const letters = ascii_set_where(c => c is 'a'..='z')
const separators = ascii_set(" \t,;.")

// A course or an option may have only these. A phrase keeps its signs as they're written, and
// county/spelling.c reads them.
table figures_of(sign: Char) -> Str? {
  '¼'  => "1/4"
  '½'  => "1/2"
  '¾'  => "3/4"
  else => none
}

pub fn Tokens.of(written: Str) -> Tokens {
  claim result.at == 0

  text = in_plain_form(written)
  var scanner = scan.new(text), list = List<Token>()
  while next_token(edit scanner, text) is some(token) { list.push(token) }
  Tokens { list }
}

// Splits a line at its first "to", into the tokens before that and the text after it. Both are in
// lower case.
pub fn split_at_to(line: Str) -> (Tokens, Text?) {
  claim result.0.at == 0

  text = in_plain_form(line)
  var scanner = scan.new(text), list = List<Token>()
  while next_token(edit scanner, text) is some(token) {
    if token is :word("to") { return (Tokens { list }, text[scanner.offset()..]) }
    list.push(token)
  }

  (Tokens { list }, none)
}

// `scanner` is reading `text`.
fn next_token(edit scanner: scan.Scanner, text: Str) -> Token? {
  while scanner.peek_byte() is some(byte) {
    start = scanner.offset()
    if starts_number(text, start) {
      scanner.skip_while(digits)
      while is_mark_before_digit(text, scanner.offset()) {
        _ = scanner.next()
        scanner.skip_while(digits)
      }

      return :number(scanner.text_since(start))
    }

    if letters.has(byte) { return :word(scanner.eat_while(letters)) }
    sign = try scanner.next()
    if separators.has(byte) { continue }
    if figures_of(sign) is some(fraction) { return :number(fraction) }
    if sign == '\'' { _ = scanner.eat("'") }  // Two of these are seconds.
    return :word(scanner.text_since(start))
  }

  none
}

// Puts a text in lower case, with only the usual kind of space.
fn in_plain_form(written: Str) -> Text {
  var text = ""
  text.reserve(written.size)
  for char in written.chars {
    text.push_char(if is_space(char) { ' ' } else { char.lower_ascii() })
  }

  text
}

// A word processor's no-break and fixed-width spaces count.
pub fn is_space(char: Char) -> Bool {
  char is ' ' | '\u{a0}' | '\u{2000}'..='\u{200a}' | '\u{202f}'
}

// The point in " .5", ",.5" or "½.5" starts a number, but the one in "N.45" ends an abbreviation.
fn starts_number(text: Str, at: Size) -> Bool {
  if text[at] != '.' { return text[at].is_digit() }
  var before = text[..at]
  is_after_break = at == 0 or text[at - 1].is_space() or text[at - 1] is ',' | ';'
  is_after_fraction = before.next_back() is some(char) and figures_of(char) is not none
  is_mark_before_digit(text, at) and (is_after_break or is_after_fraction)
}

fn is_mark_before_digit(text: [u8], at: Size) -> Bool {
  text[at..] is ['.' | ',' | '/', '0'..='9', ..]
}

pub fn Tokens.is_at_end(self) -> Bool { @at == @list.size }

// Moves past these words, if they all come next.
pub fn Tokens.eat(edit self, words: Str) -> Bool {
  claim @list == old @list and read_so_far(self) == read_so_far(old self)
  claim are_words(@list, old @at, @at)

  var end = @at
  for word in words.words() {
    if not (@list.get(end) is some(:word(next)) and next == word) { return false }
    end += 1
  }

  @at = end
  true
}

// Moves past the next word if `meaning` knows it.
pub fn Tokens.word<T: Plain>(edit self, meaning: fn(Str) -> T?) -> T? {
  claim @list == old @list and read_so_far(self) == read_so_far(old self)

  some(:word(word)) = @list.get(@at) else return none
  known = try meaning(word)
  @at += 1
  known
}

// Moves past a number, which may be a mixed one such as 12 1/2.
pub fn Tokens.amount(edit self) -> Amount? {
  claim @list == old @list
  claim if result is some(amount) {
    read_so_far(self) == plus(read_so_far(old self), amount, @list.get(@at))
  } else {
    @at == old @at
  }

  some(:number(first)) = @list.get(@at) else return none
  whole = try Amount.read(first)
  if @list.get(@at + 1) is some(:number(second)) and second.has('/') {
    mixed = try whole.with_fraction(try Amount.read(second))
    @at += 2
    return mixed
  }

  @at += 1
  whole
}

// Moves past a number and its unit, if they both come next.
pub fn Tokens.measure<T: Plain>(edit self, unit: fn(Str) -> T?) -> (Amount, T)? {
  claim @list == old @list
  claim if result is some((amount, known)) {
    @list.get(@at - 1) is some(:word(word))
      and unit(word) == known
      and read_so_far(self) == plus(read_so_far(old self), amount, @list.get(@at - 1))
  } else {
    @at == old @at
  }

  start = @at
  if @amount() is some(amount) and @word(unit) is some(known) { return (amount, known) }
  @at = start
  none
}
