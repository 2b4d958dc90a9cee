// Splits the course of a call into numbers and words.
import scan
import ./amounts { Amount }
import ./figures { are_words, plus, read_so_far, sums_before }

// A sign such as ° counts as a word.
pub type Token = number(Text) | word(Text)

pub type Tokens { pub readonly list: List<Token>, pub readonly at: Size = 0 }

const digits = ascii_set("0123456789")
const letters = ascii_set_where(c => c is 'a'..='z')
const separators = ascii_set(" \t,;.")

// Splits a line at its first "to", into the tokens before that and the text after it. Both are in
// lower case.
pub fn split_at_to(line: Str) -> (Tokens, Text?) {
  claim result.0.at == 0

  text = in_plain_form(line)
  var scanner = scan.new(text), list = List<Token>()
  while scanner.peek_byte() is some(byte) {
    start = scanner.offset()
    if starts_number(text, start) {
      scanner.skip_while(digits)
      while is_mark_before_digit(text, scanner.offset()) {
        _ = scanner.next()
        scanner.skip_while(digits)
      }

      list.push(:number(scanner.text_since(start)))
    } else if letters.has(byte) {
      word = scanner.eat_while(letters)
      if word == "to" { return (Tokens { list }, text[scanner.offset()..]) }
      list.push(:word(word))
    } else {
      _ = scanner.eat("''") or scanner.next() is not none
      if not separators.has(byte) { list.push(:word(scanner.text_since(start))) }
    }
  }

  (Tokens { list }, none)
}

// Puts a line in lower case, with figures for a fraction's sign and only the usual kind of space.
fn in_plain_form(line: Str) -> Text {
  var text = "", is_after_fraction = false
  for char in line.chars {
    // A space ends the fraction, except that a mark of feet or inches has to stay right after it.
    if is_after_fraction and char is not '\'' | '’' | '′' | '"' | '”' | '“' | '\u{2033}' {
      text.push(' ')
    }

    is_after_fraction = char is '¼' | '½' | '¾'

    match char {
      '¼' => text.add(" 1/4")
      '½' => text.add(" 1/2")
      '¾' => text.add(" 3/4")
      _ if is_space(char) => text.push(' ')
      else => text.push_char(char.lower_ascii())
    }
  }

  text
}

// A word processor's no-break and fixed-width spaces count.
pub fn is_space(char: Char) -> Bool {
  char is ' ' | '\u{a0}' | '\u{2000}'..='\u{200a}' | '\u{202f}'
}

// The point in " .5" or ",.5" starts a number, but the one in "N.45" ends an abbreviation.
fn starts_number(text: [u8], at: Size) -> Bool {
  is_after_break = at == 0 or text[at - 1].is_space() or text[at - 1] is ',' | ';'
  text[at].is_digit() or (text[at] == '.' and is_mark_before_digit(text, at) and is_after_break)
}

fn is_mark_before_digit(text: [u8], at: Size) -> Bool {
  text[at..] is ['.' | ',' | '/', '0'..='9', ..]
}

pub fn Tokens.is_at_end(self) -> Bool { @at == @list.size }

// Moves past these words, if they all come next.
pub fn Tokens.eat(edit self, words: Str) -> Bool {
  claim @list == old @list and read_so_far(self) == read_so_far(old self)
  claim are_words(@list, old @at, @at)

  var end = @at
  for word in words.words() {
    if not (@list.get(end) is some(:word(next)) and next == word) { return false }
    end += 1
  }

  @at = end
  true
}

// Moves past the next word if `meaning` knows it.
pub fn Tokens.word<T: Plain>(edit self, meaning: fn(Str) -> T?) -> T? {
  claim @list == old @list and read_so_far(self) == read_so_far(old self)

  some(:word(word)) = @list.get(@at) else return none
  known = try meaning(word)
  @at += 1
  known
}

// Moves past a number, which may be a mixed one such as 12 1/2.
pub fn Tokens.amount(edit self) -> Amount? {
  claim @list == old @list
  claim if result is some(amount) {
    read_so_far(self) == plus(read_so_far(old self), amount, @list.get(@at))
  } else {
    @at == old @at
  }

  some(:number(first)) = @list.get(@at) else return none
  whole = try Amount.read(first)
  if @list.get(@at + 1) is some(:number(second)) and second.has('/') {
    mixed = try whole.with_fraction(try Amount.read(second))
    @at += 2
    return mixed
  }

  @at += 1
  whole
}

// Moves past a number and its unit, if they both come next.
pub fn Tokens.measure<T: Plain>(edit self, unit: fn(Str) -> T?) -> (Amount, T)? {
  claim @list == old @list
  claim if result is some((amount, known)) {
    @list.get(@at - 1) is some(:word(word))
      and unit(word) == known
      and read_so_far(self) == plus(read_so_far(old self), amount, @list.get(@at - 1))
  } else {
    @at == old @at
  }

  start = @at
  if @amount() is some(amount) and @word(unit) is some(known) { return (amount, known) }
  @at = start
  none
}
