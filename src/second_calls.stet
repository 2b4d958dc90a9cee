// Finds a second call in a phrase, where it would get no entry in the report.
import scan
import ./courses { meridian_named, read_course, side_named }
import ./tokens { split_at_to }

// The phrase is in lower case.
pub fn has_second_call(phrase: Str) -> Bool {
  phrase.contains("thence") or has_course_and_to(phrase)
}

// Whether a bearing, a distance and a "to" come anywhere in a phrase. Every bearing ends in a
// compass word, which is a bearing by itself, so it's enough to read from the last before a "to".
fn has_course_and_to(phrase: Str) -> Bool {
  var scanner = scan.new(phrase), bearing_start: Size? = none
  while not scanner.is_at_end() {
    start = scanner.offset()
    word = scanner.eat_chars_while(is_letter)
    if word.is_empty() {
      _ = scanner.next()
    } else if word == "to" {
      if bearing_start.take() is some(at) and is_course(phrase[at..start]) { return true }
    } else if is_compass_word(word, phrase[..start]) {
      bearing_start = start
    }
  }

  false
}

// Accented letters and their accents count, so that the last "n" of "piñón" isn't north.
fn is_letter(char: Char) -> Bool { char is 'a'..='z' | '\u{c0}'..='\u{36f}' }

// The "s" of "Miller's" isn't south, though one that opens a quotation is.
fn is_compass_word(word: Str, before: Str) -> Bool {
  if word == "s" and (before.strip_suffix("'") else before.strip_suffix("’")) is some(owner) {
    return owner.bytes is [] | [.., ' ' | '\t' | ',' | ';' | '(']
  }

  meridian_named(word) is not none or side_named(word) is not none
}

fn is_course(text: Str) -> Bool {
  _ = read_course(split_at_to(text).0) catch _ { return false }
  true
}
