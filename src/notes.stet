// Takes the surveyor's note, such as "[use M-108]", off the end of a call.
import unicode
import ./tokens { is_space }
import ./unreadable { Unreadable }

const opening = "[use"

// `rest` is the line as it would be without the note.
pub data Note { id: Text, rest: List<u8> }

// Returns none if nothing in the line looks like a note's opening. One that opens no good note is
// refused, since a note that's passed over could let the call end on another monument.
pub fn read_note(line: [u8]) -> Note? {
  claim (succeeds and result is none) == every at in 0..line.size { not has_opening_at(line, at) }

  start = try find_any_opening(line)
  if not has_good_opening(line[start..]) { fail Unreadable.bad_note }
  text = line[start + opening.size..].utf8() else fail Unreadable.not_utf8
  (inside, some(after)) = text.cut(']') else fail Unreadable.bad_note
  id = trim_spaces(inside)
  if id.is_empty() or id.has('[') or trim_spaces(after) is not "" | "." | "," | ";" {
    fail Unreadable.bad_note
  }

  Note { id, rest: concat([line[..start], after]) }
}

// "[", any spaces or tabs, and "use" with no letter next.
pub spec fn has_opening_at(line: [u8], at: Int) -> Bool {
  line.get(at) == '[' and has_use_after_gaps(line, at + 1)
}

spec fn has_use_after_gaps(line: [u8], at: Int) -> Bool {
  decreases line.size - at

  if line.decode_char(at) is some((char, size)) and (is_space(char) or char == '\t') {
    return has_use_after_gaps(line, at + size)
  }

  line.get(at) is some('u' | 'U')
    and line.get(at + 1) is some('s' | 'S')
    and line.get(at + 2) is some('e' | 'E')
    and not (line.decode_char(at + 3) is some((next, _)) and unicode.is_letter(next))
}

// Finds the first thing that looks like the start of a note, however it's mistyped.
fn find_any_opening(line: [u8]) -> Size? {
  for at, byte in line {
    if byte == '[' and looks_like_note(line, at + 1) { return at }
  }

  none
}

// `start` is just after a "[".
fn looks_like_note(line: [u8], start: Size) -> Bool {
  require start <= line.size

  var at = start
  while line.decode_char(at) is some((char, size)) and is_gap(char) { at += size }
  line[at..].starts_with_no_case_ascii("use")
    and not (line.decode_char(at + 3) is some((next, _)) and unicode.is_letter(next))
}

// Only "[use" and then a space or a tab will do.
fn has_good_opening(text: [u8]) -> Bool {
  text.starts_with_no_case_ascii(opening)
    and text.decode_char(opening.size) is some((char, _))
    and is_gap(char)
}

// Tabs go too, as they do around an id in the catalog.
fn trim_spaces(text: Str) -> Str {
  var kept = text, rest = text
  while rest.next_char() is some(char) and is_gap(char) { kept = rest }
  rest = kept
  while rest.next_back() is some(char) and is_gap(char) { kept = rest }
  kept
}

fn is_gap(char: Char) -> Bool { is_space(char) or char == '\t' }
