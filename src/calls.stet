// Reads a deed's call, such as "thence north 45 degrees east 20 chains to the old stone pile".
import ./courses { read_course }
import ./figures { is_as_written }
import ./grid { Course }
import ./notes { has_opening_at, read_note }
import ./second_calls { has_second_call }
import ./tokens { split_at_to }
import ./unreadable { Unreadable }

// What a call runs to. A note's id takes the place of whatever the call's own words say.
pub type Target = phrase(Text) | beginning | unmarked | noted(id: Text)

pub data Call { course: Course, target: Target }

// Reads a whole line of the deed, with any note.
pub fn read_call(line: [u8]) -> Call {
  claim if succeeds {
    read_note(line) returns found
      and if found is some(note) {
        result.target == :noted(note.id) and result.course == read_without_note(note.rest).course
      } else {
        result == read_without_note(line)
      }
  }

  // However a note is mistyped, its call is never run by its phrase.
  claim if succeeds and result.target is not :noted(_) {
    every at in 0..line.size { not has_opening_at(line, at) }
  }

  // A note gets no line read that would be refused without it, and only a bad one gets any refused.
  claim if read_note(line) returns found {
    fails == (read_without_note(found?.rest else line) fails)
  }

  note = read_note(line) else return read_without_note(line)
  Call { course: read_without_note(note.rest).course, target: :noted(note.id) }
}

// Reads the bytes of a line that has no note, or has had it taken off.
fn read_without_note(line: [u8]) -> Call {
  claim if succeeds { result.target is not :noted(_) }
  claim if succeeds {
    is_as_written(result.course, split_at_to(line.utf8() else line.utf8_lossy()).0.list)
  }

  if line.utf8() is some(text) { return read_course_and_target(text) }

  // What follows the beginning changes nothing, even if it's an acreage with a Latin-1 "½".
  call = read_course_and_target(line.utf8_lossy()) catch _ { fail Unreadable.not_utf8 }
  if call.target is not :beginning { fail Unreadable.not_utf8 }
  call
}

fn read_course_and_target(line: Str) -> Call {
  claim if succeeds { is_as_written(result.course, split_at_to(line).0.list) }

  (tokens, phrase) = split_at_to(line)
  course = read_course(tokens)
  target = if phrase is some(text) { read_target(text) } else { Target.unmarked }
  Call { course, target }
}

fn read_target(text: Str) -> Target {
  phrase = text.trim_chars(ascii_set(" \t,;."))
  if has_second_call(phrase) { fail Unreadable.two_calls }
  match phrase.words().list().join(" ").trim_prefix("the ") {
    "" => fail Unreadable.bad_target
    "a point" => :unmarked
    wording if means_beginning(wording) => :beginning
    else => :phrase(text.trim())  // The library needs a last point, as in "a pipe 2 in."
  }
}

// "Point of beginning, containing 40 acres" does, and "beginning of a stone wall" doesn't. The
// wording has single spaces.
fn means_beginning(wording: Str) -> Bool {
  ("" | "point of " | "place of ", some(rest)) = wording.cut_text("beginning") else return false
  if rest.trim_start().bytes is [] | [',' | ';' | '.' | '(', ..] { return true }
  acreage = rest.trim_prefix(" and").strip_prefix(" containing") else return false
  acreage.bytes is not ['a'..='z', ..]
}
