// Reads a deed's call, such as "thence north 45 degrees east 20 chains to the old stone pile".
// Whatever it doesn't know is refused, since a word that's skipped could change the course.
import scan
import ./amounts { Amount }
import ./bearings { Angle, Bearing, Declination, Meridian, Side, angle_of, degree }
import ./figures { Sums, are_words, is_angle_as_written, is_as_written, plus_angle, read_so_far }
import ./grid { Course }
import ./lengths { Length, Unit, length_of, unit_named }
import ./notes { has_opening_at, read_note }
import ./tokens { Tokens, split_at_to }

// What a call runs to. A note's id takes the place of whatever the call's own words say.
pub type Target = phrase(Text) | beginning | unmarked | noted(id: Text)

pub data Call { course: Course, target: Target }

pub table Unreadable | reason: Str {
  not_utf8           | "the line isn't UTF-8"
  bad_bearing        | "expected a bearing, such as north 45 degrees east"
  bad_angle          | "the angle has to be from 0 to 90 degrees, with minutes and seconds under 60"
  bad_distance       | "expected a distance in chains, rods, feet or links, largest unit first"
  too_long           | "the distance is over a billion feet"
  bad_target         | "expected \"to\" and a monument after the distance"
  two_calls          | "each call needs a line of its own"
  bad_note           | "a note has to be written as [use ID], at the end of the line"
}

pub fn read_call(line: [u8]) -> Call {
  claim if succeeds {
    read_note(line) returns found
      and if found is some(note) {
        result.target == :noted(note.id) and result.course == read_wording(note.rest).course
      } else {
        result == read_wording(line)
      }
  }

  // However a note is mistyped, its call is never run by its phrase.
  claim if succeeds and result.target is not :noted(_) {
    every at in 0..line.size { not has_opening_at(line, at) }
  }

  // A note gets no line read that would be refused without it, and only a bad one gets any refused.
  claim if read_note(line) returns found { fails == (read_wording(found?.rest else line) fails) }

  note = read_note(line) else return read_wording(line)
  Call { course: read_wording(note.rest).course, target: :noted(note.id) }
}

// Reads a line that has no note.
fn read_wording(line: [u8]) -> Call {
  claim if succeeds { result.target is not :noted(_) }
  claim if succeeds {
    is_as_written(result.course, split_at_to(line.utf8() else line.utf8_lossy()).0.list)
  }

  if line.utf8() is some(text) { return read_text(text) }

  // What follows the beginning changes nothing, even if it's an acreage with a Latin-1 "½".
  call = read_text(line.utf8_lossy()) catch _ { fail Unreadable.not_utf8 }
  if call.target is not :beginning { fail Unreadable.not_utf8 }
  call
}

fn read_text(line: Str) -> Call {
  claim if succeeds { is_as_written(result.course, split_at_to(line).0.list) }

  (tokens, phrase) = split_at_to(line)
  course = read_course(tokens)
  target = if phrase is some(text) { read_target(text) } else { Target.unmarked }
  Call { course, target }
}

// Reads all that comes before a call's "to".
fn read_course(take tokens: Tokens) -> Course {
  proved require tokens.at == 0
  claim if succeeds { is_as_written(result, old tokens.list) }

  _ = tokens.eat("thence")
  bearing = read_bearing(edit tokens)
  _ = tokens.eat("a distance of")
  distance = read_distance(edit tokens)
  _ = tokens.eat("more or less")
  if not tokens.is_at_end() { fail Unreadable.bad_target }
  Course { bearing, distance }
}

// Reads a length by itself, such as "2 links".
pub fn read_length(text: Str) -> Length? {
  claim if result is some(length) {
    spec list = split_at_to(text).0.list
    figures.sums_before(list, list.size) == Sums { length, angle: 0 }
  }

  var (tokens, rest) = split_at_to(text)
  length = read_distance(edit tokens) catch _ { return none }
  if tokens.is_at_end() and rest is none { length } else { none }
}

// Reads an angle by itself, such as "1°30'" or "30 minutes".
pub fn read_angle(text: Str) -> Angle? {
  claim if result is some(angle) {
    spec list = split_at_to(text).0.list
    figures.sums_before(list, list.size) == Sums { length: 0, angle }
  }

  var (tokens, rest) = split_at_to(text)
  angle = try angle_with_units(edit tokens)
  if tokens.is_at_end() and rest is none { angle } else { none }
}

// Reads an angle and its side, such as "2°15' W".
pub fn read_declination(text: Str) -> Declination? {
  claim if result is some(declination) {
    spec list = split_at_to(text).0.list
    figures.sums_before(list, list.size) == Sums { length: 0, angle: declination.angle }
  }

  var (tokens, rest) = split_at_to(text)
  angle = try angle_with_units(edit tokens)
  side = try tokens.word(side_named)
  if tokens.is_at_end() and rest is none { Declination { angle, side } } else { none }
}

table meridian_named(word: Str) -> Meridian? {
  "north" or "n" => :north
  "south" or "s" => :south
  else           => none
}

pub table side_named(word: Str) -> Side? {
  "east" or "e" => :east
  "west" or "w" => :west
  else          => none
}

pub type AngleUnit = degrees | minutes | seconds

pub table angle_unit_named(word: Str) -> AngleUnit? {
  "degrees" or "degree" or "deg" or "°" or "º" => :degrees
  "minutes" or "minute" or "min" or "'" or "′" or "’" => :minutes
  "seconds" or "second" or "sec" or "\"" or "''" or "\u{2033}" or "”" => :seconds
  else                                         => none
}

const zero = Amount { numerator: 0, denominator: 1 }

fn read_bearing(edit tokens: Tokens) -> Bearing {
  proved require are_words(tokens.list, 0, tokens.at)

  spec start = read_so_far(old tokens)
  claim tokens.list == old tokens.list
  claim if succeeds {
    read_so_far(tokens).length == start.length
      and is_angle_as_written(result.angle, read_so_far(tokens).angle - start.angle, tokens.list)
  }

  _ = tokens.eat("due")
  if tokens.word(side_named) is some(side) {
    return Bearing { meridian: :north, angle: 90 * degree, side }
  }

  meridian = tokens.word(meridian_named) else fail Unreadable.bad_bearing
  if is_distance_next(tokens) { return Bearing { meridian, angle: 0, side: :east } }

  degrees = angle_part(edit tokens, :degrees) else tokens.amount() else fail Unreadable.bad_bearing
  minutes = angle_part(edit tokens, :minutes) else zero
  seconds = angle_part(edit tokens, :seconds) else zero
  side = tokens.word(side_named) else fail Unreadable.bad_bearing
  angle = angle_of(degrees, minutes, seconds) else fail Unreadable.bad_angle
  Bearing { meridian, angle, side }
}

fn is_distance_next(tokens: Tokens) -> Bool {
  var ahead = copy tokens
  ahead.eat("a distance of") or ahead.measure(unit_named) is not none
}

// Unlike a bearing's angle, this one may have no degrees, and never has a bare number for them.
fn angle_with_units(edit tokens: Tokens) -> Angle? {
  spec start = read_so_far(old tokens)
  claim tokens.list == old tokens.list
  claim if result is some(angle) {
    read_so_far(tokens) == Sums { ..start, angle: start.angle + angle }
  }

  degrees = angle_part(edit tokens, :degrees)
  minutes = angle_part(edit tokens, :minutes)
  seconds = angle_part(edit tokens, :seconds)
  if degrees is none and minutes is none and seconds is none { return none }
  angle_of(degrees else zero, minutes else zero, seconds else zero)
}

fn angle_part(edit tokens: Tokens, unit: AngleUnit) -> Amount? {
  claim tokens.list == old tokens.list
  claim if result is some(amount) {
    read_so_far(tokens) == plus_angle(read_so_far(old tokens), amount, unit)
  } else {
    tokens.at == old tokens.at
  }

  (amount, _) = try tokens.measure(word => if angle_unit_named(word) == unit { unit } else { none })
  amount
}

// Reads "20 chains", or a sum such as "20 chains and 15 links".
fn read_distance(edit tokens: Tokens) -> Length {
  spec start = read_so_far(old tokens)
  claim tokens.list == old tokens.list
  claim if succeeds {
    read_so_far(tokens) == Sums { ..start, length: start.length + result }
  }

  var total: Length = 0, previous: Unit? = none
  loop {
    invariant read_so_far(tokens) == Sums { ..start, length: start.length + total }

    is_promised = previous is none or tokens.eat("and")
    (amount, unit) = tokens.measure(unit_named) else {
      if is_promised { fail Unreadable.bad_distance }
      return total
    }

    if previous is some(larger) and unit.length >= larger.length { fail Unreadable.bad_distance }
    part = length_of(amount, unit) else fail Unreadable.too_long
    total = Length.of(total + part) else fail Unreadable.too_long
    previous = unit
  }
}

fn read_target(text: Str) -> Target {
  phrase = text.trim_chars(ascii_set(" \t,;."))
  if phrase.contains("thence") or has_call(phrase) { fail Unreadable.two_calls }
  match phrase.words().list().join(" ").trim_prefix("the ") {
    "" => fail Unreadable.bad_target
    "a point" => :unmarked
    wording if means_beginning(wording) => :beginning
    else => :phrase(text.trim())  // The library needs a last point, as in "a pipe 2 in."
  }
}

// Whether a bearing, a distance and a "to" come anywhere in a phrase. Every bearing ends in a
// compass word, which is a bearing by itself, so it's enough to read from the last before a "to".
fn has_call(phrase: Str) -> Bool {
  var scanner = scan.new(phrase), bearing_start: Size? = none
  while not scanner.is_at_end() {
    start = scanner.offset()
    word = scanner.eat_chars_while(is_letter)
    if word.is_empty() {
      _ = scanner.next()
    } else if word == "to" {
      if bearing_start.take() is some(at) and is_course(phrase[at..start]) { return true }
    } else if is_compass_word(word, phrase[..start]) {
      bearing_start = start
    }
  }

  false
}

// Accented letters and their accents count, so that the last "n" of "piñón" isn't north.
fn is_letter(char: Char) -> Bool { char is 'a'..='z' | '\u{c0}'..='\u{36f}' }

// The "s" of "Miller's" isn't south, though one that opens a quotation is.
fn is_compass_word(word: Str, before: Str) -> Bool {
  if word == "s" and (before.strip_suffix("'") else before.strip_suffix("’")) is some(owner) {
    return owner.bytes is [] | [.., ' ' | '\t' | ',' | ';' | '(']
  }

  meridian_named(word) is not none or side_named(word) is not none
}

fn is_course(text: Str) -> Bool {
  _ = read_course(split_at_to(text).0) catch _ { return false }
  true
}

// "Point of beginning, containing 40 acres" does, and "beginning of a stone wall" doesn't. The
// wording has single spaces.
fn means_beginning(wording: Str) -> Bool {
  ("" | "point of " | "place of ", some(rest)) = wording.cut_text("beginning") else return false
  if rest.trim_start().bytes is [] | [',' | ';' | '.' | '(', ..] { return true }
  acreage = rest.trim_prefix(" and").strip_prefix(" containing") else return false
  acreage.bytes is not ['a'..='z', ..]
}
