import sim

test "a note gives its id, and leaves the rest of the line" {
  mark = each("", ".", ",", ";", " ; \t")
  expect read_note("to a Stump [{each("use", "USE", "Use")} M-108]{mark}")
    == Note { id: "M-108", rest: concat(["to a Stump ", mark]) }
}

test "an id keeps its own spelling, without the spaces around it" {
  id = each("m-108", "T4  R2", "T4\u{a0}R2", "17,2", "12½", "Ñ.", "\"A\";", "thence to")
  space = each(" ", "  \t", "\u{a0}", "\u{2009} ", "\u{202f}", "\t")
  expect read_note("[use{space}{id}{space}]{space}")?.id == id
}

test "a note in any other place or form is refused" {
  note = each(
    "[use A] by the road",
    "[use A] [sic]",
    "[use A], containing 5 acres",
    "[use A] [use A]",
    "[use [use A]",
    "[USE A",
    "[use A)",
    "[use ",
    "[use ]",
    "[use \u{a0}\t]",
    "[use A[1]]",
    "[use A[1]",
    "[use A]]",
    "[[use A]]",
    "[use A]:",
    "[use A].;",
    "[use",
    "[use]",
    "[use: A]",
    "[use-A]",
    "[use12]",
    "[use—A]",
    "[use×A]",
    "[use\t]",
    "[ use A]",
    "[\t\u{a0} Use A]",
    "[ use]",
    "[use: A] [use A]",
  )
  expect read_note("to a post {note}") fails :bad_note
}

test "other words in brackets are no note, and hide none" {
  words =
    each("[sic]", "[used as a gate]", "[ user]", "[useA]", "[useñ]", "[in use]", "(use A)", "[")
  expect read_note("to a post {words}") is none
  expect read_note("to a post {words}[use B]")?.id == "B"
}

test "the id has to be UTF-8, though the rest needn't be" {
  latin1_half: [u8] = [0xbd]
  expect read_note(concat(["[use 12", latin1_half, "]"])) fails :not_utf8
  expect read_note(concat(["[use", latin1_half, "]"])) fails :bad_note
  expect read_note(concat([latin1_half, "[use 12]"])) == Note { id: "12", rest: [0xbd] }
}

const pieces: List<Text> = [
  "[use ", "[USE", "[", "use", "]", "]", " ", "\t", "A", "b", ".", ";", ":", "7", "é",
]

fn has_opening(line: Str) -> Bool {
  line.lower_ascii().split('[').list()[1..].any(part => {
    rest = part.trim_start().strip_prefix("use") else return false
    rest.char_list() is not ['a'..='z' | 'é', ..]
  })
}

// This reads a line from its end, where read_note starts at the first opening.
fn plain_id(line: Str) -> Text? {
  (head, some(tail)) = line.cut_last('[') else return none
  (inside, some(after)) = tail.cut_last(']') else return none
  is_note = inside.lower_ascii().replace("\t", " ").starts_with("use ")
    and not has_opening(head)
    and not inside.has(']')
    and not inside[4..].is_blank()
    and after.trim() is "" | "." | ";"
  if is_note { inside[4..].trim() } else { none }
}

fn jumble(count: u8) -> Text { List.filled_by(count % 4, _ => sim.one_of(pieces)).join("") }

test "any line is read as a plain model reads it" (before: u8, inside: u8, after: u8) {
  line = "{jumble(before)}{each("[uSe ", "[use", "[ use", "")}{jumble(inside)}]{jumble(after)}"
  if not has_opening(line) {
    expect read_note(line) is none
  } else if plain_id(line) is some(id) {
    expect read_note(line)?.id == id
  } else {
    expect read_note(line) fails :bad_note
  }
}
