import sim
import ./bearings { Bearing, degree }
import ./lengths { foot }
import ./written_numbers { Figures }

test "the spec's call is read" {
  bearing = Bearing { meridian: :north, angle: 45 * degree, side: :east }
  expect read_call("thence north 45 degrees east 20 chains to the old stone pile.") == Call {
    course: Course { bearing, distance: 1320 * foot },
    target: :phrase("the old stone pile."),
  }
}

test "a call may run to no monument, or back to the beginning" {
  expect read_call(each("N 1 E 2 rods;", "N 1 E 2 rods to a point.")).target == :unmarked
  expect read_call("N 1 E 2 rods to the Place of Beginning.").target == :beginning
  expect read_call("N 1 E 2 rods to .") fails :bad_target
}

const beginnings: List<Text> = [
  "beginning",
  "the Beginning",
  "point of beginning",
  "THE POINT OF BEGINNING",
  "place of beginning",
  "the  place\tof beginning",
]

const lead_ins: List<Text> = [
  ",", ";", ".", "(", " ,", " (", ". Containing ", " containing ", " containing:", " containing4",
  "\tAND  CONTAINING ",
]

// Whether any part of the text that ends at a "to" would be a call on a line of its own.
fn may_hold_call(text: [u8]) -> Bool {
  for end in 0..text.size {
    if not text[end..].lower_ascii().starts_with("to") { continue }
    for start in 0..end {
      _ = read_call(text[start..end]) catch _ { continue }
      return true
    }
  }

  false
}

test "a call to the beginning is the same whatever follows it, but for a second call or a note" (
  acreage: List<u8>,
) {
  rest = concat([acreage, each("", " [use A]", "[use ")])
  bare = "N 1 E 2 rods to {sim.one_of(beginnings)}"
  expect read_call(bare).target == :beginning
  for lead_in in lead_ins {
    expect read_call("{bare}{lead_in} 4 acres; Thence S 1 W 2 rods") fails :two_calls
    expect read_call("{bare}{lead_in} 4 acres; E0rod to") fails :two_calls

    // A well-made note comes off, and what's left is held to the same rule.
    note = read_note(rest) catch why {
      expect read_call(concat([bare, lead_in, rest])) fails refusal and refusal == why
      continue
    }

    remark = note?.rest else rest
    target = if note is some(found) { Target.noted(found.id) } else { Target.beginning }
    line = concat([bare, lead_in, rest])
    if remark.lower_ascii().contains("thence") {
      expect read_call(line) fails _
    } else {
      call = read_call(line) catch _ {
        expect may_hold_call(remark)
        continue
      }

      expect call == Call { ..read_call(bare), target }
    }
  }
}

test "any other wording with the beginning in it is a phrase to look up" {
  phrase = each(
    "the beginning of a stone wall",
    "the beginning of a wall, containing 4 acres",
    "the beginning corner",
    "the point of beginning and a stone",
    "the point of beginning containingly",
    "the beginnings, containing 4 acres",
    "the true point of beginning, containing 4 acres",
    "a stone, the point of beginning",
    "a point, containing 4 acres",
  )
  expect read_call("N 1 E 2 rods to {phrase}").target == :phrase(phrase)
}

test "a line has to be UTF-8, except after the beginning" {
  latin1_half: [u8] = [0xbd]
  closing = concat(["N 1 E 2 rods to the beginning, containing 40", latin1_half, " acres"])
  expect read_call(closing).target == :beginning

  (before, after) = each(
    ("N 1 E 2", " rods to the beginning, containing 40 acres"),
    ("N 1 E 2 rods to the beginning", ", containing 40 acres"),
    ("N 1 E 2 rods to a stone, containing 40", " acres"),
  )
  expect read_call(concat([before, latin1_half, after])) fails :not_utf8
}

test "a phrase keeps its fractions' signs, for the library to read" {
  expect read_call("N 1 E 2½ rods to a 1½\" pipe").target == :phrase("a 1½\" pipe")
}

test "a damaged call is read or refused, and never panics" (position: u8, damage: List<u8>) {
  line = "thence N. 45° 30' 1.5\" E 1,020 1/2 chains and .5 links to a stone".bytes
  at = Int(position) % line.size
  _ = read_call(concat([line[..at], damage, line[at + 1..]])) catch _ { return }
}

test "the acreage may follow the beginning after a no-break space" {
  expect read_call("N 1 E 2 rods to the beginning\u{a0}containing 4 acres").target == :beginning
}

const spaces = "\u{a0}\u{2000}\u{2002}\u{2007}\u{2009}\u{200a}\u{202f} "

test "a call reads the same with any kind of space" (distance: Figures) {
  target = each("a point", "a stone 15 feet west of an oak", "the beginning containing 4 acres")
  line = "thence N 1° 30' E {distance.spelled().0} rods to {target} "
  var respaced = ""
  for char in line.chars {
    respaced.push_char(if char == ' ' { sim.one_of(spaces.char_list()) } else { char })
  }

  expect read_call(respaced) == read_call(line)
}

test "with a note, the rest of a line is read or refused as it is without one" (
  position: u8,
  damage: List<u8>,
) {
  whole = each(
    "N 1 E 2 rods",
    "N 1 E 2 rods to ",
    "N 91 E 2 rods to a post",
    "N 1 E 2 rods to a post [sic];",
    "N 1 E 2 rods to a post; thence S 1 W 2 rods",
    "N 1 E 2 rods to the beginning, containing 4 acres",
    "",
  ).bytes
  at = Int(position) % (whole.size + 1)
  for bare in [copy whole, concat([whole[..at], damage, whole[at..]])] {
    noted = concat([bare, "[use Thence 9 to ½]"])
    if bare.utf8_lossy().lower_ascii().contains("[use") { continue }
    call = read_call(bare) catch why {
      expect read_call(noted) fails refusal and refusal == why
      continue
    }

    expect read_call(noted) == Call { ..call, target: :noted("Thence 9 to ½") }
  }
}

test "a note may follow an acreage that isn't UTF-8" {
  latin1_half: [u8] = [0xbd]
  line = concat(["N 1 E 2 rods to the beginning, containing 40", latin1_half, " acres [use A]."])
  expect read_call(line) == read_call("N 1 E 2 rods to the beginning [use A]")
}
