import sim
import ./lengths { foot }

fn bearing_in(words: Str) -> Bearing { read_call("{words} 1 rod").course.bearing }

test "the spec's call is read" {
  bearing = Bearing { meridian: :north, angle: 45 * degree, side: :east }
  expect read_call("thence north 45 degrees east 20 chains to the old stone pile.") == Call {
    course: Course { bearing, distance: 1320 * foot },
    target: :phrase("the old stone pile."),
  }
}

test "a bearing can be written in many ways" {
  words = each(
    "South 12 degrees 30 minutes West,",
    "S 12°30'00\" W",
    "S.12.5W.",
    "s 12 1/2 deg. w",
    "S 12½° W",
    "S 12° 30′ 0\u{2033} W",
    "S 12 deg 30 min 0'' W",
  )
  expect bearing_in(words) == Bearing { meridian: :south, angle: 25 * degree / 2, side: :west }
}

test "each word for a part of an angle has its own size" {
  for word in "degrees degree deg ° º".words() { expect bearing_in("N 1 {word} E").angle == degree }

  for word in "minutes minute min ' ′ ’".words() {
    expect bearing_in("N 0° 6 {word} E").angle == degree / 10
  }

  for word in "seconds second sec \" '' \u{2033} ”".words() {
    expect bearing_in("N 0° 36 {word} E").angle == degree / 100
  }
}

test "a call may run due north, east, south or west" {
  expect bearing_in(each("north", "due north", "north a distance of")).azimuth() == 0.0
  expect bearing_in("east").azimuth() == 90.0
  expect bearing_in("due south").azimuth() == 180.0
  expect bearing_in("W.").azimuth() == 270.0
}

test "an angle outside 0 to 90 degrees is refused" {
  expect bearing_in(each("N 91 E", "N 90° 0' 1\" E", "N 90 1/2 E", "N 10° 60' E")) fails :bad_angle
  expect bearing_in(each("N -5 E", "N −5 E")) fails :bad_bearing
}

test "a bearing that's incomplete or unknown is refused" {
  expect bearing_in(
    each("", "northeast", "north east", "N 45", "N 45 S", "N 45 30 E", "up the creek")
  ) fails :bad_bearing
}

test "a distance can be written in many ways" {
  distance = each(
    "20.5 chains",
    "20 1/2 ch.",
    "20 chains 50 links",
    "20 chains, and 2 rods",
    "1,353 feet",
    "a distance of 82 poles, more or less,",
  )
  expect read_call("N 1 E {distance} to a stone").course.distance == 1353 * foot
}

test "a distance that can't be read for sure is refused" {
  distance = each(
    "20",
    "20 meters",
    "-20 feet",
    "twenty rods",
    "20,5 feet",
    "20 5 feet",
    "20 chains and",
    "5 links 2 chains",
    "2 rods 2 rods",
  )
  expect read_call("N 1 E {distance} to a stone") fails :bad_distance
  expect read_call("N 1 E 20 feet 6 inches to a stone") fails :bad_target
  expect read_call("N 1 E 1 chain 999999999 feet") fails :too_long
}

test "a call may run to no monument, or back to the beginning" {
  expect read_call(each("N 1 E 2 rods;", "N 1 E 2 rods to a point.")).target == :unmarked
  expect read_call("N 1 E 2 rods to the Place of Beginning.").target == :beginning
  expect read_call("N 1 E 2 rods to .") fails :bad_target
}

const beginnings: List<Text> = [
  "beginning",
  "the Beginning",
  "point of beginning",
  "THE POINT OF BEGINNING",
  "place of beginning",
  "the  place\tof beginning",
]

const lead_ins: List<Text> = [
  ",", ";", ".", "(", " ,", " (", ". Containing ", " containing ", " containing:", " containing4",
  "\tAND  CONTAINING ",
]

// Whether any part of the text that ends at a "to" would be a call on a line of its own.
fn may_hold_call(text: [u8]) -> Bool {
  for end in 0..text.size {
    if not text[end..].lower_ascii().starts_with("to") { continue }
    for start in 0..end {
      _ = read_call(text[start..end]) catch _ { continue }
      return true
    }
  }

  false
}

test "a call to the beginning is the same whatever follows it, but for a second call or a note" (
  acreage: List<u8>,
) {
  rest = concat([acreage, each("", " [use A]", "[use ")])
  bare = "N 1 E 2 rods to {sim.one_of(beginnings)}"
  expect read_call(bare).target == :beginning
  for lead_in in lead_ins {
    expect read_call("{bare}{lead_in} 4 acres; Thence S 1 W 2 rods") fails :two_calls
    expect read_call("{bare}{lead_in} 4 acres; E0rod to") fails :two_calls

    // A well-made note comes off, and what's left is held to the same rule.
    note = read_note(rest) catch why {
      expect read_call(concat([bare, lead_in, rest])) fails refusal and refusal == why
      continue
    }

    remark = note?.rest else rest
    target = if note is some(found) { Target.noted(found.id) } else { Target.beginning }
    line = concat([bare, lead_in, rest])
    if remark.lower_ascii().contains("thence") {
      expect read_call(line) fails _
    } else {
      call = read_call(line) catch _ {
        expect may_hold_call(remark)
        continue
      }

      expect call == Call { ..read_call(bare), target }
    }
  }
}

test "any other wording with the beginning in it is a phrase to look up" {
  phrase = each(
    "the beginning of a stone wall",
    "the beginning of a wall, containing 4 acres",
    "the beginning corner",
    "the point of beginning and a stone",
    "the point of beginning containingly",
    "the beginnings, containing 4 acres",
    "the true point of beginning, containing 4 acres",
    "a stone, the point of beginning",
    "a point, containing 4 acres",
  )
  expect read_call("N 1 E 2 rods to {phrase}").target == :phrase(phrase)
}

test "a line has to be UTF-8, except after the beginning" {
  latin1_half: [u8] = [0xbd]
  closing = concat(["N 1 E 2 rods to the beginning, containing 40", latin1_half, " acres"])
  expect read_call(closing).target == :beginning

  (before, after) = each(
    ("N 1 E 2", " rods to the beginning, containing 40 acres"),
    ("N 1 E 2 rods to the beginning", ", containing 40 acres"),
    ("N 1 E 2 rods to a stone, containing 40", " acres"),
  )
  expect read_call(concat([before, latin1_half, after])) fails :not_utf8
}

test "a second call on the line isn't taken for part of a phrase" {
  expect read_call("N 1 E 2 rods to a stone; thence S 1 W 2 rods to an oak") fails :two_calls
}

test "a length is read by itself" {
  expect read_length("2 links") == 1_320_000
  expect read_length(".5ft") == foot / 2
  expect read_length(each("2", "", "2 links to go", "2 links or so")) is none
}

test "an angle is read by itself, if each part has its unit" {
  expect read_angle(each("1°30'", "1 1/2 degrees", "1½°", "1.5 DEG.", "1° 29' 59.9999999\""))
    == 3 * degree / 2
  expect read_angle(each("30 minutes", "30'", "0°30'00\"", ".5°")) == degree / 2
  expect read_angle("36 seconds") == degree / 100
  expect read_angle("0°") == 0 and read_angle("90°") == 90 * degree
}

test "anything else is no angle, with a side or without" {
  text = each(
    "",
    "30",
    "0",
    "1°30",
    "1 30'",
    "degrees",
    "30' 1°",
    "1° 1°",
    "-1°",
    "+1°",
    "91°",
    "90°0'1\"",
    "60 minutes",
    "1° 60\"",
    "51/2°",
    "2 links",
    "1° to",
    "1° or so",
    "N 1°",
  )
  expect read_angle(text) is none and read_declination("{text} E") is none
}

test "a declination is an angle and then its side" {
  angle = 9 * degree / 4
  expect read_declination("2°15'{each("E", " e", " east", " EAST", ", E.")}")
    == Declination { angle, side: :east }
  expect read_declination("2°15'{each("w", " W", " west", " West")}")
    == Declination { angle, side: :west }
  expect read_declination(each("2°", "0°", "W 2°", "2° N", "2° E W", "2° E 1'", "2° E to")) is none
  expect read_angle("2° E") is none
}

test "a call reads back as it was written" (
  meridian: Meridian,
  side: Side,
  degrees: u8,
  minutes: u8,
  chains: u16,
  links: u8,
) {
  line = "{meridian} {degrees}° {minutes}' {side} {chains} chains {links} links"
  in_minutes = Int(degrees) * 60 + minutes
  if minutes >= 60 or in_minutes > 90 * 60 {
    expect read_call(line) fails :bad_angle
    return
  }

  bearing = Bearing { meridian, angle: in_minutes * degree / 60, side }
  distance = (Int(chains) * 100 + links) * 66 * foot / 100
  expect read_call(line).course == Course { bearing, distance }
}

// The ways to write a number. Each is under 60, apart from one with thousands.
type Below60 = Int where 0 <= it < 60
type Digit = Int where 1 <= it <= 9

type Figures =
  | whole(Below60)
  | hundredths(Below60, Digit)
  | bare_point(Digit)
  | thousands(Digit, Below60)
  | fraction(Digit)
  | mixed(Below60, Digit)
  | with_sign(Below60, Quarters)

table Quarters | sign: Str | count: Int {
  one          | "¼"       | 1
  two          | "½"       | 2
  three        | "¾"       | 3
}

// Returns the text, and its value in 400ths.
fn Figures.spelled(self) -> (Text, Int) {
  match self {
    :whole(n) => ("{n}", 400 * n)
    :hundredths(n, digit) => ("{n}.0{digit}", 400 * n + 4 * digit)
    :bare_point(digit) => (".{digit}", 40 * digit)
    :thousands(digit, n) => ("{digit},{n.zero_pad(3)}", 400 * (1000 * digit + n))
    :fraction(digit) => ("{digit}/16", 25 * digit)
    :mixed(n, digit) => ("{n} {digit}/16", 400 * n + 25 * digit)
    :with_sign(n, quarters) => ("{n}{quarters.sign}", 400 * n + 100 * quarters.count)
  }
}

const breaks: List<Text> = [" ", "\t", ", ", ". ", ",", ";"]

// Writes each number with its unit, and adds up their values.
fn spell(parts: [(Figures?, Str, Int)]) -> (Text, Int) {
  var text = "", total = 0
  for (figures, unit, size) in parts {
    (number, value) = figures?.spelled() else continue
    text.add("{sim.one_of(breaks)}{number}{sim.one_of(["", " "])}{unit}")
    total += value * size / 400
  }

  (text, total)
}

test "a call is read as it's written, whatever its figures and punctuation" (
  meridian: Meridian,
  side: Side,
  angle_parts: (Figures, Figures?, Figures?),
  length_parts: (Figures?, Figures?, Figures?, Figures?),
) {
  (degrees, minutes, seconds) = angle_parts
  (chains, rods, feet, links) = length_parts
  (angle_text, angle) =
    spell([(degrees, "°", degree), (minutes, "'", degree / 60), (seconds, "sec", degree / 3600)])
  (length_text, distance) = spell([
    (chains, "ch", 66 * foot),
    (rods, "Rods", 33 * foot / 2),
    (feet, "feet", foot),
    (links, "LKS", 66 * foot / 100),
  ])

  line = "thence {meridian}{angle_text} {side}{length_text} to a stone"
  if [some(degrees), minutes, seconds].any(part => part is some(:thousands(_, _))) {
    expect read_call(line) fails :bad_angle
  } else if length_text.is_empty() {
    expect read_call(line) fails :bad_distance
  } else {
    expect read_call(line).course == Course { bearing: Bearing { meridian, angle, side }, distance }
  }
}

test "an option's angle is read as it's written, whichever parts it has" (
  parts: (Figures?, Figures?, Figures?),
  side: Side,
) {
  (degrees, minutes, seconds) = parts
  (text, angle) =
    spell([(degrees, "°", degree), (minutes, "'", degree / 60), (seconds, "sec", degree / 3600)])
  if text.is_empty() or [degrees, minutes, seconds].any(part => part is some(:thousands(_, _))) {
    expect read_angle(text) is none and read_declination("{text} {side}") is none
  } else {
    expect read_angle(text) == angle
    expect read_declination("{text} {side}") == Declination { angle, side }
  }
}

test "a fraction is read just if it's less than 1, wherever a course has one" (
  above: u8,
  below: u8,
) {
  for numerator in [Int(above), Int(below), Int(below) + 1, max(Int(below) - 1, 0)] {
    fraction = "{numerator}/{below}"
    is_proper = numerator < below
    expect (read_length("{fraction} links") is not none) == is_proper
    for angle in ["{fraction}", "{fraction}°", "1° {fraction}'", "1° 2' {fraction}\""] {
      if is_proper {
        expect is_course("N {angle} E 1 rod")
      } else {
        expect read_call("N {angle} E 1 rod") fails :bad_bearing
      }
    }

    for course in ["north", "east", "N 1 E", "N 1 E 2 chains", "N 1 E 2 chains and"] {
      expect is_course("{course} {fraction} feet") == is_proper
    }

    phrase = "a {fraction} inch pipe {fraction} feet west of an oak"
    expect read_call("N 1 E 2 rods to {phrase}").target == :phrase(phrase)
  }
}

test "a course has no spelling that only a size may have" {
  fraction = each("⅝", " 5\u{2044}8", "–1/2")
  expect read_call("N 1 E 12{fraction} feet") fails :bad_distance
  expect read_call("N 12{fraction}° E 1 rod") fails :bad_bearing
  expect read_call("N 1° 2' 3{each("", "½")}“ E 1 rod") fails :bad_bearing
}

test "a phrase keeps its fractions' signs, for the library to read" {
  expect read_call("N 1 E 2½ rods to a 1½\" pipe").target == :phrase("a 1½\" pipe")
}

test "a point starts a number after a comma, but not after an abbreviation" {
  expect read_call("N 45 E{each(",", ";", " ")}.5 chains").course.distance == 33 * foot
  expect read_call("N 45 E.5 chains").course.distance == 330 * foot
  expect bearing_in("N ½.5' E") == bearing_in("N 0° 30.5' E")
}

test "figures right after a fraction's sign aren't taken for part of it" {
  expect read_call("N 1 E 12{each("¼", "½", "¾")}5 feet") fails :bad_distance
}

test "a damaged call is read or refused, and never panics" (position: u8, damage: List<u8>) {
  line = "thence N. 45° 30' 1.5\" E 1,020 1/2 chains and .5 links to a stone".bytes
  at = Int(position) % line.size
  _ = read_call(concat([line[..at], damage, line[at + 1..]])) catch _ { return }
}

test "the acreage may follow the beginning after a no-break space" {
  expect read_call("N 1 E 2 rods to the beginning\u{a0}containing 4 acres").target == :beginning
}

const spaces = "\u{a0}\u{2000}\u{2002}\u{2007}\u{2009}\u{200a}\u{202f} "

test "a call reads the same with any kind of space" (distance: Figures) {
  target = each("a point", "a stone 15 feet west of an oak", "the beginning containing 4 acres")
  line = "thence N 1° 30' E {distance.spelled().0} rods to {target} "
  var respaced = ""
  for char in line.chars {
    respaced.push_char(if char == ' ' { sim.one_of(spaces.char_list()) } else { char })
  }

  expect read_call(respaced) == read_call(line)
}

const targets: List<Text> = [
  "",
  "a post",
  "a point",
  "Miller's piñón",
  "a stake 15 feet to the west of an oak",
  "the point of beginning, containing 4 acres",
]

const headings: List<Text> = [
  "north", "due South", "E.", "w", "S", "N 45 E", "N45ºW", "S. 12°30'15\"W", "south 1½ deg. east",
]

const joins: List<Text> = [" ", "; then ", ",", ". ", " (", " and ", "—", " '", "\u{a0}"]

fn some_distance(figures: Figures) -> Text {
  before = sim.one_of(["", " ", ", a distance of "])
  unit = sim.one_of([" chains", "ft.", " Rods and 5 links", " poles, more or less,"])
  "{before} {figures.spelled().0}{unit}"
}

test "whatever can be read as a call is never part of another's phrase" (figures: Figures) {
  for bearing in headings {
    second = "{bearing}{some_distance(figures)} {sim.one_of(["to", "TO"])} a stone"
    expect read_call(second).target == :phrase("a stone")

    for target in targets {
      rest = sim.one_of(["", " 2 rods north of an oak", " next to the road"])
      expect read_call("N 1 E 2 rods to {target}{sim.one_of(joins)}{second}{rest}") fails :two_calls
    }
  }
}

test "a phrase may have anything less than a bearing, a distance and a \"to\"" (figures: Figures) {
  bearing = sim.one_of(headings)
  distance = some_distance(figures)
  remarks = [
    "{distance} to the {bearing}",
    "an oak bears {bearing}{distance}",
    "{bearing}{distance} toward an oak",
    "{bearing}{distance} from the road to the mill",
    "{bearing} to the road,{distance} to the mill",
    "{bearing} of the road{distance} to the mill",
    "{bearing} 9 to the mill",
    "by Miller{sim.one_of(["'s", "’s", " & Co.'s", " lot 12's"])}{distance} to the west",
    "by a {sim.one_of(["piñón", "cafés", "pin\u{303}o\u{301}n", "pine"])}{distance} to the west",
  ]

  for remark in remarks {
    expect read_call("N 1 E 2 rods to a post, {remark}").target is :phrase(_)
    expect read_call("N 1 E 2 rods to the beginning, {remark}").target == :beginning
  }
}

test "with a note, the rest of a line is read or refused as it is without one" (
  position: u8,
  damage: List<u8>,
) {
  whole = each(
    "N 1 E 2 rods",
    "N 1 E 2 rods to ",
    "N 91 E 2 rods to a post",
    "N 1 E 2 rods to a post [sic];",
    "N 1 E 2 rods to a post; thence S 1 W 2 rods",
    "N 1 E 2 rods to the beginning, containing 4 acres",
    "",
  ).bytes
  at = Int(position) % (whole.size + 1)
  for bare in [copy whole, concat([whole[..at], damage, whole[at..]])] {
    noted = concat([bare, "[use Thence 9 to ½]"])
    if bare.utf8_lossy().lower_ascii().contains("[use") { continue }
    call = read_call(bare) catch why {
      expect read_call(noted) fails refusal and refusal == why
      continue
    }

    expect read_call(noted) == Call { ..call, target: :noted("Thence 9 to ½") }
  }
}

test "a note may follow an acreage that isn't UTF-8" {
  latin1_half: [u8] = [0xbd]
  line = concat(["N 1 E 2 rods to the beginning, containing 40", latin1_half, " acres [use A]."])
  expect read_call(line) == read_call("N 1 E 2 rods to the beginning [use A]")
}
