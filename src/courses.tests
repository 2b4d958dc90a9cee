import ./calls { read_call }
import ./lengths { foot }
import ./option_values { read_length }
import ./written_numbers { Figures, spell }

fn bearing_in(words: Str) -> Bearing { read_call("{words} 1 rod").course.bearing }

test "a bearing can be written in many ways" {
  words = each(
    "South 12 degrees 30 minutes West,",
    "S 12°30'00\" W",
    "S.12.5W.",
    "s 12 1/2 deg. w",
    "S 12½° W",
    "S 12° 30′ 0\u{2033} W",
    "S 12 deg 30 min 0'' W",
  )
  expect bearing_in(words) == Bearing { meridian: :south, angle: 25 * degree / 2, side: :west }
}

test "each word for a part of an angle has its own size" {
  for word in "degrees degree deg ° º".words() { expect bearing_in("N 1 {word} E").angle == degree }

  for word in "minutes minute min ' ′ ’".words() {
    expect bearing_in("N 0° 6 {word} E").angle == degree / 10
  }

  for word in "seconds second sec \" '' \u{2033} ”".words() {
    expect bearing_in("N 0° 36 {word} E").angle == degree / 100
  }
}

test "a call may run due north, east, south or west" {
  expect bearing_in(each("north", "due north", "north a distance of")).azimuth() == 0.0
  expect bearing_in("east").azimuth() == 90.0
  expect bearing_in("due south").azimuth() == 180.0
  expect bearing_in("W.").azimuth() == 270.0
}

test "an angle outside 0 to 90 degrees is refused" {
  expect bearing_in(each("N 91 E", "N 90° 0' 1\" E", "N 90 1/2 E", "N 10° 60' E")) fails :bad_angle
  expect bearing_in(each("N -5 E", "N −5 E")) fails :bad_bearing
}

test "a bearing that's incomplete or unknown is refused" {
  expect bearing_in(
    each("", "northeast", "north east", "N 45", "N 45 S", "N 45 30 E", "up the creek")
  ) fails :bad_bearing
}

test "a distance can be written in many ways" {
  distance = each(
    "20.5 chains",
    "20 1/2 ch.",
    "20 chains 50 links",
    "20 chains, and 2 rods",
    "1,353 feet",
    "a distance of 82 poles, more or less,",
  )
  expect read_call("N 1 E {distance} to a stone").course.distance == 1353 * foot
}

test "a distance that can't be read for sure is refused" {
  distance = each(
    "20",
    "20 meters",
    "-20 feet",
    "twenty rods",
    "20,5 feet",
    "20 5 feet",
    "20 chains and",
    "5 links 2 chains",
    "2 rods 2 rods",
  )
  expect read_call("N 1 E {distance} to a stone") fails :bad_distance
  expect read_call("N 1 E 20 feet 6 inches to a stone") fails :bad_target
  expect read_call("N 1 E 1 chain 999999999 feet") fails :too_long
}

test "a call reads back as it was written" (
  meridian: Meridian,
  side: Side,
  degrees: u8,
  minutes: u8,
  chains: u16,
  links: u8,
) {
  line = "{meridian} {degrees}° {minutes}' {side} {chains} chains {links} links"
  in_minutes = Int(degrees) * 60 + minutes
  if minutes >= 60 or in_minutes > 90 * 60 {
    expect read_call(line) fails :bad_angle
    return
  }

  bearing = Bearing { meridian, angle: in_minutes * degree / 60, side }
  distance = (Int(chains) * 100 + links) * 66 * foot / 100
  expect read_call(line).course == Course { bearing, distance }
}

test "a call is read as it's written, whatever its figures and punctuation" (
  meridian: Meridian,
  side: Side,
  angle_parts: (Figures, Figures?, Figures?),
  length_parts: (Figures?, Figures?, Figures?, Figures?),
) {
  (degrees, minutes, seconds) = angle_parts
  (chains, rods, feet, links) = length_parts
  (angle_text, angle) =
    spell([(degrees, "°", degree), (minutes, "'", degree / 60), (seconds, "sec", degree / 3600)])
  (length_text, distance) = spell([
    (chains, "ch", 66 * foot),
    (rods, "Rods", 33 * foot / 2),
    (feet, "feet", foot),
    (links, "LKS", 66 * foot / 100),
  ])

  line = "thence {meridian}{angle_text} {side}{length_text} to a stone"
  if [some(degrees), minutes, seconds].any(part => part is some(:thousands(_, _))) {
    expect read_call(line) fails :bad_angle
  } else if length_text.is_empty() {
    expect read_call(line) fails :bad_distance
  } else {
    expect read_call(line).course == Course { bearing: Bearing { meridian, angle, side }, distance }
  }
}

fn is_readable(line: Str) -> Bool {
  _ = read_call(line) catch _ { return false }
  true
}

test "a fraction is read just if it's less than 1, wherever a course has one" (
  above: u8,
  below: u8,
) {
  for numerator in [Int(above), Int(below), Int(below) + 1, max(Int(below) - 1, 0)] {
    fraction = "{numerator}/{below}"
    is_proper = numerator < below
    expect (read_length("{fraction} links") is not none) == is_proper
    for angle in ["{fraction}", "{fraction}°", "1° {fraction}'", "1° 2' {fraction}\""] {
      if is_proper {
        expect is_readable("N {angle} E 1 rod")
      } else {
        expect read_call("N {angle} E 1 rod") fails :bad_bearing
      }
    }

    for course in ["north", "east", "N 1 E", "N 1 E 2 chains", "N 1 E 2 chains and"] {
      expect is_readable("{course} {fraction} feet") == is_proper
    }

    phrase = "a {fraction} inch pipe {fraction} feet west of an oak"
    expect read_call("N 1 E 2 rods to {phrase}").target == :phrase(phrase)
  }
}

test "a course has no spelling that only a size may have" {
  fraction = each("⅝", " 5\u{2044}8", "–1/2")
  expect read_call("N 1 E 12{fraction} feet") fails :bad_distance
  expect read_call("N 12{fraction}° E 1 rod") fails :bad_bearing
  expect read_call("N 1° 2' 3{each("", "½")}“ E 1 rod") fails :bad_bearing
}

test "a point starts a number after a comma, but not after an abbreviation" {
  expect read_call("N 45 E{each(",", ";", " ")}.5 chains").course.distance == 33 * foot
  expect read_call("N 45 E.5 chains").course.distance == 330 * foot
  expect bearing_in("N ½.5' E") == bearing_in("N 0° 30.5' E")
}

test "figures right after a fraction's sign aren't taken for part of it" {
  expect read_call("N 1 E 12{each("¼", "½", "¾")}5 feet") fails :bad_distance
}
