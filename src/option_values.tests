import ./bearings { Side, degree }
import ./lengths { foot }
import ./written_numbers { Figures, spell }

test "a length is read by itself" {
  expect read_length("2 links") == 1_320_000
  expect read_length(".5ft") == foot / 2
  expect read_length(each("2", "", "2 links to go", "2 links or so")) is none
}

test "an angle is read by itself, if each part has its unit" {
  expect read_angle(each("1°30'", "1 1/2 degrees", "1½°", "1.5 DEG.", "1° 29' 59.9999999\""))
    == 3 * degree / 2
  expect read_angle(each("30 minutes", "30'", "0°30'00\"", ".5°")) == degree / 2
  expect read_angle("36 seconds") == degree / 100
  expect read_angle("0°") == 0 and read_angle("90°") == 90 * degree
}

test "anything else is no angle, with a side or without" {
  text = each(
    "",
    "30",
    "0",
    "1°30",
    "1 30'",
    "degrees",
    "30' 1°",
    "1° 1°",
    "-1°",
    "+1°",
    "91°",
    "90°0'1\"",
    "60 minutes",
    "1° 60\"",
    "51/2°",
    "2 links",
    "1° to",
    "1° or so",
    "N 1°",
  )
  expect read_angle(text) is none and read_declination("{text} E") is none
}

test "a declination is an angle and then its side" {
  angle = 9 * degree / 4
  expect read_declination("2°15'{each("E", " e", " east", " EAST", ", E.")}")
    == Declination { angle, side: :east }
  expect read_declination("2°15'{each("w", " W", " west", " West")}")
    == Declination { angle, side: :west }
  expect read_declination(each("2°", "0°", "W 2°", "2° N", "2° E W", "2° E 1'", "2° E to")) is none
  expect read_angle("2° E") is none
}

test "an option's angle is read as it's written, whichever parts it has" (
  parts: (Figures?, Figures?, Figures?),
  side: Side,
) {
  (degrees, minutes, seconds) = parts
  (text, angle) =
    spell([(degrees, "°", degree), (minutes, "'", degree / 60), (seconds, "sec", degree / 3600)])
  if text.is_empty() or [degrees, minutes, seconds].any(part => part is some(:thousands(_, _))) {
    expect read_angle(text) is none and read_declination("{text} {side}") is none
  } else {
    expect read_angle(text) == angle
    expect read_declination("{text} {side}") == Declination { angle, side }
  }
}
