fn written_angle(degrees: Str, minutes: Str = "0", seconds: Str = "0") -> Angle? {
  [d, m, s] = [degrees, minutes, seconds].filter_map(text => Amount.read(text))
    else panic("the test's numbers are readable")
  angle_of(d, m, s)
}

test "angles from 0 to 90 degrees are read" {
  expect written_angle("0") == 0
  expect written_angle("90") == 90 * degree
  expect written_angle("45", "30") == written_angle("45.5")
  expect written_angle("89", "59", "59") == 90 * degree - second
}

test "an angle that's even slightly over 90 degrees isn't" {
  expect written_angle(each("91", "360", "90.0000000000001", "9223372036854775807")) is none
  expect written_angle("90", "0", "0.0000001") is none
  expect written_angle("89.5", "31") is none
}

test "minutes and seconds are under 60" {
  expect written_angle("10", "60") is none
  expect written_angle("10", "0", "60") is none
}

test "each quadrant has its own azimuths" {
  expect Bearing { meridian: :north, angle: 30 * degree, side: :east }.azimuth() == 30.0
  expect Bearing { meridian: :south, angle: 30 * degree, side: :east }.azimuth() == 150.0
  expect Bearing { meridian: :south, angle: 30 * degree, side: :west }.azimuth() == 210.0
  expect Bearing { meridian: :north, angle: 30 * degree, side: :west }.azimuth() == 330.0
}

test "a turn takes the short way across north" {
  expect Bearing { meridian: :north, angle: degree, side: :west }.turn_to(2.0) == 3.0
  expect Bearing { meridian: :north, angle: degree, side: :east }.turn_to(-2.0) == -3.0
}

fn bearing(meridian: Meridian, degrees: Int, side: Side) -> Bearing {
  Bearing { meridian, angle: degrees * degree, side }
}

test "a declination turns a bearing into the next quadrant, and back" {
  (before, after) = each(
    (bearing(:north, 1, :west), bearing(:north, 2, :east)),
    (bearing(:north, 89, :east), bearing(:south, 88, :east)),
    (bearing(:south, 1, :east), bearing(:south, 2, :west)),
    (bearing(:south, 89, :west), bearing(:north, 88, :west)),
  )
  expect before.turned(Declination { angle: 3 * degree, side: :east }) == after
  expect after.turned(Declination { angle: 3 * degree, side: :west }) == before
}
