// Why a deed's line can't be read as a call.

pub table Unreadable | reason: Str {
  not_utf8           | "the line isn't UTF-8"
  bad_bearing        | "expected a bearing, such as north 45 degrees east"
  bad_angle          | "the angle has to be from 0 to 90 degrees, with minutes and seconds under 60"
  bad_distance       | "expected a distance in chains, rods, feet or links, largest unit first"
  too_long           | "the distance is over a billion feet"
  bad_target         | "expected \"to\" and a monument after the distance"
  two_calls          | "each call needs a line of its own"
  bad_note           | "a note has to be written as [use ID], at the end of the line"
}
