fn converted(number: Str, unit: Str) -> Length? {
  length_of(try Amount.read(number), try unit_named(unit))
}

test "a quarter of a mile is the same in every unit" {
  (number, unit) = each(("20", "chains"), ("80", "rods"), ("80", "poles"), ("2000", "links"))
  expect converted(number, unit) == 1320 * foot
  expect converted("1,320", "feet") == 1320 * foot
}

test "each word for a unit has its own length" {
  expect converted("1", each("chain", "chains", "ch", "chs")) == 66 * foot
  expect converted("2", each("rod", "rods", "pole", "poles", "perch", "perches")) == 33 * foot
  expect converted("1", each("foot", "feet", "ft")) == foot
  expect converted("50", each("link", "links", "lk", "lks")) == 33 * foot
}

test "parts of a unit are exact" {
  expect converted("0.0001", "link") == 66
  expect converted("2/3", "rods") == 11 * foot
}

test "a length over a billion feet is refused" {
  expect converted("1000000000", "ft") == max_length
  expect converted("1000000000.000001", "ft") is none
  expect converted("9223372036854775807", "chains") is none
}
