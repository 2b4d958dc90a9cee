import ./calls { read_call }
import ./catalog { Candidate, Monument }
import ./grid { Point }
import ./matching { Finding }

const origin = Point { east: 0, north: 0 }

fn stone(at: Point) -> Candidate {
  Candidate { monument: Monument { id: "S", description: "stone", at }, score: 100 }
}

const ahead = stone(Point { east: 0, north: 100 * foot })

fn step(call: Str, finding: Finding) -> Step {
  course = read_call(call).course
  :ran(Leg { from: origin, written: course.bearing, course, finding, off_bearing: [] })
}

fn turns_of(steps: [Step]) -> List<Int> {
  var advice = Advice.new()
  for one in steps { advice.observe(one) }
  advice.turns
}

test "a call counts if it's of 100 feet or more, and its accepted monument has a bearing" {
  expect turns_of([step("N 1 W 100 feet", :accepted(ahead))]) == [3600]
  expect turns_of([step("N 1 W 99.999999 feet", :accepted(ahead))]) == []
  finding = each(Finding.accepted(stone(origin)), :no_match(ahead), :ambiguous([ahead, ahead]))
  expect turns_of([step("N 1 W 100 feet", finding)]) == []
}

test "a call from a computed corner doesn't count, but the one from its monument does" {
  finding = each(
    Finding.unmarked,
    :no_match(none),
    :unknown_id("X"),
    :ambiguous([ahead, ahead]),
    :unanswered(:crashed),
  )
  expect turns_of([
    step("north 0 feet", finding),
    step("N 1 E 100 feet", :accepted(ahead)),
    step("N 2 E 100 feet", :accepted(ahead)),
  ]) == [-7200]
}

test "a turn that rounds to 180 degrees is east, from either side" {
  bearing = each("south", `S 0°0'0.4" E`, `S 0°0'0.4" W`)
  expect turns_of([step("{bearing} 100 feet", :accepted(ahead))]) == [half_circle]
  expect turns_of([step(`S 0°0'0.6" E 100 feet`, :accepted(ahead))]) == [1 - half_circle]
}

test "the median is taken, or the more westerly of two" {
  (turns, median) = each<(List<Int>, Int?)>(
    ([], none),
    ([7], 7),
    ([1, -9], -9),
    ([9, 1], 1),
    ([900, -4, 2], 2),
    ([5, -3, 5, -1], -1),
  )
  expect Advice { ..Advice.new(), turns }.declination() == median
}
