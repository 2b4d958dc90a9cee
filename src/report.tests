import ./calls { read_call }
import ./lengths { foot }
import ./matching { Finding }

const origin = Point { east: 0, north: 0 }
const plain = Settings { tolerance: 0 }

fn leg_from_origin(call: Str, finding: Finding) -> Leg {
  course = read_call(call).course
  Leg { from: origin, written: course.bearing, course, finding, off_bearing: [] }
}

test "a misfit is rounded to a hundredth of a foot and a second of arc" {
  expect misfit_text(Misfit { feet: 0.416, degrees: -0.0195 }) == `+0.42 ft and -0°01'10"`
  expect misfit_text(Misfit { feet: -12.049, degrees: 179.99999 }) == `-12.05 ft and +180°00'00"`
  expect misfit_text(Misfit { feet: -0.001, degrees: -0.00001 }) == `+0.00 ft and +0°00'00"`
  expect misfit_text(Misfit { feet: -1.0, degrees: none }) == "-1.00 ft, with no bearing"
}

test "a bearing is shown to the nearest second, with N or E where either letter would do" {
  (written, shown) = each(
    (`S 12°30'15.49" W`, `S 12°30'15" W`),
    (`N 12°59'59.5" W`, `N 13°00'00" W`),
    (`N 0°0'0.4" W`, `N 0°00'00" E`),
    (`S 0°0'0.4" W`, `S 0°00'00" E`),
    (`S 89°59'59.6" E`, `N 90°00'00" E`),
    (`S 89°59'59.6" W`, `N 90°00'00" W`),
  )
  expect bearing_text(read_call("{written} 1 rod").course.bearing) == shown
}

test "a coordinate that rounds to zero has no sign" {
  expect coordinates(Point { east: -1, north: -1_506_000 }) == "E 0.00 N -1.51"
}

test "a corner that isn't a monument says so" {
  step = Step.ran(leg_from_origin("east 0 feet", :unmarked))
  expect entry(3, " east 0 feet", step, origin, plain)
    == "\nLine 3: east 0 feet\n  the call names no monument\n  corner: E 0.00 N 0.00 (computed from the call)\n"
  expect entry(3, "", step, none, plain)
    .ends_with("corner: none, since the course runs off the grid\n")
}

test "a deed or a catalog can't put control characters in the report" {
  expect entry(1, "\u{1b}[2J", :no_corner, none, plain).starts_with("\nLine 1: \u{fffd}[2J\n")
  expect name(Monument { id: "A\r", description: "oak", at: origin }) == "A\u{fffd} (oak)"
}

test "nor can a note's id" {
  leg = leg_from_origin("east 0 feet", :unknown_id("\u{1b}[2J"))
  expect findings(leg, plain) == ["no match: the catalog has no monument \u{fffd}[2J"]
}

test "the closing line lists the unresolved calls" {
  expect closing(1, []) == "\n1 call, none unresolved\n"
  expect closing(9, [2, 7]) == "\n9 calls, 2 unresolved: line 2, line 7\n"
}

test "the declination that fits is east if it's 0" {
  var advice = Advice.new()
  expect declination_that_fits(advice) == "\nDeclination that fits: unknown\n"

  (bearing, shown) = each((`N 0°0'0.4" E`, `0°00'00" E`), (`N 0°0'0.6" E`, `0°00'01" W`))
  monument = Monument { id: "A", description: "oak", at: Point { east: 0, north: 100 * foot } }
  finding = Finding.accepted(Candidate { monument, score: 100 })
  advice.observe(:ran(leg_from_origin("{bearing} 100 feet", finding)))
  expect declination_that_fits(advice) == "\nDeclination that fits: {shown} (1 line)\n"
}
