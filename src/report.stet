// Words what became of each call.
import printf { replace_control_chars }
import ./advice { Advice }
import ./bearings { Bearing, second }
import ./catalog { Candidate, Monument }
import ./grid { Misfit, Point, rounded, to_feet }
import ./traverse { Leg, Settings, Step }

pub fn opening(beginning: Monument) -> Text {
  "Beginning at {name(beginning)}\n  corner: {coordinates(beginning.at)}\n"
}

// `corner` is where the chain stands after this call.
pub fn entry(line_number: Int, line: [u8], step: Step, corner: Point?, settings: Settings) -> Text {
  details = match step {
    :ran(leg) => run_as(leg, settings)
      + findings(leg, settings)
      + off_bearing_lines(leg)
      + [corner_line(leg, corner)]
    :unreadable(why) => ["unreadable: {why.reason}"]
    :no_corner => ["not looked up: there's no previous corner to measure from"]
  }

  call = replace_control_chars(line.utf8_lossy().trim().replace("\t", " "))
  "\nLine {line_number}: {call}\n  {details.join("\n  ")}\n"
}

pub fn declination_that_fits(advice: Advice) -> Text {
  seconds = advice.declination() else return "\nDeclination that fits: unknown\n"
  side = if seconds < 0 { "W" } else { "E" }
  lines = advice.turns.size.with_noun("line", "lines")
  "\nDeclination that fits: {angle_text(seconds.abs())} {side} ({lines})\n"
}

pub fn closing(call_count: Int, unresolved_lines: [Int]) -> Text {
  claim result.ends_with(", none unresolved\n") == unresolved_lines.is_empty()
  claim every line_number in unresolved_lines { result.contains("line {line_number}") }

  calls = call_count.with_noun("call", "calls")
  if unresolved_lines.is_empty() { return "\n{calls}, none unresolved\n" }
  lines = unresolved_lines.map(line_number => "line {line_number}").join(", ")
  "\n{calls}, {unresolved_lines.size} unresolved: {lines}\n"
}

fn run_as(leg: Leg, settings: Settings) -> List<Text> {
  if settings.declination is none { [] } else { ["run as: {bearing_text(leg.course.bearing)}"] }
}

fn findings(leg: Leg, settings: Settings) -> List<Text> {
  claim result.size >= 1
  claim result[0].starts_with("accepted") == (leg.finding is :accepted(_))
  claim result[0].starts_with("ambiguous") == (leg.finding is :ambiguous(_))

  checked = if settings.bearing_tolerance is none { "distance" } else { "distance and bearing" }
  match leg.finding {
    :accepted(chosen) => ["accepted: {measured(chosen, leg)}"]
    :ambiguous(rivals) => {
      var lines: List<Text> = ["ambiguous: {rivals.size} candidates agree with the {checked}"]
      for rival in rivals { lines.push("  {measured(rival, leg)}") }
      lines
    }
    :no_match(some(nearest)) => [
      "no match: no candidate agrees with the {checked}",
      "  nearest: {measured(nearest, leg)}",
    ]
    :no_match(none) => ["no match: no monument nearby fits the phrase"]
    :unknown_id(id) => ["no match: the catalog has no monument {replace_control_chars(id)}"]
    :unanswered(trouble) => ["not looked up: {trouble.reason}"]
    :unmarked => ["the call names no monument"]
  }
}

fn off_bearing_lines(leg: Leg) -> List<Text> {
  leg.off_bearing.map(each => "  off the bearing: {measured(each, leg)}")
}

fn corner_line(leg: Leg, corner: Point?) -> Text {
  claim if corner is not none and leg.finding is not :accepted(_) {
    result.ends_with("(computed from the call)")
  }

  at = corner else return "corner: none, since the course runs off the grid"
  source = if leg.finding is :accepted(_) { "" } else { " (computed from the call)" }
  "corner: {coordinates(at)}{source}"
}

fn measured(candidate: Candidate, leg: Leg) -> Text {
  misfit = leg.course.misfit(leg.from, candidate.monument.at)
  basis = if candidate.score is some(score) { "score {score}" } else { "by id" }
  "{name(candidate.monument)}, {basis}, misfit {misfit_text(misfit)}"
}

fn name(monument: Monument) -> Text {
  replace_control_chars("{monument.id} ({monument.description})")
}

fn coordinates(at: Point) -> Text {
  "E {in_hundredths(to_feet(at.east))} N {in_hundredths(to_feet(at.north))}"
}

fn misfit_text(misfit: Misfit) -> Text {
  feet = in_hundredths(misfit.feet)
  length = "{sign(feet.units)}{feet.abs()} ft"
  seconds = misfit.seconds() else return "{length}, with no bearing"
  "{length} and {sign(seconds)}{angle_text(seconds.abs())}"
}

fn bearing_text(bearing: Bearing) -> Text {
  shown = bearing.rounded()
  meridian = if shown.meridian is :north { "N" } else { "S" }
  side = if shown.side is :east { "E" } else { "W" }
  "{meridian} {angle_text(shown.angle / second)} {side}"
}

type Feet = Decimal(2)

fn in_hundredths(feet: F64) -> Feet { Feet.units(rounded(feet * 100.0)) }

fn angle_text(seconds: Int) -> Text {
  minutes = seconds / 60
  "{minutes / 60}°{(minutes % 60).zero_pad(2)}'{(seconds % 60).zero_pad(2)}\""
}

fn sign(number: Int) -> Str {
  if number < 0 { "-" } else { "+" }
}
