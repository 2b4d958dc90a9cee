// The terms in which claims say that a call is judged fairly. None of this runs.
import ./bearings { is_turned }
import ./catalog { Candidate, Monument }
import ./grid { Course, Point }
import ./matching { Finding, Zone, agrees, agrees_in_distance_alone, is_within_tolerance }
import ./traverse { Leg, Settings }

// Nothing comes between the course that's written and the one that's run but the declination.
pub spec fn is_run_as_written(run: Course, written: Course, settings: Settings) -> Bool {
  declination = settings.declination else return run == written
  run.distance == written.distance and is_turned(run.bearing, written.bearing, declination)
}

pub spec fn zone_of(leg: Leg, settings: Settings) -> Zone {
  Zone {
    corner: leg.from,
    course: leg.course,
    tolerance: settings.tolerance,
    bearing_tolerance: settings.bearing_tolerance,
  }
}

// A candidate is accepted if it alone agrees, and all that agree are listed if there are several.
// Whatever the finding, so are all that agree in distance alone.
pub spec fn is_fair(
  finding: Finding,
  off_bearing: [Candidate],
  candidates: [Candidate],
  zone: Zone,
) -> Bool {
  off_bearing == astray(candidates, zone) and match finding {
    :accepted(chosen) => agreeing(candidates, zone) == [chosen]
    :ambiguous(rivals) => agreeing(candidates, zone) == rivals and rivals.size >= 2
    :no_match(_) => agreeing(candidates, zone).is_empty()
    :unknown_id(_) | :unanswered(_) | :unmarked => false
  }
}

// The monument that a note names is accepted exactly when the catalog has it and it agrees.
pub spec fn is_fair_to_note(
  finding: Finding,
  off_bearing: [Candidate],
  id: Str,
  found: Monument?,
  zone: Zone,
) -> Bool {
  monument = found else return finding == :unknown_id(id) and off_bearing.is_empty()
  is_fair(finding, off_bearing, [Candidate { monument, score: none }], zone)
}

// So a surveyor is told of every candidate at the call's distance, on whatever bearing.
pub proof fn none_at_the_distance_is_dropped(
  finding: Finding,
  off_bearing: [Candidate],
  candidates: [Candidate],
  zone: Zone,
) {
  require is_fair(finding, off_bearing, candidates, zone)

  claim every each in candidates {
    if is_within_tolerance(zone, each.monument.at) {
      finding == :accepted(each)
        or (finding is :ambiguous(rivals) and rivals.has(each))
        or off_bearing.has(each)
    }
  }
}

// Whether a search around `near` reaches every point at the call's distance, on any bearing.
pub spec fn takes_in(near: Point, radius: Int, zone: Zone) -> Bool {
  every point: Point {
    if is_within_tolerance(zone, point) { is_within_radius(near, radius, point) }
  }
}

// Such a search hides no rival. `fitting` stands for all the monuments in a catalog that fit a
// phrase, however far away.
pub proof fn no_rival_is_hidden(fitting: [Candidate], near: Point, radius: Size, zone: Zone) {
  require takes_in(near, radius, zone)

  claim every finding: Finding, off_bearing: List<Candidate> {
    is_fair(finding, off_bearing, found_among(fitting, near, radius), zone)
      == is_fair(finding, off_bearing, fitting, zone)
  }

  same_ones_agree(fitting, near, radius, zone)
}

proof fn same_ones_agree(fitting: [Candidate], near: Point, radius: Size, zone: Zone) {
  require takes_in(near, radius, zone)

  claim agreeing(found_among(fitting, near, radius), zone) == agreeing(fitting, zone)
  claim astray(found_among(fitting, near, radius), zone) == astray(fitting, zone)

  if fitting.last() is some(last) {
    same_ones_agree(fitting[..fitting.size - 1], near, radius, zone)
  }
}

spec fn agreeing(candidates: [Candidate], zone: Zone) -> [Candidate] {
  candidates.filter(each => agrees(zone, each.monument.at))
}

spec fn astray(candidates: [Candidate], zone: Zone) -> [Candidate] {
  candidates.filter(each => agrees_in_distance_alone(zone, each.monument.at))
}

// What the library is meant to return, which is only tested.
spec fn found_among(fitting: [Candidate], near: Point, radius: Int) -> [Candidate] {
  fitting.filter(each => is_within_radius(near, radius, each.monument.at))
}

spec fn is_within_radius(near: Point, radius: Int, point: Point) -> Bool {
  east = point.east - near.east
  north = point.north - near.north
  east * east + north * north <= radius * radius
}
