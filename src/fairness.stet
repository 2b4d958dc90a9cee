// The terms in which claims say that a call is judged fairly. None of this runs.
import ./bearings { is_turned }
import ./grid { Course, Point }
import ./matching { Candidate, Ring, is_within_tolerance }
import ./traverse { Finding, Settings }

// Nothing comes between the course that's written and the one that's run but the declination.
pub spec fn is_run_as_written(run: Course, written: Course, settings: Settings) -> Bool {
  declination = settings.declination else return run == written
  run.distance == written.distance and is_turned(run.bearing, written.bearing, declination)
}

// A candidate is accepted if it alone agrees, and all that agree are listed if there are several.
pub spec fn is_fair(finding: Finding, candidates: [Candidate], ring: Ring) -> Bool {
  match finding {
    :accepted(chosen) => agreeing(candidates, ring) == [chosen]
    :ambiguous(rivals) => agreeing(candidates, ring) == rivals and rivals.size >= 2
    :no_match(_) => agreeing(candidates, ring).is_empty()
    :unanswered(_) | :unmarked => false
  }
}

// Whether a search around `near` reaches every point that agrees with the call, on any bearing.
pub spec fn takes_in(near: Point, radius: Int, ring: Ring) -> Bool {
  every point: Point {
    if is_within_tolerance(ring, point) { is_within_radius(near, radius, point) }
  }
}

// Such a search hides no rival. `fitting` stands for all the monuments in a catalog that fit a
// phrase, however far away.
pub proof fn no_rival_is_hidden(fitting: [Candidate], near: Point, radius: Size, ring: Ring) {
  require takes_in(near, radius, ring)

  claim every finding: Finding {
    is_fair(finding, found_among(fitting, near, radius), ring) == is_fair(finding, fitting, ring)
  }

  same_ones_agree(fitting, near, radius, ring)
}

proof fn same_ones_agree(fitting: [Candidate], near: Point, radius: Size, ring: Ring) {
  require takes_in(near, radius, ring)

  claim agreeing(found_among(fitting, near, radius), ring) == agreeing(fitting, ring)

  if fitting.last() is some(last) {
    same_ones_agree(fitting[..fitting.size - 1], near, radius, ring)
  }
}

spec fn agreeing(candidates: [Candidate], ring: Ring) -> [Candidate] {
  candidates.filter(each => is_within_tolerance(ring, each.monument.at))
}

// What the library is meant to return, which is only tested.
spec fn found_among(fitting: [Candidate], near: Point, radius: Int) -> [Candidate] {
  fitting.filter(each => is_within_radius(near, radius, each.monument.at))
}

spec fn is_within_radius(near: Point, radius: Int, point: Point) -> Bool {
  east = point.east - near.east
  north = point.north - near.north
  east * east + north * north <= radius * radius
}
