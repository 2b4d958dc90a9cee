// Decides which of the library's candidates a call means. The library's scores have no say here.
import ./bearings { Angle, second }
import ./catalog { Candidate }
import ./fairness { is_fair }
import ./grid { Course, Point }
import ./lengths { Length }
import ./lookup { Trouble }

// Where a call's monument may stand: at the course's distance from `corner`, give or take
// `tolerance`, and on its bearing too if there's a `bearing_tolerance`.
pub data Zone { corner: Point, course: Course, tolerance: Length, bearing_tolerance: Angle? }

// What was found at the end of a course.
pub type Finding =
  | accepted(Candidate)
  | ambiguous(List<Candidate>)
  | no_match(nearest: Candidate?)
  | unknown_id(Text)  // The catalog lacks the id in the call's note.
  | unanswered(Trouble)
  | unmarked  // The call names no monument.

// Whether |d - distance| <= tolerance, where d is the straight line from the corner to the point.
// It's stated in squares, since d is seldom a whole number.
pub spec fn is_within_tolerance(zone: Zone, point: Point) -> Bool {
  east = point.east - zone.corner.east
  north = point.north - zone.corner.north
  shortest = zone.course.distance - zone.tolerance
  longest = zone.course.distance + zone.tolerance
  (shortest <= 0 or shortest * shortest <= east * east + north * north)
    and east * east + north * north <= longest * longest
}

// Any bearing agrees if there's no bearing tolerance, and so does a point that has none.
pub spec fn is_on_bearing(zone: Zone, point: Point) -> Bool {
  allowed = zone.bearing_tolerance else return true
  seconds = zone.course.misfit(zone.corner, point).seconds() else return true
  -allowed <= seconds * second <= allowed or is_near_end(zone, point)
}

spec fn is_near_end(zone: Zone, point: Point) -> Bool {
  end = zone.course.end(zone.corner) else return false
  east = point.east - end.east
  north = point.north - end.north
  east * east + north * north <= zone.tolerance * zone.tolerance
}

pub spec fn agrees(zone: Zone, point: Point) -> Bool {
  is_within_tolerance(zone, point) and is_on_bearing(zone, point)
}

pub spec fn agrees_in_distance_alone(zone: Zone, point: Point) -> Bool {
  is_within_tolerance(zone, point) and not is_on_bearing(zone, point)
}

fn Zone.has(self, point: Point) -> Bool {
  claim result == agrees(self, point)

  @has_distance(point) and @has_bearing(point)
}

fn Zone.has_distance(self, point: Point) -> Bool {
  claim result == is_within_tolerance(self, point)

  squared = squared_distance(@corner, point)
  square(max(@course.distance - @tolerance, 0)) <= squared <= square(@course.distance + @tolerance)
}

fn Zone.has_bearing(self, point: Point) -> Bool {
  claim result == is_on_bearing(self, point)

  allowed = @bearing_tolerance else return true
  seconds = @course.misfit(@corner, point).seconds() else return true
  if seconds.abs() <= allowed / second { return true }

  // On a short call, a small step aside is a large angle.
  @course.end(@corner) is some(end) and squared_distance(end, point) <= square(@tolerance)
}

fn squared_distance(a: Point, b: Point) -> i128 {
  square(b.east - a.east) + square(b.north - a.north)
}

fn square(n: Int) -> i128 { i128(n) * n }

// Returns the finding, and the candidates that are off the bearing.
pub fn judge(candidates: [Candidate], zone: Zone) -> (Finding, List<Candidate>) {
  claim is_fair(result.0, result.1, candidates, zone)

  // No score or order of the list gets a monument picked over another that fits as well.
  claim if result.0 is :accepted(chosen) {
    every other in candidates { other == chosen or not agrees(zone, other.monument.at) }
  }

  agreeing = candidates.filter(each => zone.has(each.monument.at))
  finding: Finding = match agreeing {
    [] => :no_match(candidates.min_by(each => zone.course.gap(zone.corner, each.monument.at)))
    [only] => :accepted(only)
    else => :ambiguous(agreeing)
  }

  (finding, off_bearing_among(candidates, zone))
}

// The candidates that agree in distance alone.
fn off_bearing_among(candidates: [Candidate], zone: Zone) -> List<Candidate> {
  claim result == candidates.filter(each => agrees_in_distance_alone(zone, each.monument.at))

  candidates.filter(
    each => zone.has_distance(each.monument.at) and not zone.has_bearing(each.monument.at)
  )
}
