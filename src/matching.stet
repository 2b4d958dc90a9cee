// Decides which of the library's candidates a call means. The library's scores have no say here.
import ./grid { Point }
import ./lengths { Length }

pub data Monument { id: Text, description: Text, at: Point }

// How well a monument's description fits a phrase, in percent.
pub type Score = Int where 1 <= it <= 100
pub data Candidate { monument: Monument, score: Score }

// The points that are `distance` from `corner`, give or take `tolerance`.
pub data Ring { corner: Point, distance: Length, tolerance: Length }

pub type Verdict = accepted(Candidate) | ambiguous(List<Candidate>) | no_match

// Whether |d - distance| <= tolerance, where d is the straight line from the corner to the point.
// It's stated in squares, since d is seldom a whole number.
pub spec fn is_within_tolerance(ring: Ring, point: Point) -> Bool {
  east = point.east - ring.corner.east
  north = point.north - ring.corner.north
  shortest = ring.distance - ring.tolerance
  longest = ring.distance + ring.tolerance
  (shortest <= 0 or shortest * shortest <= east * east + north * north)
    and east * east + north * north <= longest * longest
}

fn Ring.has(self, point: Point) -> Bool {
  claim result == is_within_tolerance(self, point)

  squared = square(point.east - @corner.east) + square(point.north - @corner.north)
  square(max(@distance - @tolerance, 0)) <= squared <= square(@distance + @tolerance)
}

fn square(n: Int) -> i128 { i128(n) * n }

pub fn choose(candidates: [Candidate], ring: Ring) -> Verdict {
  spec agreeing_count = candidates.count(each => is_within_tolerance(ring, each.monument.at))
  claim (result is :no_match) == (agreeing_count == 0)
  claim (result is :accepted(_)) == (agreeing_count == 1)
  claim if result is :accepted(chosen) {
    candidates.has(chosen) and is_within_tolerance(ring, chosen.monument.at)
  }

  claim if result is :ambiguous(rivals) {
    rivals == candidates.filter(each => is_within_tolerance(ring, each.monument.at))
  }

  // No score or order of the list gets a monument picked over another that fits as well.
  claim if result is :accepted(chosen) {
    every other in candidates {
      other == chosen or not is_within_tolerance(ring, other.monument.at)
    }
  }

  // A monument that's accepted is never out of the call's reach, in any direction.
  claim if result is :accepted(chosen) {
    spec reach = ring.distance + ring.tolerance
    -reach <= chosen.monument.at.east - ring.corner.east <= reach
      and -reach <= chosen.monument.at.north - ring.corner.north <= reach
  }

  agreeing = candidates.filter(each => ring.has(each.monument.at))
  match agreeing {
    [] => :no_match
    [only] => :accepted(only)
    else => :ambiguous(agreeing)
  }
}
