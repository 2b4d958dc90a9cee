// Follows a deed's calls from corner to corner.
import ./bearings { Declination }
import ./calls { Unreadable, read_call }
import ./fairness { is_fair, is_run_as_written, takes_in }
import ./grid { Course, Point }
import ./lengths { Length }
import ./lookup { Trouble }
import ./matching { Candidate, Monument, Ring, choose, is_within_tolerance }

// What the surveyor chose for the whole deed.
pub data Settings { tolerance: Length, declination: Declination? = none }

// What was found at the end of a course.
pub type Finding =
  | accepted(Candidate)
  | ambiguous(List<Candidate>)
  | no_match(nearest: Candidate?)
  | unanswered(Trouble)
  | unmarked  // The call names no monument.

// `course` is the one that was run, after any declination.
pub data Leg { from: Point, course: Course, finding: Finding }

// What became of one call.
pub type Step = ran(Leg) | unreadable(Unreadable) | no_corner

pub fn Step.is_resolved(self) -> Bool {
  self is :ran(Leg { finding: :accepted(_) | :unmarked, .. })
}

// `corner` is where the next call starts. It's none once a call's end can't be placed.
pub type Chain { beginning: Monument, settings: Settings, pub readonly corner: Point? }

pub fn Chain.new(take beginning: Monument, settings: Settings) -> Chain {
  claim result.corner == old beginning.at and result.settings == settings

  Chain { corner: beginning.at, beginning, settings }
}

// `search` gives the candidates for a phrase that are within a radius of a point.
pub fn Chain.follow(
  edit self,
  line: [u8],
  search: fn(Str, Point, Size) -> List<Candidate> fails Trouble,
) -> Step {
  claim @settings == old @settings and @beginning == old @beginning

  // Whatever the library does, a call that can be read is run from the corner, if there is one.
  claim (result is :unreadable(_)) == (read_call(line) fails)
  claim if result is :no_corner { old @corner is none }
  claim if result is :ran(leg) {
    is_run_as_written(leg.course, read_call(line).course, @settings)
  }

  // Each call starts where the last one ended. It ends on a monument only if that's within the
  // tolerance, and otherwise where its own bearing and distance lead.
  claim if result is :ran(leg) {
    old @corner == leg.from
      and if leg.finding is :accepted(chosen) {
        spec ring = Ring {
          corner: leg.from,
          distance: leg.course.distance,
          tolerance: @settings.tolerance,
        }

        is_within_tolerance(ring, chosen.monument.at) and @corner == chosen.monument.at
      } else {
        @corner == leg.course.end(leg.from)
      }
  } else {
    @corner is none
  }

  // A call counts as resolved only if it was read and run, and either ends on the monument that it
  // names or names none.
  claim result.is_resolved()
    == (result is :ran(leg)
      and (leg.finding is :accepted(_) or read_call(line).target is :unmarked))

  // Only a call that names no monument goes unjudged. The beginning is its call's one candidate.
  // Any other phrase is asked about as it was read, as far out as a monument could agree, and the
  // finding is fair to all that come back.
  claim ask.calls.size <= 1
  claim if result is :ran(leg) {
    spec ring = Ring {
      corner: leg.from,
      distance: leg.course.distance,
      tolerance: @settings.tolerance,
    }

    match read_call(line).target {
      :unmarked => leg.finding is :unmarked
      :beginning => is_fair(leg.finding, [Candidate { monument: @beginning, score: 100 }], ring)
      :phrase(_) if leg.finding is :unanswered(_) => ask failed _
      :phrase(phrase) => any ask(_, asked, near, radius) returned found {
        asked == phrase and takes_in(near, radius, ring) and is_fair(leg.finding, found, ring)
      }
    }
  }

  call = read_call(line) catch why {
    @corner = none
    return :unreadable(why)
  }

  from = @corner else return :no_corner
  var course = call.course
  if @settings.declination is some(declination) {
    course.bearing = course.bearing.turned(declination)
  }

  finding = match call.target {
    :unmarked => Finding.unmarked
    :beginning => @judge([Candidate { monument: @beginning, score: 100 }], from, course)
    :phrase(phrase) => {
      // The search is around the corner, and not the course's end, so that it misses no rival on
      // another bearing. It reaches past the tolerance, so that a near miss can be shown.
      radius = 2 * (course.distance + @settings.tolerance)
      @judge(ask(search, phrase, from, radius), from, course) catch why { :unanswered(why) }
    }
  }

  @corner = if finding is :accepted(chosen) { chosen.monument.at } else { course.end(from) }
  :ran(Leg { from, course, finding })
}

// This is here because a claim can name a function's calls, but not a closure's.
fn ask(
  search: fn(Str, Point, Size) -> List<Candidate> fails Trouble,
  phrase: Str,
  near: Point,
  radius: Size,
) -> List<Candidate> {
  search(phrase, near, radius)
}

fn Chain.judge(self, candidates: [Candidate], from: Point, course: Course) -> Finding {
  spec allowed = Ring { corner: from, distance: course.distance, tolerance: @settings.tolerance }
  spec agreeing_count = candidates.count(each => is_within_tolerance(allowed, each.monument.at))
  claim (result is :accepted(_)) == (agreeing_count == 1)
  claim (result is :ambiguous(_)) == (agreeing_count >= 2)
  claim is_fair(result, candidates, allowed)

  ring = Ring { corner: from, distance: course.distance, tolerance: @settings.tolerance }
  match choose(candidates, ring) {
    :accepted(chosen) => :accepted(chosen)
    :ambiguous(rivals) => :ambiguous(rivals)
    :no_match => :no_match(candidates.min_by(each => course.gap(from, each.monument.at)))
  }
}
