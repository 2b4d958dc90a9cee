// Follows a deed's calls from corner to corner.
import ./bearings { Angle, Bearing, Declination }
import ./calls { read_call }
import ./catalog { Candidate, Monument }
import ./fairness { is_fair, is_fair_to_note, is_run_as_written, takes_in, zone_of }
import ./grid { Course, Point }
import ./lengths { Length }
import ./lookup { Trouble }
import ./matching { Finding, Zone, is_within_tolerance, judge }
import ./unreadable { Unreadable }

// What the surveyor chose for the whole deed.
pub data Settings {
  tolerance: Length,
  bearing_tolerance: Angle? = none,
  declination: Declination? = none,
}

pub data Leg {
  from: Point,
  written: Bearing,
  course: Course,  // As it was run, after any declination.
  finding: Finding,
  off_bearing: List<Candidate>,  // These agree in distance alone.
}

// What became of one call.
pub type Step = ran(Leg) | unreadable(Unreadable) | no_corner

pub fn Step.is_resolved(self) -> Bool {
  self is :ran(Leg { finding: :accepted(_) | :unmarked, .. })
}

// `corner` is where the next call starts. It's none once a call's end can't be placed.
pub type Chain { beginning: Monument, settings: Settings, pub readonly corner: Point? }

pub fn Chain.new(take beginning: Monument, settings: Settings) -> Chain {
  claim result.corner == old beginning.at and result.settings == settings

  Chain { corner: beginning.at, beginning, settings }
}

// `search` gives the candidates for a phrase that are within a radius of a point, and `find`
// gives the monument that has an id.
pub fn Chain.follow(
  edit self,
  line: [u8],
  search: fn(Str, Point, Size) -> List<Candidate> fails Trouble,
  find: fn(Str) -> Monument? fails Trouble,
) -> Step {
  claim @settings == old @settings and @beginning == old @beginning

  // Whatever the library does, a call that can be read is run from the corner, if there is one.
  claim (result is :unreadable(_)) == (read_call(line) fails)
  claim if result is :no_corner { old @corner is none }
  claim if result is :ran(leg) {
    is_run_as_written(leg.course, read_call(line).course, @settings)
      and leg.written == read_call(line).course.bearing
  }

  // Each call starts where the last one ended. It ends on a monument only if that's within the
  // tolerance, and otherwise where its own bearing and distance lead.
  claim if result is :ran(leg) {
    old @corner == leg.from
      and if leg.finding is :accepted(chosen) {
        is_within_tolerance(zone_of(leg, @settings), chosen.monument.at)
          and @corner == chosen.monument.at
      } else {
        @corner == leg.course.end(leg.from)
      }
  } else {
    @corner is none
  }

  // A call counts as resolved only if it was read and run, and either ends on the monument that it
  // names or names none.
  claim result.is_resolved()
    == (result is :ran(leg)
      and (leg.finding is :accepted(_) or read_call(line).target is :unmarked))

  // Only a call that names no monument goes unjudged. The beginning is its call's one candidate.
  // Any other phrase is asked about as it was read, as far out as a monument could agree, and the
  // finding is fair to all that come back. With a note, the one candidate is the id's monument.
  claim ask.calls.size + ask_id.calls.size <= 1
  claim if result is :ran(leg) {
    spec zone = zone_of(leg, @settings)
    match read_call(line).target {
      :unmarked => leg.finding is :unmarked
      :beginning => is_fair(
        leg.finding,
        leg.off_bearing,
        [Candidate { monument: @beginning, score: 100 }],
        zone,
      )
      :noted(_) if leg.finding is :unanswered(_) => ask_id failed _
      :noted(id) => any ask_id(_, asked) returned found {
        asked == id and is_fair_to_note(leg.finding, leg.off_bearing, id, found, zone)
      }
      :phrase(_) if leg.finding is :unanswered(_) => ask failed _
      :phrase(phrase) => any ask(_, asked, near, radius) returned found {
        asked == phrase
          and takes_in(near, radius, zone)
          and is_fair(leg.finding, leg.off_bearing, found, zone)
      }
    }
  }

  call = read_call(line) catch why {
    @corner = none
    return :unreadable(why)
  }

  from = @corner else return :no_corner
  course = as_run(call.course, @settings)
  Settings { tolerance, bearing_tolerance, .. } = @settings
  zone = Zone { corner: from, course, tolerance, bearing_tolerance }
  (finding, off_bearing) = match call.target {
    :unmarked => (Finding.unmarked, List<Candidate>())
    // "The beginning" can only mean the known corner, so that fits it in full.
    :beginning => judge([Candidate { monument: @beginning, score: 100 }], zone)
    :phrase(phrase) => {
      // The search is around the corner, and not the course's end, so that it misses no rival on
      // another bearing. It reaches past the tolerance, so that a near miss can be shown.
      radius = 2 * (course.distance + tolerance)
      judge(ask(search, phrase, from, radius), zone) catch why { (:unanswered(why), []) }
    }
    :noted(id) => judge_noted(id, ask_id(find, id), zone) catch why { (:unanswered(why), []) }
  }

  @corner = if finding is :accepted(chosen) { chosen.monument.at } else { course.end(from) }
  :ran(Leg { from, written: call.course.bearing, course, finding, off_bearing })
}

fn as_run(written: Course, settings: Settings) -> Course {
  claim is_run_as_written(result, written, settings)

  declination = settings.declination else return written
  Course { ..written, bearing: written.bearing.turned(declination) }
}

// These two are here because a claim can name a function's calls, but not a closure's.
fn ask(
  search: fn(Str, Point, Size) -> List<Candidate> fails Trouble,
  phrase: Str,
  near: Point,
  radius: Size,
) -> List<Candidate> {
  search(phrase, near, radius)
}

fn ask_id(find: fn(Str) -> Monument? fails Trouble, id: Str) -> Monument? { find(id) }

// A note says which monument is meant, but that one has to agree with the call like any other.
fn judge_noted(id: Str, found: Monument?, zone: Zone) -> (Finding, List<Candidate>) {
  claim is_fair_to_note(result.0, result.1, id, found, zone)

  monument = found else return (:unknown_id(id), [])
  judge([Candidate { monument, score: none }], zone)
}
