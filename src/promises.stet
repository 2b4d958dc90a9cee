// The terms of main's claims about the report. None of this runs.
part of main

import ./calls { read_call }
import ./fairness { is_fair, is_fair_to_note, is_run_as_written, takes_in, zone_of }
import ./matching { is_within_tolerance }
import ./notes { read_note }
import ./traverse { Step }

// Each setting is what its option says, and is left out only if the option is.
spec fn is_as_given(settings: Settings, options: Options) -> Bool {
  read_length(options.tolerance) == settings.tolerance
    and (options.bearing_tolerance is none) == (settings.bearing_tolerance is none)
    and (options.declination is none) == (settings.declination is none)
    and (if options.bearing_tolerance is some(text) {
      read_angle(text) == settings.bearing_tolerance
    })
    and (if options.declination is some(text) { read_declination(text) == settings.declination })
}

// The course that's reported is the line's own, turned by any declination.
spec fn is_own_course(line: [u8], step: Step, settings: Settings) -> Bool {
  :ran(leg) = step else return true
  read_call(line) returns call and is_run_as_written(leg.course, call.course, settings)
}

// What's reported of a phrase is fair to one whole answer from the catalog, which was asked about
// that phrase as far out as a monument could agree.
spec fn is_fairly_judged(line: [u8], step: Step, settings: Settings) -> Bool {
  if step is :ran(leg) and read_call(line) returns call and call.target is :phrase(phrase) {
    zone = zone_of(leg, settings)
    leg.finding is :unanswered(_)
      or any Lookup.search(_, asked, near, radius) returned found {
        asked == phrase
          and takes_in(near, radius, zone)
          and is_fair(leg.finding, leg.off_bearing, found, zone)
      }
  } else {
    true
  }
}

// A call with a note is judged by what the catalog has under its id. It ends on no other monument,
// and is resolved in no other way.
spec fn is_true_to_note(line: [u8], step: Step, settings: Settings) -> Bool {
  if step is :ran(leg) and read_note(line) returns written and written is some(note) {
    leg.finding is :unanswered(_)
      or any Lookup.find(_, asked) returned found {
        asked == note.id
          and is_fair_to_note(leg.finding, leg.off_bearing, note.id, found, zone_of(leg, settings))
          and (if step.is_resolved() {
            leg.finding is :accepted(chosen) and chosen.monument.id == note.id
          })
      }
  } else {
    true
  }
}

// Whatever the library does, a call starts at the corner that was last reported. It ends on a
// monument that's within the tolerance, or else where its own course leads.
spec fn is_linked(step: Step, corner: Point?, beginning: Monument, settings: Settings) -> Bool {
  match step {
    :ran(leg) => {
      zone = zone_of(leg, settings)
      stands_at(leg.from, beginning)
        and if leg.finding is :accepted(chosen) {
          corner == chosen.monument.at and is_within_tolerance(zone, chosen.monument.at)
        } else {
          corner == leg.course.end(leg.from)
        }
    }
    :no_corner => stands_at(none, beginning) and corner is none
    :unreadable(_) => corner is none
  }
}

spec fn stands_at(corner: Point?, beginning: Monument) -> Bool {
  (report.entry never called and corner == beginning.at)
    or (last report.entry(_, _, _, reported, _) returned _ and corner == reported)
}

// Any line is a call unless it's blank or a comment.
spec fn is_call(line: [u8]) -> Bool {
  line.find_where(byte => not byte.is_space()) is some(at) and line[at] != '#'
}

// This line was the last to be followed, and the entry for what became of it was written.
spec fn is_reported(line: [u8]) -> Bool {
  (last Chain.follow(_, followed, _, _) returned step and followed == line)
    and (last report.entry(_, shown, told, _, _) returned text and shown == line and told == step)
    and is_written_last(text)
}

spec fn is_written_last(text: Str) -> Bool { last write(written) returned _ and written == text }

// Of the entries so far, these lines are just the ones that weren't resolved.
spec fn lists(unresolved_lines: [Int]) -> Bool {
  every report.entry(number, _, step, _, _) returned _ {
    unresolved_lines.has(number) != step.is_resolved()
  }
}
