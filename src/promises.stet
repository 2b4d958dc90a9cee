// The terms of main's claims about the report. None of this runs.
part of main

import ./calls { read_call }
import ./fairness { is_fair, takes_in }
import ./matching { Ring }
import ./traverse { Step }

// What's reported of a phrase is fair to one whole answer from the catalog, which was asked about
// that phrase as far out as a monument could agree.
spec fn is_fairly_judged(line: [u8], step: Step, tolerance: Length) -> Bool {
  if step is :ran(leg) and read_call(line) returns call and call.target is :phrase(phrase) {
    ring = Ring { corner: leg.from, distance: call.course.distance, tolerance }
    leg.finding is :unanswered(_)
      or any Lookup.search(_, asked, near, radius) returned found {
        asked == phrase and takes_in(near, radius, ring) and is_fair(leg.finding, found, ring)
      }
  } else {
    true
  }
}

// Any line is a call unless it's blank or a comment.
spec fn is_call(line: [u8]) -> Bool {
  line.find_where(byte => not byte.is_space()) is some(at) and line[at] != '#'
}

// This line was the last to be followed, and the entry for what became of it was written.
spec fn is_reported(line: [u8]) -> Bool {
  (last Chain.follow(_, followed, _) returned step and followed == line)
    and (last report.entry(_, shown, told, _) returned text and shown == line and told == step)
    and is_written_last(text)
}

spec fn is_written_last(text: Str) -> Bool { last write(written) returned _ and written == text }

// Of the entries so far, these lines are just the ones that weren't resolved.
spec fn lists(unresolved_lines: [Int]) -> Bool {
  every report.entry(number, _, step, _) returned _ {
    unresolved_lines.has(number) != step.is_resolved()
  }
}
