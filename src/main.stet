// monuments --catalog FILE --from CORNER --tolerance LENGTH
//           [--bearing-tolerance ANGLE] [--declination ANGLE] [DEED]
//
// Each call's entry is written as soon as it's known, so the report holds the chain so far however
// the run ends.
part promises

import cli
import grants
import io
import system
import ./advice { Advice }
import ./catalog { Monument }
import ./grid { Point }
import ./lengths { Length }
import ./lookup { Lookup }
import ./option_values { read_angle, read_declination, read_length }
import ./report
import ./traverse { Chain, Settings }

// Resolves the monuments in a deed's calls against a county catalog.
data Options {
  deed: cli.File?,           // the calls, one on each line (default: standard input)
  catalog: cli.File,         // a CSV file of id,easting,northing,description, in feet
  from: Text,                // the known corner: a monument's id, or EASTING,NORTHING in feet
  tolerance: Text,           // how far a distance may be off, such as "2 links" or 1.5ft
  bearing_tolerance: Text?,  // how far a bearing may be off, such as "30 minutes"
  declination: Text?,        // turn every bearing by this much, such as "2°15' W"
}

Options is cli.Cli {
  deed as "DEED",
  catalog as "--catalog FILE",
  from as "--from CORNER",
  tolerance as "--tolerance LENGTH",
  bearing_tolerance as "--bearing-tolerance ANGLE",
  declination as "--declination ANGLE"
}

type Failure = bad_input(Text) | output_lost(Text)

// Returns whether every call was resolved.
fn run(options: Options) -> Bool {
  claim before retrace(_, _, _, used) { is_as_given(used, options) }
  claim before retrace(_, _, start, _) {
    any known_corner(_, named) returned found { named == options.from and found == start }
  }

  settings = read_settings(options)
  check_catalog_file(options.catalog)
  catalog = Lookup.open(grants.readable(options.catalog.path())) catch e {
    fail Failure.bad_input("{options.catalog}: {e}")
  }

  beginning = known_corner(catalog, options.from)
  {
    deed = io.reader_or_stdin(options.deed?.path())
    retrace(deed, catalog, beginning, settings)
  } catch io.Error(e) {
    fail Failure.bad_input("{e}")
  }
}

fn read_settings(options: Options) -> Settings {
  claim if succeeds { is_as_given(result, options) }

  tolerance = read_length(options.tolerance)
    else fail Failure.bad_input("--tolerance has to be a length with its unit, such as \"2 links\"")
  bearing_tolerance = options.bearing_tolerance.map(
    text => read_angle(text) else fail Failure.bad_input(
      "--bearing-tolerance has to be 0 to 90 degrees, with its units, such as \"30 minutes\""
    )
  )
  declination = options.declination.map(
    text => read_declination(text) else fail Failure.bad_input(
      "--declination has to be 0 to 90 degrees, with its units and E or W, such as \"2°15' W\""
    )
  )
  Settings { tolerance, bearing_tolerance, declination }
}

// A pipe couldn't be read again after a crash of the library.
fn check_catalog_file(file: cli.File) {
  found = io.stat(file.path()) catch e { fail Failure.bad_input("{e}") }
  stat = found else fail Failure.bad_input("{file}: no such file")
  if stat.kind != :file {
    fail Failure.bad_input("{file}: the catalog has to be a regular file")
  }
}

fn known_corner(catalog: Lookup, corner: Str) -> Monument {
  // Whatever an id looks like, the deed begins at its monument. Only other text is coordinates.
  claim if succeeds {
    any Lookup.find(_, id) returned found {
      id == corner
        and if found is some(known) { result == known } else { Point.read(id) == result.at }
    }
  }

  found = catalog.find(corner) catch trouble { fail Failure.bad_input(trouble.reason) }
  if found is some(monument) { return monument }

  at = Point.read(corner)
    else fail Failure.bad_input("--from {corner} isn't an id in the catalog, or EASTING,NORTHING")
  Monument { id: corner, description: "the known corner", at }
}

fn retrace(take deed: io.Reader, catalog: Lookup, beginning: Monument, settings: Settings) -> Bool {
  claim before report.entry(_, line, step, _, _) { is_own_course(line, step, settings) }
  claim before report.entry(_, line, step, _, _) { is_fairly_judged(line, step, settings) }
  claim before report.entry(_, line, step, _, _) { is_true_to_note(line, step, settings) }
  claim before report.entry(_, _, step, corner, _) { is_linked(step, corner, beginning, settings) }

  // The deed is read to its end, and each call's entry is written before the next line is read.
  claim if succeeds { last io.Reader.read_line returned none }
  claim before io.Reader.read_line(_) {
    if last io.Reader.read_line returned some(line) and is_call(line) { is_reported(line) }
  }

  // The closing line counts every entry, and lists just those that weren't resolved.
  claim before report.closing(count, listed) { count == report.entry.calls.size and lists(listed) }
  claim if succeeds {
    last report.closing(_, _) returned text and is_written_last(text)
  }

  // The result is true exactly when every call was resolved.
  claim if succeeds {
    result == every Chain.follow(_, _, _, _) returned step { step.is_resolved() }
  }

  write(report.opening(beginning))
  var chain = Chain.new(beginning, settings), advice = Advice.new()
  is_advised = settings.bearing_tolerance is not none or settings.declination is not none
  var line_number = 0, call_count = 0, unresolved_lines = List<Int>()
  while deed.read_line() is some(line) {
    invariant stands_at(chain.corner, beginning)
    invariant lists(unresolved_lines) and every listed in unresolved_lines { listed <= line_number }
    invariant every report.entry(number, _, _, _, _) returned _ { number <= line_number }

    line_number += 1
    check_one_line(line, line_number)
    if line.trim() is [] | ['#', ..] { continue }
    step = chain.follow(
      line,
      (phrase, near, radius) => catalog.search(phrase, near, radius),
      id => catalog.find(id),
    )
    call_count += 1
    if is_advised { advice.observe(step) }
    if not step.is_resolved() { unresolved_lines.push(line_number) }
    prove is_fairly_judged(line, step, settings)
    prove is_linked(step, chain.corner, beginning, settings)
    write(report.entry(line_number, line, step, chain.corner, settings))
  }

  if is_advised { write(report.declination_that_fits(advice)) }
  write(report.closing(call_count, unresolved_lines))
  unresolved_lines.is_empty()
}

// An editor may start a new line at any of these, but the deed's reader doesn't.
const other_line_breaks: List<Text> = ["\r", "\u{b}", "\u{c}", "\u{85}", "\u{2028}", "\u{2029}"]

// A call after such a break would be lost in a comment or a phrase.
fn check_one_line(line: [u8], number: Int) {
  if other_line_breaks.any(line_break => line.trim().contains(line_break)) {
    fail Failure.bad_input("line {number} of the deed has a line break that isn't LF or CR LF")
  }
}

fn write(text: Str) {
  claim if succeeds { io.printed() == text }

  io.write_stdout(text) catch e { fail Failure.output_lost("the report is incomplete: {e}") }
}

fn main() -> u8 {
  // Once the options are read, only a deed that was retraced to its end gets 0 or 1.
  claim if run called {
    (result == 0) == (retrace returned true) and (result == 1) == (retrace returned false)
  }

  options = cli.read<Options>("monuments") catch e { return cli.report(e) }
  is_resolved = run(options) catch failure {
    return match failure {
      :bad_input(message) => io.report(2, "monuments: {system.unquoted_line(message)}")
      :output_lost(message) => io.report(3, "monuments: {system.unquoted_line(message)}")
    }
  }

  if is_resolved { 0 } else { 1 }
}
