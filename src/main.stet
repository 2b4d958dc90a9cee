// monuments --catalog FILE --from CORNER --tolerance LENGTH [DEED]
//
// Each call's entry is written as soon as it's known, so the report holds the chain so far however
// the run ends.
import cli
import grants
import io
import system
import ./calls { read_call, read_length }
import ./fairness { is_fair, takes_in }
import ./grid { Point }
import ./lengths { Length }
import ./lookup { Lookup }
import ./matching { Monument, Ring }
import ./report
import ./traverse { Chain }

// Resolves the monuments in a deed's calls against a county catalog.
data Options {
  deed: cli.File?,    // the calls, one on each line (default: standard input)
  catalog: cli.File,  // a CSV file of id,easting,northing,description, in feet
  from: Text,         // the known corner: a monument's id, or EASTING,NORTHING in feet
  tolerance: Text,    // how far a distance may be off, such as "2 links" or 1.5ft
}

Options is cli.Cli {
  deed as "DEED",
  catalog as "--catalog FILE",
  from as "--from CORNER",
  tolerance as "--tolerance LENGTH"
}

type Failure = bad_input(Text) | output_lost(Text)

// Returns whether every call was resolved.
fn run(options: Options) -> Bool {
  claim before retrace(_, _, _, used) { read_length(options.tolerance) == used }

  tolerance = read_length(options.tolerance)
    else fail Failure.bad_input("--tolerance has to be a length with its unit, such as \"2 links\"")
  check_catalog_file(options.catalog)
  catalog = Lookup.open(grants.readable(options.catalog.path())) catch e {
    fail Failure.bad_input("{options.catalog}: {e}")
  }

  beginning = known_corner(catalog, options.from)
  {
    deed = io.reader_or_stdin(options.deed?.path())
    retrace(deed, catalog, beginning, tolerance)
  } catch io.Error(e) {
    fail Failure.bad_input("{e}")
  }
}

// A pipe couldn't be read again after a crash of the library.
fn check_catalog_file(file: cli.File) {
  found = io.stat(file.path()) catch e { fail Failure.bad_input("{e}") }
  stat = found else fail Failure.bad_input("{file}: no such file")
  if stat.kind != :file {
    fail Failure.bad_input("{file}: the catalog has to be a regular file")
  }
}

fn known_corner(catalog: Lookup, corner: Str) -> Monument {
  if Point.read(corner) is some(at) {
    return Monument { id: corner, description: "the known corner", at }
  }

  found = catalog.find(corner) catch trouble { fail Failure.bad_input(trouble.reason) }
  found
    else fail Failure.bad_input("--from {corner} isn't an id in the catalog, or EASTING,NORTHING")
}

fn retrace(take deed: io.Reader, catalog: Lookup, beginning: Monument, tolerance: Length) -> Bool {
  // What's reported of a phrase is fair to one whole answer from the catalog, which was asked about
  // that phrase as far out as a monument could agree.
  claim before report.entry(_, line, step, _) {
    if step is :ran(leg) and read_call(line) returns call and call.target is :phrase(phrase) {
      spec ring = Ring { corner: leg.from, distance: call.course.distance, tolerance }
      leg.finding is :unanswered(_)
        or any Lookup.search(_, asked, near, radius) returned found {
          asked == phrase and takes_in(near, radius, ring) and is_fair(leg.finding, found, ring)
        }
    }
  }

  write(report.opening(beginning))
  var chain = Chain.new(beginning, tolerance)
  var line_number = 0, call_count = 0, unresolved_lines = List<Int>()
  deed.each_line(line => {
    line_number += 1
    if line.trim() is [] | ['#', ..] { return }
    step = chain.follow(line, (phrase, near, radius) => catalog.search(phrase, near, radius))
    call_count += 1
    if not step.is_resolved() { unresolved_lines.push(line_number) }
    write(report.entry(line_number, line, step, chain.corner))
  })

  write(report.closing(call_count, unresolved_lines))
  unresolved_lines.is_empty()
}

fn write(text: Str) {
  io.write_stdout(text) catch e { fail Failure.output_lost("the report is incomplete: {e}") }
}

fn main() -> u8 {
  options = cli.read<Options>("monuments") catch e { return cli.report(e) }
  is_resolved = run(options) catch failure {
    return match failure {
      :bad_input(message) => io.report(2, "monuments: {system.unquoted_line(message)}")
      :output_lost(message) => io.report(3, "monuments: {system.unquoted_line(message)}")
    }
  }

  if is_resolved { 0 } else { 1 }
}
