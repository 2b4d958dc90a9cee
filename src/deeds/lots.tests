// The tests in this folder retrace whole deeds, with the real main and the real library. Most have
// a small lot of their own, and this runs those.
import grants
import server/scenarios { CommandResult, run_command }
import ../catalog { Catalog, Catalogs }
import ../main { closing_line, with_tool }

// The real library, with a catalog that's loaded from this text in place of a file.
type Lot { csv: Text }

Lot is Catalogs {
  forward of_csv, checksum, find, search

  fn open(self, _file: grants.Readable) -> Catalog { Catalog.of_csv(@csv) }
}

// `monuments` is the catalog's rows.
pub fn run_on_lot(monuments: Str, arguments: Str, calls: Str = "") -> CommandResult {
  var result = CommandResult {}
  with Catalogs = Lot { csv: "id,easting,northing,description\n{monuments}\n" } {
    with_tool(() => {
      result = run_command("--catalog lot.csv {arguments}", input: calls)
    })
  }

  result
}

// Retraces calls among these monuments, from a granite bound A at 1000,1000 and with a tolerance of
// 2 links. Each entry is a call and then the lines that the report has for it. The whole report has
// to be as expected, and so does the exit code.
pub fn expect_report(
  monuments: Str,
  entries: Str,
  unresolved: [Int] = [],
  more_options: Str = "",
  advice: Str? = none,
) {
  var calls = "", stdout = "Beginning at A (granite bound)\n  corner: E 1000.00 N 1000.00\n\n"
  listed = entries.split_text("\n\n").list()
  for index, entry in listed {
    calls.add("{entry.cut('\n').0}\n")
    stdout.add("Line {index + 1}: {entry.replace("\t", " ")}\n\n")
  }

  if advice is some(text) { stdout.add("Declination that fits: {text}\n\n") }
  stdout.add(closing_line(listed.size, unresolved))
  arguments = "--from A --tolerance 2links {more_options}"
  expect run_on_lot("A,1000,1000,granite bound\n{monuments}", arguments, calls)
    == CommandResult { exit_code: if unresolved.is_empty() { 0 } else { 1 }, stdout }
}
