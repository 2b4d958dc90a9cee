// These tests run the real main and the real library on a simulated machine. They're about the
// command as a whole, and those in deeds/ are about each kind of call.
import server/scenarios { CommandResult, run_command, start_command }
import ./deeds/lots { run_on_lot }

pub const deed: [u8] = embed "../testdata/deed.txt"
const expected_report: [u8] = embed "../testdata/report.txt"
pub const options = "--catalog testdata/county.csv --from M-101 --tolerance 2links"

// The library reads the real catalogs in testdata/, so here they only have to exist. So does
// lot.csv, for the tests in deeds/.
pub fn with_tool(scene: fn()) {
  scenarios.run(
    main,
    autostart: false,
    files: [
      ("deed", deed.utf8_lossy()),
      ("lot.csv", ""),
      ("testdata/county.csv", ""),
      ("testdata/refused/cells.csv", ""),
    ],
    scene,
  )
}

// The mill lot's report as far as line 4 of its deed, which two iron pipes fit.
pub fn report_before_pipes() -> Text { expected_report.cut_bytes("Line 4: ").0.utf8_lossy() }

// This is worked out apart from report.closing, which it checks.
pub fn closing_line(call_count: Int, unresolved: [Int]) -> Text {
  calls = if call_count == 1 { "1 call" } else { "{call_count} calls" }
  if unresolved.is_empty() { return "{calls}, none unresolved\n" }
  "{calls}, {unresolved.size} unresolved: {unresolved.map(line => "line {line}").join(", ")}\n"
}

test "a deed is retraced from a file or from standard input" with scenarios {
  with_tool(() => {
    expected = CommandResult { exit_code: 1, stdout: expected_report.utf8_lossy() }
    expect run_command("{options} deed") == expected
    expect run_command(options, input: deed.utf8_lossy().replace("\n", "\r\n")) == expected
  })
}

test "a deed that's all resolved exits with 0, and may start from coordinates" with scenarios {
  with_tool(() => {
    result = run_command("{options} --from 5071,4712", input: "north 1 chain to a post")
    expect result == CommandResult {
      stdout: """
        Beginning at 5071,4712 (the known corner)
          corner: E 5071.00 N 4712.00

        Line 1: north 1 chain to a post
          accepted: M-108 (cedar post), score 67, misfit +0.00 ft and +0°00'00"
          corner: E 5071.00 N 4778.00

        1 call, none unresolved

        """,
    }
  })
}

test "a deed may have comments and blank lines, and close on the coordinates that it began at"
    with scenarios {
  monuments = "A,1000,1000,granite bound\nB,1000,2000.5,cedar post"
  lines = [
    "# The north lot",
    "",
    "thence north 40 perches to a cedar post",
    "  # The way back",
    "thence south 660 feet to the place of beginning",
  ]
  stdout = """
    Beginning at 1000,1340 (the known corner)
      corner: E 1000.00 N 1340.00

    Line 3: thence north 40 perches to a cedar post
      accepted: B (cedar post), score 100, misfit +0.50 ft and +0°00'00"
      corner: E 1000.00 N 2000.50

    Line 5: thence south 660 feet to the place of beginning
      accepted: 1000,1340 (the known corner), score 100, misfit +0.50 ft and +0°00'00"
      corner: E 1000.00 N 1340.00

    2 calls, none unresolved

    """
  expect run_on_lot(monuments, "--from 1000,1340 --tolerance 1.5ft", "{lines.join("\r\n")}\r\n")
    == CommandResult { stdout }
}

test "a tighter tolerance turns a match into a near miss" with scenarios {
  with_tool(() => {
    result = run_command("{options} --tolerance 0.38ft deed")
    expect result.stdout.contains("""
        no match: no candidate agrees with the distance
          nearest: M-102 (pile of stones), score 100, misfit +0.38 ft and +0°00'55"
        corner: E 5933.38 N 5933.38 (computed from the call)
      """)
  })
}

test "an unreadable call and those after it are all reported" with scenarios {
  with_tool(() => {
    result = run_command(options, input: "N 91 E 20 ch to a pile\n\nN 45 E 20 ch to a pile\n")
    expect result.exit_code == 1 and result.stdout.ends_with("""
      Line 1: N 91 E 20 ch to a pile
        unreadable: the angle has to be from 0 to 90 degrees, with minutes and seconds under 60

      Line 3: N 45 E 20 ch to a pile
        not looked up: there's no previous corner to measure from

      2 calls, 2 unresolved: line 1, line 3

      """)
  })
}

// Each line starts and ends at M-101, unless it loses the corner.
table Line   | words: Str                      | entry: Str                     | is_resolved: Bool {
  blank      | " \t"                           | ""                             | true
  comment    | "  # north 1 rod [use "         | ""                             | true
  unmarked   | "north 0 feet"                  | "the call names no monument"   | true
  accepted   | "north 0 feet to an iron pin"   | "accepted: M-101"              | true
  closing    | "north 0 feet to the beginning" | "accepted: M-101"              | true
  noted      | "north 0 feet [use M-101]"      | "accepted: M-101"              | true
  lacking    | "north 0 feet [use 5000,5000]"  | "no match: the catalog has no" | false
  too_far    | "north 0 feet [use M-108]"      | "no match: no candidate"       | false
  bare_note  | "[use M-101]"                   | "unreadable: "                 | false
  unmatched  | "north 0 feet to a chestnut"    | "no match: "                   | false
  unreadable | "north 0 cubits"                | "unreadable: "                 | false
}

type Lines = List<Line> where it.size <= 12

test "every call has its entry, and the closing line and exit code agree with them" (
  lines: Lines,
  has_mark: Bool,
  is_last_line_ended: Bool,
) with scenarios {
  var entries = List<Text>(), unresolved = List<Int>(), has_corner = true
  for index, line in lines {
    if line is :blank | :comment { continue }
    is_unreadable = line is :unreadable | :bare_note
    if is_unreadable { has_corner = false }
    entry = if has_corner or is_unreadable { line.entry } else { "not looked up: " }
    entries.push("Line {index + 1}: {line.words}\n  {entry}")
    if not (has_corner and line.is_resolved) { unresolved.push(index + 1) }
  }

  closing = closing_line(entries.size, unresolved)
  mark = if has_mark { "\u{feff}" } else { "" }
  ending = if is_last_line_ended { "\n" } else { "" }
  input = "{mark}{lines.map(line => line.words).join("\n")}{ending}"
  with_tool(() => {
    result = run_command(options, input)
    paragraphs = result.stdout.split_text("\n\n").list()
    expect paragraphs.size == entries.size + 2 and paragraphs[entries.size + 1] == closing
    for index, entry in entries { expect paragraphs[index + 1].starts_with(entry) }
    expect result.exit_code == if unresolved.is_empty() { 0 } else { 1 }
  })
}

test "a run that can't start says why, and exits with 2" with scenarios {
  (arguments, message) = each(
    ("--tolerance 2", "--tolerance has to be a length with its unit, such as \"2 links\""),
    (
      `--declination "2°15'"`,
      "--declination has to be 0 to 90 degrees, with its units and E or W, such as \"2°15' W\"",
    ),
    (
      "--bearing-tolerance 30",
      "--bearing-tolerance has to be 0 to 90 degrees, with its units, such as \"30 minutes\"",
    ),
    ("--from M-1", "--from M-1 isn't an id in the catalog, or EASTING,NORTHING"),
    (
      "--catalog testdata/refused/cells.csv",
      "testdata/refused/cells.csv: line 2: expected four cells",
    ),
    ("missing", "\"missing\": no such file or folder"),
  )
  with_tool(() => {
    expect run_command("{options} {arguments}")
      == CommandResult { exit_code: 2, stderr: "monuments: {message}\n" }
  })
}

test "a catalog with a repeated id is refused before any call is read" with scenarios {
  monuments = "A,1000,1000,granite bound\nB,1000,1660,cedar post\nA,1330,1660,white oak"
  expect run_on_lot(
    monuments,
    "--from A --tolerance 2links",
    "thence north 10 chains to a cedar post\n",
  )
    == CommandResult {
      exit_code: 2,
      stderr: "monuments: lot.csv: line 4: an earlier line has the same id\n",
    }
}

test "a report that nobody can read exits with 3" with scenarios {
  with_tool(() => {
    process = start_command("{options} deed")
    process.close_output()
    expect process.wait_for_exit(1m) == 3
  })
}

test "a deed whose lines end in CR alone isn't passed off as resolved" with scenarios {
  with_tool(() => {
    result = run_command(options, input: deed.utf8_lossy().replace("\n", "\r"))
    expect result == CommandResult {
      exit_code: 2,
      stdout: "Beginning at M-101 (iron pin at the fork of Mill Road)\n  corner: E 5000.00 N 5000.00\n",
      stderr: "monuments: line 1 of the deed has a line break that isn't LF or CR LF\n",
    }
  })
}

test "no call is lost, whatever breaks its line from a comment or another call" with scenarios {
  first = each(Line.all.filter(line => line is not :blank))
  line_break =
    each("\n", "\r\n", "\r\r\n", "\r", "\u{b}", "\u{c}", "\u{85}", "\u{2028}", "\u{2029}")
  with_tool(() => {
    result = run_command(options, input: "{first.words}{line_break}north 0 feet to a chestnut\n")
    if line_break.ends_with("\n") {
      expect result.exit_code == 1 and result.stdout.ends_with("line 2\n")
    } else {
      expect result.exit_code == 2 and not result.stdout.contains("unresolved")
    }
  })
}

test "an id that looks like coordinates is still its monument" with scenarios {
  monuments = "N,1000,1000,monument no. 12\n\"1,024\",5000,5000,iron pin"
  expect run_on_lot(monuments, "--from 1,024 --tolerance 2links").stdout
    .starts_with("Beginning at 1,024 (iron pin)\n  corner: E 5000.00 N 5000.00")
}
