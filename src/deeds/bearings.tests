// What --bearing-tolerance and --declination do, and the declination that fits.
import server/scenarios { CommandResult, run_command }
import ../main { options, report_before_pipes, with_tool }
import ./lots { expect_report }

test "a bearing tolerance settles an ambiguous call, and the rival is still shown" with scenarios {
  with_tool(() => {
    expect run_command("{options} --bearing-tolerance 30min deed").stdout.contains("""
        accepted: M-106 (iron pipe), score 100, misfit -0.50 ft and -0°01'15"
          off the bearing: M-107 (iron pipe in concrete), score 80, misfit +0.48 ft and -2°29'33"
        corner: E 6505.40 N 4778.60
      """)
  })
}

test "the mill lot's two pipes are told apart by their bearings" with scenarios {
  stdout = report_before_pipes() + """
    Line 4: thence due south 12 chains 50 links to an iron pipe
      accepted: M-106 (iron pipe), score 100, misfit -0.50 ft and -0°01'15"
        off the bearing: M-107 (iron pipe in concrete), score 80, misfit +0.48 ft and -2°29'33"
      corner: E 6505.40 N 4778.60

    Line 5: thence west 1,435 feet to a chestnut stump
      no match: no monument nearby fits the phrase
      corner: E 5070.40 N 4778.60 (computed from the call)

    Line 6: thence N 17° 35' W 3.53 chains to the place of beginning
      accepted: M-101 (iron pin at the fork of Mill Road), score 100, misfit -0.66 ft and -0°03'22"
      corner: E 5000.00 N 5000.00

    Declination that fits: 0°00'55" E (3 lines)

    5 calls, 1 unresolved: line 5

    """
  with_tool(() => {
    expect run_command("{options} --bearing-tolerance '30 minutes' deed")
      == CommandResult { exit_code: 1, stdout }
  })
}

test "a stone pile behind the surveyor is off the bearing" with scenarios {
  monuments = """
    B,1000,340,stone pile
    C,1330,1660,cedar post
    """
  entries = """
    thence north 10 chains to the old stone pile
      no match: no candidate agrees with the distance and bearing
        nearest: B (stone pile), score 100, misfit +0.00 ft and +180°00'00"
        off the bearing: B (stone pile), score 100, misfit +0.00 ft and +180°00'00"
      corner: E 1000.00 N 1660.00 (computed from the call)

    thence east 5 chains to a post
      accepted: C (cedar post), score 67, misfit +0.00 ft and +0°00'00"
      corner: E 1330.00 N 1660.00
    """
  expect_report(
    monuments,
    entries,
    unresolved: [1],
    more_options: `--bearing-tolerance "1 degree"`,
    advice: "unknown",
  )
}

test "a bearing agrees to the nearest second, or by being near the call's end" with scenarios {
  monuments = """
    B,1057.6047,7599.7486,stone
    X,942.3793,7599.7485,stone
    C,1067.6047,7600.9486,post
    Y,1067.6047,7598.3486,post
    D,1067.6047,6938.9486,iron pipe
    """
  entries = """
    thence north 100 chains to a stone
      accepted: B (stone), score 100, misfit +0.00 ft and +0°30'00"
        off the bearing: X (stone), score 100, misfit +0.00 ft and -0°30'01"
      corner: E 1057.60 N 7599.75

    thence east 10 feet to a post
      accepted: C (post), score 100, misfit +0.07 ft and -6°50'34"
        off the bearing: Y (post), score 100, misfit +0.10 ft and +7°58'11"
      corner: E 1067.60 N 7600.95

    thence south 10 chains to an iron pipe
      no match: no candidate agrees with the distance and bearing
        nearest: D (iron pipe), score 100, misfit +2.00 ft and +0°00'00"
      corner: E 1067.60 N 6940.95 (computed from the call)
    """
  expect_report(
    monuments,
    entries,
    unresolved: [3],
    more_options: `--bearing-tolerance "0°30'00\""`,
    advice: `0°30'00" E (1 line)`,
  )
}

test "each call that's run shows its turned bearing" with scenarios {
  monuments = """
    B,1659.6,976.97,iron pipe
    """
  entries = """
    thence N 89 E 10 chains to an iron pipe
      run as: S 88°00'00" E
      accepted: B (iron pipe), score 100, misfit +0.00 ft and -0°00'01"
      corner: E 1659.60 N 976.97

    thence S 3 E 100 feet to a point
      run as: S 0°00'00" E
      the call names no monument
      corner: E 1659.60 N 876.97 (computed from the call)

    thence S 87 W 100 feet
      run as: N 90°00'00" W
      the call names no monument
      corner: E 1559.60 N 876.97 (computed from the call)

    thence N 1°30' W 2 chains to a point
      run as: N 1°30'00" E
      the call names no monument
      corner: E 1563.06 N 1008.92 (computed from the call)

    thence N 91 W 1 chain to a post
      unreadable: the angle has to be from 0 to 90 degrees, with minutes and seconds under 60

    thence north 1 chain to a post
      not looked up: there's no previous corner to measure from
    """
  expect_report(
    monuments,
    entries,
    unresolved: [5, 6],
    more_options: `--declination "3 degrees east"`,
    advice: `2°59'59" E (1 line)`,
  )
}

test "rivals on the turned bearing come before those that are off it" with scenarios {
  monuments = """
    B,972.15,1659.91,iron pin
    C,976.98,1659.2,iron pin
    D,1000,1660,iron pin
    F,774.27,379.8,iron pin
    G,1304.03,1672.45,white oak
    """
  entries = """
    thence north 10 chains to an iron pin
      run as: N 2°15'00" W
      ambiguous: 2 candidates agree with the distance and bearing
        B (iron pin), score 100, misfit +0.50 ft and -0°10'00"
        C (iron pin), score 100, misfit -0.40 ft and +0°15'00"
        off the bearing: F (iron pin), score 100, misfit +0.00 ft and -157°45'01"
        off the bearing: D (iron pin), score 100, misfit +0.00 ft and +2°15'00"
      corner: E 974.09 N 1659.49 (computed from the call)

    thence east 5 chains to a white oak
      run as: N 87°45'00" E
      accepted: G (white oak), score 100, misfit +0.20 ft and +0°00'03"
      corner: E 1304.03 N 1672.45
    """
  expect_report(
    monuments,
    entries,
    unresolved: [1],
    more_options: `--declination "2°15' W" --bearing-tolerance "30'"`,
    advice: "unknown",
  )
}

type Degrees = Int where 0 <= it < 360
type Turn = Int where -90 <= it <= 90

// Writes a number of degrees clockwise from north as a quadrant bearing.
fn by_hand(azimuth: Int) -> Text {
  match azimuth.floor_mod(360) {
    degrees if degrees <= 90 => "N {degrees}°00'00\" E"
    degrees if degrees <= 180 => "S {180 - degrees}°00'00\" E"
    degrees if degrees < 270 => "S {degrees - 180}°00'00\" W"
    degrees => "N {360 - degrees}°00'00\" W"
  }
}

// The advice is measured from the bearings as written, so it's the one thing that turning changes.
fn without_advice(result: CommandResult) -> CommandResult {
  kept = result.stdout.split_text("\n\n").filter(each => not each.starts_with("Declination that"))
  CommandResult { ..result, stdout: kept.join("\n\n") }
}

type Azimuths = List<Degrees> where it.size <= 6

test "a declination does what turning the deed's bearings by hand does" (
  azimuths: Azimuths,
  turn: Turn,
) with scenarios {
  rests = ["20 ch to a stone pile", "40 rods to an oak", "5 ch", "1,400 ft to the beginning"]
  var written = "", turned = "", headings = List<(Text, Text)>()
  for index, azimuth in azimuths {
    rest = rests[index % rests.size]
    written.add("{by_hand(azimuth)} {rest}\n")
    turned.add("{by_hand(azimuth + turn)} {rest}\n")
    headings.push(
      (
        "Line {index + 1}: {by_hand(azimuth + turn)} {rest}\n",
        "Line {index + 1}: {by_hand(azimuth)} {rest}\n  run as: {by_hand(azimuth + turn)}\n",
      )
    )
  }

  declination = if turn < 0 { "{-turn}°W" } else { "{turn}°E" }
  shared_options =
    "{options} --tolerance {each("2links", "3chains")} {each("", "--bearing-tolerance 20°")}"
  with_tool(() => {
    var expected = without_advice(run_command(shared_options, turned))
    for (plain, shown) in headings { expected.stdout = expected.stdout.replace(plain, shown) }
    expect without_advice(run_command("{shared_options} --declination {declination}", written))
      == expected
  })
}

test "the advice is measured from the bearings as written, whatever the declination"
    with scenarios {
  (declination, unresolved) = each(
    ("", "1 unresolved: line 5"),
    ("--declination 0°E", "1 unresolved: line 5"),
    ("--declination '0.7 sec W'", "1 unresolved: line 5"),

    // This moves the stump's computed corner 8 feet, so that the closing call misses.
    ("--declination '20 min E'", "2 unresolved: line 5, line 6"),
  )
  with_tool(() => {
    expect run_command("{options} --bearing-tolerance 1° {declination} deed").stdout
      .ends_with("\n\nDeclination that fits: 0°00'55\" E (3 lines)\n\n5 calls, {unresolved}\n")
  })
}

test "the declination that fits is the more westerly of two middle turns" with scenarios {
  monuments = """
    B,964.31,1659.03,stone pile
    C,1623.46,1692.42,white oak
    D,1658,1033.32,iron pipe
    """
  entries = """
    thence north 10 chains to a stone pile
      run as: N 1°00'00" W
      accepted: B (stone pile), score 100, misfit +0.00 ft and -2°05'59"
      corner: E 964.31 N 1659.03

    thence east 10 chains to a white oak
      run as: N 89°00'00" E
      accepted: C (white oak), score 100, misfit +0.00 ft and -1°54'00"
      corner: E 1623.46 N 1692.42

    thence south 10 chains to an iron pipe
      run as: S 1°00'00" E
      accepted: D (iron pipe), score 100, misfit +0.00 ft and -1°59'59"
      corner: E 1658.00 N 1033.32

    thence west 10 chains to the point of beginning, containing 10 acres
      run as: S 89°00'00" W
      accepted: A (granite bound), score 100, misfit -1.16 ft and -1°53'56"
      corner: E 1000.00 N 1000.00
    """
  expect_report(
    monuments,
    entries,
    more_options: `--declination "1° w" --bearing-tolerance "2 1/2 degrees"`,
    advice: `2°59'59" W (4 lines)`,
  )
}
