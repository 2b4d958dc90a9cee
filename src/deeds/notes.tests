// A note, such as [use M-108], says which monument a call ends on.
import server/scenarios { CommandResult, run_command }
import ../main { deed, options, report_before_pipes, with_tool }
import ./lots { expect_report }

test "notes settle the mill lot's two pipes and its chestnut stump" with scenarios {
  calls = deed.replace("pipe\n", "pipe [use M-106]\n").replace("stump\n", "stump [use M-108]\n")
  stdout = report_before_pipes() + """
    Line 4: thence due south 12 chains 50 links to an iron pipe [use M-106]
      accepted: M-106 (iron pipe), by id, misfit -0.50 ft and -0°01'15"
      corner: E 6505.40 N 4778.60

    Line 5: thence west 1,435 feet to a chestnut stump [use M-108]
      accepted: M-108 (cedar post), by id, misfit -0.60 ft and -0°01'26"
      corner: E 5071.00 N 4778.00

    Line 6: thence N 17° 35' W 3.53 chains to the place of beginning
      accepted: M-101 (iron pin at the fork of Mill Road), score 100, misfit +0.10 ft and -0°09'07"
      corner: E 5000.00 N 5000.00

    5 calls, none unresolved

    """
  with_tool(() => {
    expect run_command(options, calls) == CommandResult { stdout }
  })
}

test "the next call starts from the surveyor's monument" with scenarios {
  monuments = """
    B,1000,1660.5,iron pipe
    C,1006,1659.7,iron pipe in concrete
    D,1336,1659.7,cedar post
    """
  entries = """
    thence north 10 chains to an iron pipe [use C];
      accepted: C (iron pipe in concrete), by id, misfit -0.27 ft and +0°31'16"
      corner: E 1006.00 N 1659.70

    thence east 5 chains to a post
      accepted: D (cedar post), score 67, misfit +0.00 ft and +0°00'00"
      corner: E 1336.00 N 1659.70
    """
  expect_report(monuments, entries)
}

test "an id that the catalog lacks leaves its call unresolved, and case counts" with scenarios {
  monuments = """
    B,1000,1660.5,iron pipe
    C,1330,1660,cedar post
    D,1330,1000.4,iron pin
    """
  entries = """
    thence north 10 chains to an iron pipe [use M-999]
      no match: the catalog has no monument M-999
      corner: E 1000.00 N 1660.00 (computed from the call)

    thence east 5 chains to a post [use c]
      no match: the catalog has no monument c
      corner: E 1330.00 N 1660.00 (computed from the call)

    thence south 10 chains to a stake [use D]
      accepted: D (iron pin), by id, misfit -0.40 ft and +0°00'00"
      corner: E 1330.00 N 1000.40
    """
  expect_report(monuments, entries, unresolved: [1, 2])
}

test "a noted monument that doesn't agree is shown with its misfit, and isn't accepted"
    with scenarios {
  monuments = """
    B,1000,1660.5,iron pipe
    C,1330,1660,cedar post
    D,1330,1000.4,iron pin
    """
  entries = """
    thence north 10 chains to an iron pipe [use C]
      no match: no candidate agrees with the distance and bearing
        nearest: C (cedar post), by id, misfit +77.90 ft and +26°33'54"
      corner: E 1000.00 N 1660.00 (computed from the call)

    thence east 10 chains to a post [use A]
      no match: no candidate agrees with the distance and bearing
        nearest: A (granite bound), by id, misfit +0.00 ft and +90°00'00"
        off the bearing: A (granite bound), by id, misfit +0.00 ft and +90°00'00"
      corner: E 1660.00 N 1660.00 (computed from the call)

    thence south 1 chain to a post [use D] by the road
      unreadable: a note has to be written as [use ID], at the end of the line
    """
  expect_report(
    monuments,
    entries,
    unresolved: [1, 2, 3],
    more_options: "--bearing-tolerance 1°",
    advice: "unknown",
  )
}

test "any call may have a note, and an id may have a space or a comma" with scenarios {
  monuments = """
    T4 R2,1000,1660.5,brass cap
    "17,2",1330,1660,railroad spike
    D,1330,1000.4,iron pin
    """
  entries = """
    thence north 10 chains [USE  T4 R2 ]
      accepted: T4 R2 (brass cap), by id, misfit +0.50 ft and +0°00'00"
      corner: E 1000.00 N 1660.50

    thence east 20 rods to a point [use 17,2],
      accepted: 17,2 (railroad spike), by id, misfit +0.00 ft and +0°05'13"
      corner: E 1330.00 N 1660.00

    thence south 660 feet to a stake, 20 links west of an oak; [Use D]
      accepted: D (iron pin), by id, misfit -0.40 ft and +0°00'00"
      corner: E 1330.00 N 1000.40

    thence west 5 chains to the point of beginning, containing 5 acres [use A].
      accepted: A (granite bound), by id, misfit +0.00 ft and -0°04'10"
      corner: E 1000.00 N 1000.00
    """
  expect_report(monuments, entries)
}

test "a call with a note is turned, and counts toward the declination that fits" with scenarios {
  monuments = """
    B,976.9,1659.9,iron pin
    E,1000,340,stone pile
    F,977.5,1659.5,stone pile
    C,1306.7,1671.7,cedar post
    """
  entries = """
    thence north 10 chains to the old stone pile [use B]
      run as: N 2°00'00" W
      accepted: B (iron pin), by id, misfit +0.30 ft and -0°00'17"
      corner: E 976.90 N 1659.90

    thence east 5 chains to a post
      run as: N 88°00'00" E
      accepted: C (cedar post), score 67, misfit +0.01 ft and -0°02'57"
      corner: E 1306.70 N 1671.70
    """
  expect_report(
    monuments,
    entries,
    more_options: `--bearing-tolerance "30 minutes" --declination "2° W"`,
    advice: `2°02'57" W (2 lines)`,
  )
}

test "other words in brackets are no note, and a note mends no unreadable call" with scenarios {
  monuments = """
    B,1000,1660.5,iron pipe
    C,1330,1660,cedar post
    D,1330,1000.4,iron pin
    """
  entries = """
    thence north 10 chains to an iron pipe [sic]
      accepted: B (iron pipe), score 80, misfit +0.50 ft and +0°00'00"
      corner: E 1000.00 N 1660.50

    thence east 5 chains to a cedar post [used as a gate]
      accepted: C (cedar post), score 58, misfit +0.00 ft and +0°05'13"
      corner: E 1330.00 N 1660.00

    thence S 95° E 10 chains to an iron pin [use D]
      unreadable: the angle has to be from 0 to 90 degrees, with minutes and seconds under 60
    """
  expect_report(monuments, entries, unresolved: [3])
}

test "a tab may follow \"[use\", and a colon makes the line unreadable" with scenarios {
  monuments = """
    B,1000,1660,pipe
    C,1000,1660.5,cedar post
    D,1330,1660.5,stone
    E,1330.5,1660.5,iron pin
    """
  entries = """
    thence north 10 chains to a pipe [use\tC]
      accepted: C (cedar post), by id, misfit +0.50 ft and +0°00'00"
      corner: E 1000.00 N 1660.50

    thence east 5 chains to a stone [use: E]
      unreadable: a note has to be written as [use ID], at the end of the line

    thence south 10 chains to a post
      not looked up: there's no previous corner to measure from
    """
  expect_report(monuments, entries, unresolved: [2, 3])
}

test "a space before \"use\" makes the line unreadable, and \"[used\" is no note" with scenarios {
  monuments = """
    B,1000,1660,cedar post
    C,1330,1660,stone
    D,1330.5,1660,iron pin
    """
  entries = """
    thence north 10 chains to a cedar post [used as a gate]
      accepted: B (cedar post), score 58, misfit +0.00 ft and +0°00'00"
      corner: E 1000.00 N 1660.00

    thence east 5 chains to a stone [ USE D]
      unreadable: a note has to be written as [use ID], at the end of the line
    """
  expect_report(monuments, entries, unresolved: [2])
}

test "a note excuses neither a distance nor a bearing, but the phrase needn't fit" with scenarios {
  monuments = """
    B,1000,1663,iron pipe
    C,1000,1660.4,iron pipe
    D,1000,1990,cedar post
    E,1330,1000,stake
    """
  entries = """
    thence north 10 chains to an iron pipe [use B]
      no match: no candidate agrees with the distance and bearing
        nearest: B (iron pipe), by id, misfit +3.00 ft and +0°00'00"
      corner: E 1000.00 N 1660.00 (computed from the call)

    thence east 5 chains to a post [use D]
      no match: no candidate agrees with the distance and bearing
        nearest: D (cedar post), by id, misfit +0.00 ft and -90°00'00"
        off the bearing: D (cedar post), by id, misfit +0.00 ft and -90°00'00"
      corner: E 1330.00 N 1660.00 (computed from the call)

    thence south 10 chains to a stone [use E]
      accepted: E (stake), by id, misfit +0.00 ft and +0°00'00"
      corner: E 1330.00 N 1000.00
    """
  expect_report(
    monuments,
    entries,
    unresolved: [1, 2],
    more_options: `--bearing-tolerance "1 degree"`,
    advice: "unknown",
  )
}
