# Monument Catalog Lookup

Follows a deed's calls from a known corner, and works out which monument in the county catalog each
one means. A C library (county/) proposes candidates for a phrase such as "the old stone pile". One
is accepted only if it's the only one whose distance from the previous corner agrees with the call,
or with `--bearing-tolerance`, the only one whose distance and bearing both do.

    stet release -o out/monuments    # needs a C compiler; ship the whole of out/
    out/monuments --catalog testdata/county.csv --from M-101 --tolerance "2 links" testdata/deed.txt

Here is part of [that report](testdata/report.txt). A misfit is positive if the monument is farther
than the call says, or clockwise of its bearing.

    Line 2: thence north 45 degrees east 20 chains to the old stone pile
      accepted: M-102 (pile of stones), score 100, misfit +0.38 ft and +0°00'55"
      corner: E 5933.90 N 5933.40

    Line 4: thence due south 12 chains 50 links to an iron pipe
      ambiguous: 2 candidates agree with the distance
        M-106 (iron pipe), score 100, misfit -0.50 ft and -0°01'15"
        M-107 (iron pipe in concrete), score 80, misfit +0.48 ft and -2°29'33"
      corner: E 6505.10 N 4778.10 (computed from the call)

    5 calls, 2 unresolved: line 4, line 5

- **The deed** is a file or standard input, with one call on each line: a bearing, a distance in
  figures, and then "to" and the monument. `S 12°30'15" W 1,320.5 feet`, `N. 45 E. 12 1/2 rods` and
  `due east 3 chains and 20 links` are all read, but a fraction of 1 or more, such as `201/2`, is
  refused. Blank lines and those that start with # are skipped.
- **A second call on a line,** as in "to a post; then east 9 chains to a stone", makes it unreadable.
  It's known by "thence", or by a bearing, a distance and a "to" that a call could have. One in any
  other form, such as "then northeast nine chains to a stone", is taken for a remark on the post. It
  gets no entry, and the run can exit with 0.
- **The closing call,** such as "to the point of beginning, containing 40 acres, more or less", runs
  to the known corner. It has to agree like any other call.
- **The catalog** is a UTF-8 CSV file with the header `id,easting,northing,description`, in feet on a
  plane grid, with one monument on each line.
- **A monument's name** ends at a comma, at a word such as "near" or "whence", or where a distance
  begins, in the deed and the catalog alike. So "a stone 20 links west of a white oak" is a stone,
  and the oak is only its witness. A distance or a size that comes first, as in "a 2 foot iron pipe"
  or "a 2 in. iron pipe", ends nothing.
- **Sizes** only count in the score. A 24" oak fits a 26" oak, and a 1/2 inch pipe fits an iron pipe
  but no 1/2 inch rebar. A name that's only a size, such as "a 4x4", fits by that size.
- **A size may be typed** as a word processor leaves it. In a phrase or a description, a fraction
  such as ⅝, or one with the slash U+2044, is read as its figures. The dashes U+2010 to U+2014 are
  "-", × is "x", and “ right after figures is an inch mark. "4-by-4" and "4-x-4" are "4 by 4" and
  "4 x 4", and feet and then inches, as in "2 ft. 6 in.", are one size. A call's own bearing and
  distance take none of those but ¼, ½ and ¾.
- **A witness can still be taken for the corner** if the name hasn't ended before it. A distance
  keeps it out only by coming first, in figures, with a foot mark or a unit that a call may use. A
  period, a colon or a dash ends no name, so "a stake. An oak stands 20 links north" can accept the
  oak. So can "a stake just west of an oak", "a stake 15± feet west of an oak" or "between two oaks".
  To keep the oak out, put a comma after "stake".
- **A fraction after a size** begins a distance if it's in chains, rods or links, so "a 4x4 1/2 chain
  west of an oak" is no oak. In feet or inches it stays in the size, as in "a 2 x 4 1/2 foot stone".
  So "a 4x4 1/2 foot west of an oak" can accept the oak.
- **Vague words.** "Old", "found", "set" and "marked" are ignored, and "a point in the road" fits no
  monument. Others can still make a match: "an iron pipe recovered" can accept an "iron pin
  recovered", and "a corner" a "stone wall corner".
- **`--from`** is a monument's id, or else coordinates such as `5000,5000`.
- **The exit code** is 0 if every call was resolved, 1 if some weren't, 2 for a wrong option or a
  file that can't be used, 3 if the report couldn't be written, and 101 if the library crashed as it
  first loaded the catalog.

The library runs in a sandboxed process. If it crashes, the catalog is reloaded and the call is asked
again. Standard error shows the crash, and the report goes on. A lookup has no time limit, so a
library that hangs stops the run until someone kills its process.

## Saying which monument a call ends on
If you know from the field which of two pipes is the corner, or that a stump is now a post, end the
call's line with a note of the monument's id.

    Line 4: thence due south 12 chains 50 links to an iron pipe [use M-106]
      accepted: M-106 (iron pipe), by id, misfit -0.50 ft and -0°01'15"
      corner: E 6505.40 N 4778.60

    Line 5: thence west 1,435 feet to a chestnut stump [use M-108]
      accepted: M-108 (cedar post), by id, misfit -0.60 ft and -0°01'26"
      corner: E 5071.00 N 4778.00

- **The note** is `[use`, in capitals or not, a space or a tab, the id as the catalog spells it, and
  `]`. A period, a comma or a semicolon may follow. Any call may have one, and the rest of the line
  is read as usual.
- **A mistyped note,** such as `[use: B]` or `[ use B]`, makes the line unreadable, as does one in
  any other place. It's known by `[`, any spaces or tabs, and `use` with no letter next. So `[sic]`
  and `[used as a gate]` are part of the phrase, and **`[useB]` and `(use B)` aren't noticed:** the
  phrase is looked up, and another monument can be accepted.
- **The phrase isn't looked up,** so the note's monument is the only candidate.
- **It still has to agree with the call,** in distance, and with `--bearing-tolerance` in bearing.
  If it doesn't, the entry says "no match" and shows its misfit. That call is unresolved and ends at
  its computed corner, as does one whose id the catalog lacks.

## Bearings and the declination
An old compass's north isn't the grid's, and deeds seldom say by how much. So run once with a wide
bearing tolerance, and read the advice just before the closing count.

    out/monuments --catalog testdata/county.csv --from M-101 --tolerance "2 links" \
      --bearing-tolerance "5 degrees" testdata/deed.txt

    Declination that fits: 0°00'55" E (2 lines)

Then run again with that declination, and a narrow bearing tolerance.

    out/monuments --catalog testdata/county.csv --from M-101 --tolerance "2 links" \
      --bearing-tolerance "30 minutes" --declination "0°00'55\" E" testdata/deed.txt

    Line 4: thence due south 12 chains 50 links to an iron pipe
      run as: S 0°00'55" W
      accepted: M-106 (iron pipe), score 100, misfit -0.50 ft and -0°02'10"
        off the bearing: M-107 (iron pipe in concrete), score 80, misfit +0.48 ft and -2°30'28"
      corner: E 6505.40 N 4778.60

- **Both options** take an angle from 0 to 90 degrees, and either can be used alone. It's written as
  in a bearing, but every part needs its unit and the degrees may be left out: `1°30'`,
  `2 1/2 degrees` or `30 minutes`.
- **`--declination`** also needs E, W, east or west. East turns every call's bearing clockwise, and
  west the other way. Corners, misfits and the nearest candidate all go by the turned bearing.
- **`--bearing-tolerance`** is how large a candidate's bearing misfit may be, to the nearest second.
  One that's within `--tolerance` of the call's computed end also agrees in bearing, as does one that
  has no bearing. Those that agree in distance alone are listed as "off the bearing".
- **The declination that fits** comes with either option, and changes no verdict. It's the median
  turn from a bearing as written to its accepted monument, so it replaces a declination that you
  gave, and isn't added to it. Only calls of 100 feet or more count, and none that starts at a
  computed corner. In the first run a computed corner drifts, and the monuments after it may all be
  missed, so the advice can rest on few lines.

## What's proved
These rules hold whatever the C library answers.

- **The tolerance.** A monument is accepted only if the position that the library gives for it is at
  the call's distance from the previous corner, give or take the tolerance. No bearing or note
  excuses that.
- **Rivals.** When a phrase is looked up, the library is asked for candidates on every bearing, as
  far out as one could agree. If the lookup succeeds, one is accepted exactly when it alone agrees,
  and the call is ambiguous exactly when several do.
- **Bearings.** With `--bearing-tolerance`, a candidate has to agree in both distance and bearing.
  Each one that agrees in distance is accepted, or kept as a rival or as off the bearing.
- **Notes.** A call with `[`, any spaces or tabs, and `use` with no letter next is refused or read as
  having a note, and no other call has one. A call with a note never ends on any monument but the one
  that the library gives for its id. If the id is looked up and that succeeds, the call is accepted
  exactly when there's such a monument and it agrees. That it has the right id is checked on every
  lookup.
- **The declination.** A call is run and judged at its written distance, on its written bearing
  turned by exactly the declination. The declination that fits is the median of the turns that count,
  or the more westerly of the middle two.
- **Distances and angles.** Each well-formed number in a call's bearing and distance counts once, at
  its value and in the unit written after it. So does each in a tolerance or the declination. A chain
  is 66 feet, 4 rods or 100 links, and each part of a distance converts to within a millionth of a
  foot. An angle is from 0 to 90 degrees.
- **The first corner** is the monument that the library gives for the id in `--from`. Only if it
  gives none is `--from` read as coordinates.
- **The chain of corners.** A call that can be read starts at the previous corner, if there is one,
  even when its lookup fails. It ends at the accepted monument, or else at its computed end.
- **The report.** Each line that isn't blank or a comment has its entry written before the next is
  read. A call is resolved exactly when its monument is accepted, or it's run and names none. The
  closing line counts every entry, and lists each one that's unresolved and no other.
- **The exit code.** A run on a deed exits with 0 only if it reached the end with every call
  resolved, and with 1 only if it reached the end with some unresolved.

The rules rely on these steps, which are only tested:

- **Finding the candidates.** That the library returns just the monuments that fit a phrase, and
  finds every id that it has. A rival that it leaves out is never seen, so another monument can be
  accepted. Also that a lookup succeeds when nothing is wrong, and that a crash doesn't end the run.
- **Reading bearings, distances and options.** Splitting the text into numbers and words, and what
  each unit and compass word means. Which numbers are well formed, and that any other, such as
  `201/2` or `20,5`, gets its call or option refused. That a good call isn't refused, that an option's
  angle needs its units, and reading the coordinates in `--from`.
- **Reading what a call runs to.** Whether it names a monument, names none or runs to the beginning,
  and that the beginning is the known corner. Which characters are spaces or letters, whether a note
  is well formed, and where its id starts and ends. That no call is lost at a line break or in
  another's phrase.
- **The trigonometry.** A call's computed end, the misfits, and so whether a bearing is within its
  tolerance. Which calls count toward the declination that fits, and their turns.
- **Printing.** The report's words and figures, including its corners, line numbers and lists of
  candidates.

It's also only tested that a declination gives the same results as a deed turned by hand, and that
notes change nothing for a deed that has none.

## What's only tested, or checked at run time
- **The C library** is compared with a model of the word rules on generated phrases and catalogs, for
  its candidates, scores and order, and with a plain table for its ids. Apart from the model, it's
  tested that a size or a word such as "found" neither makes a candidate nor hides one, that a mere
  point fits nothing, that case and plurals hide none, and that each spelling of a size scores as the
  plain one. All that runs under ASan and UBSan, as do damaged phrases and catalogs. The glue in
  src/catalog.c is tested with no sanitizer. The ranges of the library's coordinates and scores are
  checked on every call.
- **Witnesses and acreage.** That nothing after a name and a distance makes a candidate is tested
  with every unit word that a call may use and each foot mark, and on generated texts. So is that
  nothing after a name and "whence" does. That the acreage changes nothing is tested on generated
  closing calls.
- **Reading and running a call.** Generated calls, in each kind of figures and with varied
  punctuation, are read back exactly, and are refused as a second call on a line. A course's end is
  compared with a series in whole numbers.
- **Crashes.** The library's process is killed between calls, and up to three times in the middle of
  one search. It's also killed with the catalog's file missing, malformed or changed, and the first
  two are then put right. That a reloaded catalog is the same one is checked on every lookup, by a
  checksum.
- **A deed of 900 calls** among half a million monuments is compared with a plain model, for each
  verdict, misfit and corner. So are the two runs that find and use its declination, with the advice
  and the candidates that are off the bearing, and two with a note on most calls. The program takes
  a few seconds on each.

The scripts in test/ need Python 3, and a C compiler that has both sanitizers.
