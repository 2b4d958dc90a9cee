# Monument Catalog Lookup

Follows a deed's calls from a known corner, and works out which monument in the county catalog each
one means. A C library (county/) proposes candidates for a phrase such as "the old stone pile". One
is accepted only if it's the only one whose distance from the previous corner agrees with the call,
or with `--bearing-tolerance`, the only one whose distance and bearing both do.

    stet release -o out/monuments    # needs a C compiler; ship the whole of out/
    out/monuments --catalog testdata/county.csv --from M-101 --tolerance "2 links" testdata/deed.txt

Here is part of [that report](testdata/report.txt). A misfit is positive if the monument is farther
than the call says, or clockwise of its bearing.

    Line 2: thence north 45 degrees east 20 chains to the old stone pile
      accepted: M-102 (pile of stones), score 100, misfit +0.38 ft and +0°00'55"
      corner: E 5933.90 N 5933.40

    Line 4: thence due south 12 chains 50 links to an iron pipe
      ambiguous: 2 candidates agree with the distance
        M-106 (iron pipe), score 100, misfit -0.50 ft and -0°01'15"
        M-107 (iron pipe in concrete), score 80, misfit +0.48 ft and -2°29'33"
      corner: E 6505.10 N 4778.10 (computed from the call)

    5 calls, 2 unresolved: line 4, line 5

- **The deed** is a file or standard input, with one call on each line: a bearing, a distance in
  figures, and then "to" and the monument. `S 12°30'15" W 1,320.5 feet`, `N. 45 E. 12 1/2 rods` and
  `due east 3 chains and 20 links` are all read, but a fraction of 1 or more, such as `201/2`, is
  refused. Blank lines and those that start with # are skipped.
- **A second call on a line,** as in "to a post; then east 9 chains to a stone", makes it unreadable.
  It's known by "thence", or by a bearing, a distance and a "to" that a call could have. One in any
  other form, such as "then northeast nine chains to a stone", is taken for a remark on the post. It
  gets no entry, and the run can exit with 0.
- **The closing call,** such as "to the point of beginning, containing 40 acres, more or less", runs
  to the known corner. It has to agree like any other call.
- **The catalog** is a UTF-8 CSV file with the header `id,easting,northing,description`, in feet on a
  plane grid, with one monument on each line.
- **A monument's name** ends at a comma, at a word such as "near", or where a distance begins, in
  the deed and the catalog alike. So "a stone 20 links west of a white oak" is a stone, and the oak
  is only its witness. A distance or a size that comes first, as in "a 2 foot iron pipe" or "a 2 in.
  iron pipe", ends nothing.
- **Sizes** only count in the score. A 24" oak fits a 26" oak, and a 1/2 inch pipe fits an iron pipe
  but no 1/2 inch rebar. A name that's only a size, such as "a 4x4", fits by that size.
- **A witness can still be taken for the corner** unless its distance is in figures, with a foot
  mark or a unit that a call may use. "A stake just west of an oak" can accept the oak, and so can
  "a stake 15± feet west of an oak" or "between two oaks". To keep the oak out, put a comma after
  "stake".
- **Vague words.** "Old", "found", "set" and "marked" are ignored, and "a point in the road" fits no
  monument. Others can still make a match: "an iron pipe recovered" can accept an "iron pin
  recovered", and "a corner" a "stone wall corner".
- **`--from`** is a monument's id, or else coordinates such as `5000,5000`.
- **The exit code** is 0 if every call was resolved, 1 if some weren't, 2 for a wrong option or a
  file that can't be used, 3 if the report couldn't be written, and 101 if the library crashed as it
  first loaded the catalog.

The library runs in a sandboxed process. If it crashes, the catalog is reloaded and the call is asked
again. Standard error shows the crash, and the report goes on. A lookup has no time limit, so a
library that hangs stops the run until someone kills its process.

## Saying which monument a call ends on
If you know from the field which of two pipes is the corner, or that a stump is now a post, end the
call's line with a note of the monument's id.

    Line 4: thence due south 12 chains 50 links to an iron pipe [use M-106]
      accepted: M-106 (iron pipe), by id, misfit -0.50 ft and -0°01'15"
      corner: E 6505.40 N 4778.60

    Line 5: thence west 1,435 feet to a chestnut stump [use M-108]
      accepted: M-108 (cedar post), by id, misfit -0.60 ft and -0°01'26"
      corner: E 5071.00 N 4778.00

- **The note** is `[use`, in capitals or not, a space, the id as the catalog spells it, and `]`. A
  period, a comma or a semicolon may follow. Any call may have one, and the rest of the line is read
  as usual. `[use ` in any other place or form makes the line unreadable, but `[sic]` doesn't.
- **The phrase isn't looked up,** so the note's monument is the only candidate.
- **It still has to agree with the call,** in distance, and with `--bearing-tolerance` in bearing.
  If it doesn't, the entry says "no match" and shows its misfit. That call is unresolved and ends at
  its computed corner, as does one whose id the catalog lacks.

## Bearings and the declination
An old compass's north isn't the grid's, and deeds seldom say by how much. So run once with a wide
bearing tolerance, and read the advice just before the closing count.

    out/monuments --catalog testdata/county.csv --from M-101 --tolerance "2 links" \
      --bearing-tolerance "5 degrees" testdata/deed.txt

    Declination that fits: 0°00'55" E (2 lines)

Then run again with that declination, and a narrow bearing tolerance.

    out/monuments --catalog testdata/county.csv --from M-101 --tolerance "2 links" \
      --bearing-tolerance "30 minutes" --declination "0°00'55\" E" testdata/deed.txt

    Line 4: thence due south 12 chains 50 links to an iron pipe
      run as: S 0°00'55" W
      accepted: M-106 (iron pipe), score 100, misfit -0.50 ft and -0°02'10"
        off the bearing: M-107 (iron pipe in concrete), score 80, misfit +0.48 ft and -2°30'28"
      corner: E 6505.40 N 4778.60

- **Both options** take an angle from 0 to 90 degrees, and either can be used alone. It's written as
  in a bearing, but every part needs its unit and the degrees may be left out: `1°30'`,
  `2 1/2 degrees` or `30 minutes`.
- **`--declination`** also needs E, W, east or west. East turns every call's bearing clockwise, and
  west the other way. Corners, misfits and the nearest candidate all go by the turned bearing.
- **`--bearing-tolerance`** is how large a candidate's bearing misfit may be, to the nearest second.
  One that's within `--tolerance` of the call's computed end also agrees in bearing, as does one that
  has no bearing. Those that agree in distance alone are listed as "off the bearing".
- **The declination that fits** comes with either option, and changes no verdict. It's the median
  turn from a bearing as written to its accepted monument, so it replaces a declination that you
  gave, and isn't added to it. Only calls of 100 feet or more count, and none that starts at a
  computed corner. In the first run a computed corner drifts, and the monuments after it may all be
  missed, so the advice can rest on few lines.

## What's proved
- **The tolerance.** Whatever candidates the library returns, a monument is accepted only if the
  position given for it is at the call's distance from the previous corner, give or take the
  tolerance. That's so whatever its bearing.
- **Rivals.** Unless a call has a note, the library is asked about its phrase as far out as a
  monument could agree, on every bearing. Of all that it returns, one is accepted exactly when it
  alone agrees, and the call is ambiguous exactly when several do. That holds of the whole catalog
  too, if the library returns just the monuments in reach that fit the phrase, which is only tested.
- **Notes.** A call with a note ends on no monument but the one that the library gives for its id. If
  the call is run, it's accepted exactly when the library gives one that agrees. That this one has
  the id is checked on every lookup. A line with `[use ` is refused or read as having a note, and no
  other line has one. Which characters are spaces, telling a good note from a bad one, parting its id
  from the rest of the line, and that the library finds every id that it has are only tested. So is
  that a deed with no note keeps its report.
- **Bearings.** With a bearing tolerance, agreeing is by the rule above, in both distance and bearing.
  Every candidate that agrees in distance is handed to the report as accepted, as a rival or as off
  the bearing. Working out the bearing misfit and the computed end that the rule goes by is only
  tested, as is that the report prints each of those candidates.
- **The declination.** A call is run at its written distance, on its written bearing turned by exactly
  the declination, and it's judged by that course. That the whole report matches the one for a deed
  turned by hand is only tested. The declination that fits is the median of the turns that were
  noted, or the more westerly of two. Which calls count, and their turns, are only tested.
- **Distances and angles.** If a call is read, every number before its "to", a note aside, counts
  once, at the value of its figures and in the unit written after it. So does every number in either
  tolerance or the declination. A chain is 66 feet, 4 rods or 100 links, and each part of a distance
  converts to within a millionth of a foot. An angle is from 0 to 90 degrees. The proof starts from
  the line's numbers and words. Splitting it into those, which word is which unit, the quadrant, the
  declination's side, the phrase, that an option's angle needs its units, and that a good call isn't
  refused are only tested. The reader of figures gives no value to a fraction of 1 or more. That the
  call or the option is then refused is only tested.
- **The first corner** is the monument that the library gives for the id in `--from`. Only if it
  gives none is `--from` read as coordinates, and reading those is only tested.
- **The chain of corners.** A call that can be read is run from the corner that was last reported,
  if there is one, even when its lookup fails. It moves the corner to the accepted monument, or else
  to the course's computed end. Of that end, the bearing's azimuth and the rounding to the grid are
  proved, and the trigonometry between them is only tested. So is that a crash of the library ends
  in a retry or a failed lookup, and not in the end of the run.
- **The report.** Each line that's read, unless it's blank or a comment, has its entry written
  before the next is read. A call counts as resolved exactly when its monument is accepted, or it's
  run and names none. The closing line is made from the count of entries, and from a list that has
  an entry's line exactly when it's unresolved. A run on a deed exits with 0 only if it reached the
  end with every call resolved, and with 1 only if it reached the end otherwise. That no call is
  lost at a line break or in another's phrase, the lines' numbers, the misfits and the report's
  wording are only tested.

## What's only tested, or checked at run time
- **The C library** is compared with a model of the word rules on generated phrases and catalogs, for
  its candidates, scores and order, and with a plain table for its ids. Apart from the model, it's
  tested that a size or a word such as "found" neither makes a candidate nor hides one, that a mere
  point fits nothing, and that case and plurals hide none. All that runs under ASan and UBSan, as do
  damaged phrases and catalogs. The glue in src/catalog.c is tested with no sanitizer. The ranges of
  the library's coordinates and scores are checked on every call.
- **Witnesses and acreage.** That nothing after a name and a distance makes a candidate is tested
  with every unit word that a call may use and each foot mark, and on generated texts. That the
  acreage changes nothing is tested on generated closing calls.
- **Reading and running a call.** Generated calls, in each kind of figures and with varied
  punctuation, are read back exactly, and are refused as a second call on a line. A course's end is
  compared with a series in whole numbers.
- **Crashes.** The library's process is killed between calls, and up to three times in the middle of
  one search. It's also killed with the catalog's file missing, malformed or changed, and the first
  two are then put right. That a reloaded catalog is the same one is checked on every lookup, by a
  checksum.
- **A deed of 900 calls** among half a million monuments is compared with a plain model, for each
  verdict, misfit and corner. So are the two runs that find and use its declination, with the advice
  and the candidates that are off the bearing, and two with a note on most calls. The program takes
  a few seconds on each.

The scripts in test/ need Python 3, and a C compiler that has both sanitizers.
