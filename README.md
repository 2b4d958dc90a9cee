# Monument Catalog Lookup

This command helps a surveyor to retrace an old deed. A deed is a series of calls, such as "thence
north 45 degrees east 20 chains to the old stone pile", and someone has to decide which monument in
the county's catalog each one means.

The command starts at a corner that you know, and follows the calls in order. For each one, a C
library finds the monuments whose descriptions fit the call's words. One of those is accepted only if
it alone lies at the call's distance from the previous corner. If the library crashes, the catalog is
reloaded and the run goes on.

## Retracing a deed
Build the command first. That needs a C compiler, and the result is the whole of the folder out/.

    stet release -o out/monuments

The catalog is a UTF-8 CSV file with one monument on each line. Its coordinates are in feet on a
plane grid. This one is testdata/county.csv:

    id,easting,northing,description
    M-101,5000.00,5000.00,iron pin at the fork of Mill Road
    M-102,5933.90,5933.40,pile of stones
    M-103,5650.00,5480.00,stone pile by the spring
    M-104,6505.10,5603.10,"white oak, blazed"
    M-105,6530.00,5646.70,red oak
    M-106,6505.40,4778.60,iron pipe
    M-107,6541.00,4778.40,iron pipe in concrete
    M-108,5071.00,4778.00,cedar post
    M-109,5010.00,6320.00,stone wall corner

The deed has one call on each line: a bearing, a distance in chains, rods, links or feet, and then
"to" and the monument. Blank lines and those that start with # are skipped. This one is
testdata/deed.txt:

    # The mill lot, from the iron pin at the fork of Mill Road.
    thence north 45 degrees east 20 chains to the old stone pile
    thence S 60° E 40 rods to a large white oak
    thence due south 12 chains 50 links to an iron pipe
    thence west 1,435 feet to a chestnut stump
    thence N 17° 35' W 3.53 chains to the place of beginning

Now run the command:

    out/monuments --catalog testdata/county.csv --from M-101 --tolerance "2 links" testdata/deed.txt

`--from` is the known corner where the deed begins. It's a monument's id, or else coordinates such as
`5000,5000`. `--tolerance` is how far a monument's distance may differ from the call's. If you name
no deed, it's read from standard input. The command prints this report:

    Beginning at M-101 (iron pin at the fork of Mill Road)
      corner: E 5000.00 N 5000.00

    Line 2: thence north 45 degrees east 20 chains to the old stone pile
      accepted: M-102 (pile of stones), score 100, misfit +0.38 ft and +0°00'55"
      corner: E 5933.90 N 5933.40

    Line 3: thence S 60° E 40 rods to a large white oak
      accepted: M-104 (white oak, blazed), score 80, misfit -0.18 ft and +0°02'20"
      corner: E 6505.10 N 5603.10

    Line 4: thence due south 12 chains 50 links to an iron pipe
      ambiguous: 2 candidates agree with the distance
        M-106 (iron pipe), score 100, misfit -0.50 ft and -0°01'15"
        M-107 (iron pipe in concrete), score 80, misfit +0.48 ft and -2°29'33"
      corner: E 6505.10 N 4778.10 (computed from the call)

    Line 5: thence west 1,435 feet to a chestnut stump
      no match: no monument nearby fits the phrase
      corner: E 5070.10 N 4778.10 (computed from the call)

    Line 6: thence N 17° 35' W 3.53 chains to the place of beginning
      accepted: M-101 (iron pin at the fork of Mill Road), score 100, misfit -0.27 ft and +0°03'06"
      corner: E 5000.00 N 5000.00

    5 calls, 2 unresolved: line 4, line 5

A misfit is positive if the monument is farther than the call says, or clockwise of its bearing. The
score says how alike the words are, and never decides a call. Two pipes agree with line 4, so neither
is picked. After such an unresolved call, the deed goes on from where its bearing and distance lead.

The exit code is 0 if every call was resolved, and 1 if some weren't. It's 2 for a wrong option or a
file that can't be used, 3 if the report couldn't be written, and 101 if the library crashed as it
first loaded the catalog.

## Settling an unresolved call
**Add a note** if you know from the field which monument is meant. End the call's line with its id,
as in `to an iron pipe [use M-106]`. The call's words aren't looked up then, but that monument still
has to agree with the call.

**Check the bearings too** by adding `--bearing-tolerance "30 minutes"`. A monument then has to agree
in both distance and bearing. In the example that accepts M-106, and lists M-107 as "off the bearing".

**Allow for the old compass,** whose north isn't the grid's. Run once with a wide bearing tolerance,
such as `"5 degrees"`. Near its end, the example's report then says `Declination that fits: 0°00'55" E
(2 lines)`. Run again with `--declination "0°00'55\" E"` and a narrow bearing tolerance. An east
declination turns every call's bearing clockwise, and a west one turns it the other way.

[NOTES.md](NOTES.md) has the exact rules for how calls, notes and descriptions are read.

## Limits
- **A witness can be taken for the corner.** A monument's name ends at a comma, at a word such as
  "near" or "whence", or at a distance in figures. So "a stone 20 links west of an oak" is no oak. But
  "a stake just west of an oak" can accept the oak, and so can "a 2' x 2' 6 in. west of an oak". A
  comma after the name prevents that.
- **Shared words can outvote the one that matters,** so "a capped iron pipe" accepts a "capped iron pin".
- **Some wordings miss their monument,** and so can hide a rival. `[sic]`, "18-24 inch" and a witness's
  bearing before its distance count as part of a name. "A No. 5 rod" is read as a distance, and "the
  true point of beginning" is looked up as a phrase.
- **A call or a note can go unnoticed.** Calls that are numbered `#1` are comments. A second call on a
  line is refused if it has "thence" or the usual form, but "then northeast nine chains to a stone"
  is taken for a remark. `[useB]` and `(use B)` aren't notes.
- **An unreadable line leaves every later call unresolved.** A no-break space on a blank line, or
  before a comment, makes such a line.
- **A catalog that's cut short** at a line's end loads with no warning. One whose file name has a line
  feed or isn't UTF-8 can't be used.
- **A lookup has no time limit,** so a library that hangs stops the run until its process is killed.

## What's proved
These rules hold whatever the C library answers.

- A monument is accepted only if the position that the library gives for it is at the call's distance
  from the previous corner, give or take the tolerance. No bearing or note excuses that.
- The library is asked for a phrase's candidates on every bearing, as far out as one could agree. If
  it answers, one is accepted exactly when it alone agrees, and the call is ambiguous exactly when
  several do. Each one that agrees in distance alone is kept as off the bearing.
- A call with `[use` and no letter next is either refused or read as having a note. A call with a
  note never ends on any monument but the one that the library gives for its id.
- Each well-formed number in a bearing, a distance, a tolerance or the declination counts once, in the
  unit that's written after it. Each part of a length converts to within a millionth of a foot, and
  an angle is from 0 to 90 degrees.
- A call is run on its written bearing, turned by exactly the declination. The declination that fits
  is the median of the turns that count.
- The deed begins at the monument that the library gives for `--from`, if it gives one. A readable
  call starts at the previous corner, if there is one, even when its lookup fails. It ends at the
  accepted monument, or else at its computed end.
- Each call's entry is written before the next line is read, and the closing line lists just the
  unresolved ones. A run on a deed exits with 0 only if it reached the end with every call resolved.

## What's only tested
- **Finding the candidates is only tested,** and a rival that the library leaves out is never seen.
  The library is compared with a model of the word rules, and tried on damaged input, under ASan and
  UBSan. Each lookup also checks that the library's numbers are in range, that its catalog hasn't
  changed, and that a monument that was asked for by id has that id.
- **So is most of reading the text:** splitting it into numbers and words, what each word means, which
  numbers and notes are well formed, what a call runs to, and that a good call isn't refused.
- **So are the trigonometry and the printing.** That covers computed corners, misfits, whether a
  bearing is within its tolerance, the turns behind the declination, and the report's words and
  figures. A deed of 900 calls among half a million monuments is compared with a plain model.
- **So is surviving a crash.** The tests kill the library between calls and in the middle of a search,
  and with its catalog missing, malformed or changed.

`stet prove` checks the proofs, and `stet test --scripts` runs the tests. The scripts need Python 3,
and a C compiler that has both sanitizers.
