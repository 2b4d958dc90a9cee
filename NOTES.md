# Notes

## Open questions about the spec
None.

## Rules that must always hold
1. No monument is accepted unless its distance from the previous corner is within the tolerance of
   the call's distance. No bearing or note ever excuses that.
2. A distance is the same length whether it's written in chains, rods, links or feet.
3. A bearing is never read with an angle below 0 or above 90 degrees.
4. No monument is accepted unless it's the only candidate that agrees with the call: in distance, and
   with a bearing tolerance in bearing too. When two agree, the call is ambiguous and neither is picked.
5. A crash of the catalog library never loses the chain of corners.
6. Every call is in the report, with every candidate that agrees with it in distance. One that wasn't
   resolved is never passed off as resolved.
7. Nothing after a name and then a distance or "whence" makes a monument a candidate, in the deed or
   the catalog. A note is no part of those words.
8. A call to the beginning gets the same answer with or without the acreage after it.
9. Where both names have more than a size, the size that opens either never decides whether they fit.
   The spellings of a size that are given below never change a verdict.
10. A declination gives the same verdicts, misfits and corners as the same deed with its bearings
    turned by hand.
11. A call with `[use` and no letter next is either refused or run by its note, and then never ends on
    any monument but the one that the note names.

## Other rules
### Bearings, distances and options
- `S 12°30'15" W 1,320.5 feet`, `N. 45 E. 12 1/2 rods` and `due east 3 chains and 20 links` are all
  read. A call may also say "thence", "a distance of" and "more or less". Any other word before its
  "to" makes it unreadable.
- A pole or a perch is a rod. The parts of a distance go from the largest unit to the smallest.
- An option's angle is from 0 to 90 degrees too, and may leave out the degrees. Every part of an
  option needs its unit, and `--declination` also needs E, W, east or west. Minutes and seconds are
  under 60 everywhere, so "90 minutes" is refused.
- Outside a phrase, the only fractions' signs are ¼, ½ and ¾. A fraction of 1 or more is refused
  there, since "201/2" may be "20 1/2" with its space lost.
- A point right after a letter or a sign ends an abbreviation, as in "N.45 E". So "E.5 chains" is 5
  chains, and "45°.5'" has 5 minutes. After a space, a comma, a semicolon or a fraction's sign, ".5"
  is a half.
- Each part of a length is rounded up to a millionth of a foot, and of an angle to a millionth of a
  second. A catalog's coordinates are cut off at six decimal places. No length or coordinate may be
  over a billion feet.
- A no-break or fixed-width space is a space in a call, a note or a description.

### Lines, and what a call runs to
- A deed's lines end in LF or CR LF. Any other line break inside one ends the run there with code 2.
- A line has a second call, and is unreadable, if "thence" comes anywhere after its "to", or a
  bearing, a distance and another "to" do, as a call may write them. That refuses "to a post, east 9
  links to a witness oak" too. The "s" of "Miller's" is no bearing.
- A call with no "to", or to "a point", ends at a computed corner and doesn't count as unresolved.
- A call to the "beginning", or to the "point" or "place of beginning", has the known corner as its
  one candidate, if the line ends there or goes on with a comma, a semicolon, a period, "(",
  "containing" or "and containing". The rest is ignored, even if it isn't UTF-8, except for a second
  call or a note.

### Notes
- A note is `[use`, in capitals or not, a space or a tab, the id and `]`. Only spaces and one period,
  comma or semicolon may follow it, so it goes after any acreage.
- Anything else with `[`, any spaces or tabs, and `use` with no letter of any alphabet next makes the
  line unreadable, as `[use: B]`, `[ use B]` and `[use12]` do. So does a note on a line of its own, or
  an id that's empty or isn't UTF-8. A note in a comment is skipped with it.
- Any call may have a note, and the rest of its line is read as usual. The note's monument is the one
  candidate, however far away, and is shown "by id". A note doesn't bring back a corner that was lost.
- The id has to be the catalog's exactly, and is never read as coordinates. If the catalog lacks it,
  the call is unresolved.

### Agreeing with a call
- Candidates are sought on every bearing, out to twice the sum of the distance and the tolerance. If
  none agrees, the one nearest the call's end is shown.
- A misfit of exactly either tolerance agrees. A bearing's is judged as it's shown, to the nearest
  second. With no bearing tolerance, a candidate on any bearing can agree.
- A candidate that's within `--tolerance` of the call's computed end also agrees in bearing, as does
  one that has no bearing. A course that runs off the grid has no computed end.
- A call is read, or refused, before it's turned. Corners, misfits and the nearest candidate go by
  the exact turned bearing. It's shown as "run as" with any declination, even 0, rounded with half a
  second going up, and with N or E where either letter would do.
- The declination that fits comes with `--bearing-tolerance` or `--declination`, and changes no
  verdict. It's the median turn from a bearing as written to its accepted monument, so it replaces a
  declination that was given. Only calls of 100 feet or more count, and none that starts at a computed
  corner, so it can rest on few lines.
- Of two middle turns it's the more westerly, and a turn that rounds to 0 or 180 degrees is east. With
  no bearing tolerance it can be over 90 degrees, which no option takes.

### Fitting a phrase to a description
- A monument is a candidate if its name and the phrase's share more than half of the shorter one's
  words, so "a corner" fits a "stone wall corner". The score is the percentage of all their words
  that the two texts share.
- Words such as "old", "found", "set" and "marked" are ignored, in the score too. A name whose only
  word, sizes aside, is "point" fits nothing.
- Case doesn't matter in letters up to U+017F, but accents do. Nor do plurals in -s, -es or -ies,
  though "gases" and "lenses" miss their singulars, and "lease" fits "lea". county/forms.c has a few
  synonyms.
- A name ends in the same way in the deed and the catalog, and county/names.c lists the words that
  end one. A semicolon or "(" ends it as a comma does, but a period, a colon or a dash doesn't.
- A distance in a phrase is figures, and then a foot mark or a unit that a call may use. So "15± feet",
  "15-feet" and "6 inches" end no name, though "15 feet±" does. One that begins inside a word, as in
  "N45E20ft", ends the name after that word. A comma parts a number from a fraction or a unit.
- Nothing ends a name inside a size or a distance that opens it. So "a 2 in pipe" is a pipe, and "5/8
  rod north of an oak" can be an oak. A second distance does end it, so "a 1 rod 5 link wall" is no wall.
- One foot mark (', ’ or ′) right after figures is feet in a phrase, but not in a call's own distance.
  Two together are inches. A lone "s" after one is a possessive, as in "Lot 12's stone" or "15'S.W.",
  unless "of" comes next.

### Sizes
- A size is a fraction, figures with "inch", "in.", "foot", "ft" or their marks, or several joined by
  "by" or "x", with a hyphen on both sides or on neither. Feet and then inches are one size, and a
  hyphen or "and" may come between them, but not a comma.
- Sizes only count in the score, where "1/2" is two words. So "a 24 inch tree" fits a "26 inch tree"
  and no oak. But if either name is only a size, both keep theirs, so "a 4x4" fits a "4x4 post" and no
  "6x6 post".
- A fraction's sign such as ⅝ is its figures, and stands apart from what it touches. U+2044 between
  plain digits is "/", the dashes U+2010 to U+2014 are "-", × is "x", and “ right after figures is an
  inch mark.
- Once a name has begun, "in" and "by" end it even inside a size. So "a stake 6 in. west of an oak" is
  no oak, but nor is "a dead 24 in. oak". There "in" needs its point to make a size, and a call's last
  period counts as one.
- A fraction after a size begins a distance if it's in chains, rods or links, so "a 4x4 1/2 chain west
  of an oak" is no oak, and "a 2 x 2 1/2 pole" no pole. In feet or inches it stays in the size, and is
  no distance.

### The catalog and crashes
- A catalog has to be a regular file. One malformed line or repeated id gets all of it refused.
- A lookup is tried three times, and standard error shows each crash. If all three fail, or the catalog
  can't be reloaded, that call is unresolved and the next one tries again.
- If the catalog's file has changed when it's reloaded, no phrase or id is resolved against it.
  Putting the old one back doesn't help, unless the library crashes again.
