# Notes

## Open questions about the spec
None.

## Rules that must always hold
1. No monument is accepted unless its distance from the previous corner is within the tolerance of
   the call's distance. No bearing or note ever excuses that.
2. A distance is the same length whether it's written in chains, rods, links or feet.
3. A bearing is never read with an angle below 0 or above 90 degrees.
4. No monument is accepted unless it's the only candidate that agrees with the call: in distance, and
   with a bearing tolerance in bearing too. When two agree, the call is reported as ambiguous and
   neither is picked.
5. A crash of the catalog library never loses the chain of corners.
6. Every call is in the report, and one that wasn't resolved is never passed off as resolved.
7. Words that come after a name and a distance never make a monument a candidate, whether they're in
   the deed or in the catalog, and whether the distance has a unit's word or the foot mark. A note
   such as `[use M-108]` is no part of those words, and the "1/2 foot" of "2 x 4 1/2 foot" is no
   distance.
8. A call to the beginning gets the same answer with or without the acreage after it.
9. Where both names have more than a size, the size that opens either never decides whether they fit.
10. A declination gives the same verdicts, misfits and corners as the same deed with its bearings
    turned by hand.
11. A candidate that agrees in distance is always in the call's entry.
12. A call with a note never ends on any monument but the one that the note names.
13. A deed with no note gets the report that it got before there were notes. The only exceptions are
    in how "whence", a mistyped note and a size are read.
14. Nothing after a name and "whence" makes a monument a candidate.
15. A call with `[use` and no letter next is either refused or run by its note.
16. The spellings of a size that README.md gives never change a verdict.

## Other rules
- A note's monument is its call's one candidate, however far away, and even if the call is to the
  beginning or names no monument. It's shown "by id" wherever it's listed.
- A note's id has to be the catalog's exactly, capitals and inner spaces included. It's never read
  as coordinates, even those of `--from`. An id that's empty or isn't UTF-8 makes the line unreadable.
- Only spaces and one period, comma or semicolon may follow a note, so it goes after any acreage. A
  note on a line of its own is an unreadable call, and one in a comment is skipped with it.
- A letter of any alphabet after `[use` makes it no note. A digit doesn't, so `[use12]` is unreadable.
- A note doesn't bring back a corner that was lost, since there's no distance to check it by.
- With no bearing tolerance, distance alone decides whether a candidate agrees. One on the wrong
  bearing can then be accepted, or make a call ambiguous.
- A bearing misfit is judged as it's shown, to the nearest second, and one of exactly the bearing
  tolerance agrees. So does a monument that's exactly `--tolerance` from the call's computed end. A
  course that runs off the grid has no computed end to be near.
- A call is read, or refused, before it's turned. It's run on the exact turned bearing, which is only
  rounded to be shown, with half a second going up. Where either letter would do for the rounded
  angle, it's N or E. A declination of 0 still gives each call its "run as".
- Of two middle turns, the declination that fits is the more westerly. A turn that rounds to 0 or 180
  degrees is east. With no bearing tolerance the advice can be over 90 degrees, which no option takes.
- After an unresolved call, the chain goes on from the corner that its bearing and distance lead to.
  After an unreadable one there's no corner, so no later call is resolved.
- Angles of exactly 0 and 90 degrees are read. Minutes and seconds are under 60 in either option too,
  so "90 minutes" is refused.
- A distance that's off by exactly the tolerance agrees. The tolerance needs a unit.
- Each part of a length, the tolerance among them, is rounded up to a millionth of a foot, and a
  catalog's coordinates are cut off at six decimal places. None may be over a billion feet. Each part
  of an angle is rounded up to a millionth of a second.
- In a bearing, a distance or an option, a fraction of 1 or more is refused as "1/0" is, since
  "201/2" may be "20 1/2" with its space lost. A phrase may have any fraction.
- A no-break or fixed-width space, such as a word processor's, is a space in a call or a description,
  and on either side of a note's `use` or its id.
- A point right after a letter or a sign ends an abbreviation, as in "N.45 E". So "E.5 chains" is 5
  chains, and "45°.5'" has 5 minutes. After a space, a comma or a semicolon, ".5" is a half.
- A pole or a perch is a rod. The parts of a distance go from the largest unit to the smallest.
- A call may also say "thence", "a distance of" and "more or less". Any other word before its "to"
  makes it unreadable, as do 60 or more minutes or seconds.
- A line has a second call, and is unreadable, if "thence" comes anywhere after its "to", or a
  bearing, a distance and another "to" do, as a call may write them. That refuses "to a post, east 9
  links to a witness oak" too. The "s" of "Miller's" is no bearing. "To a post; then east 201/2 feet
  to a stone" has no second call, since no call may write that distance, so the stone gets no entry.
- A deed's lines end in LF or CR LF. Any other line break inside one, such as a CR alone, ends the
  run there with code 2.
- Unless it has a note, a call with no "to", or to "a point", ends at a computed corner and doesn't
  count as unresolved.
- A call to the "beginning", or to the "point" or "place of beginning", has the known corner as its
  one candidate, if the line ends there or goes on with a comma, a semicolon, a period, "(",
  "containing" or "and containing". The rest is then ignored, even if it isn't UTF-8, except that a
  second call makes the line unreadable and a note is read as on any line. With anything else next,
  the phrase is looked up.
- A monument is a candidate if its name and the phrase's share more than half of the shorter one's
  words. Case, plurals and words such as "old" don't matter, and county/forms.c has a few synonyms.
  A plural ends in -s, -es or -ies, though "gases" and "lenses" miss their singulars, and "lease"
  fits "lea".
- "1/2" is two words. A one-character fraction stands apart from any figures or word that it touches,
  so "1⅝in." is "1 5/8 in.". The slash U+2044 makes a fraction only between plain digits, so "⁵⁄₈"
  is no size.
- "Found", "set" and "marked" are ignored as "old" is, in the score too. A name whose only word,
  sizes aside, is "point" fits nothing, in the deed or the catalog.
- Accents count, so "pinon" is no "piñon". Case is ignored in letters up to U+017F, such as Ñ and Œ.
- A distance that comes before a name has any word is part of the name. One that begins inside a
  word, as in "N45E20ft", ends the name after that word. A comma parts a number from a fraction or
  a unit, so "post 7, 1/2 rod west" is post 7. A sign may follow the unit, as in "15 feet±".
- "Whence" gives the same candidates and scores as "from which".
- A second distance ends a name that so far is only a distance. So the catalog's "5/8 rod 10 ft north
  of a white oak" is no oak, and "a 1 rod 5 link stone wall" is no wall.
- One foot mark (', ’ or ′) right after figures is "feet" in a name, but not in a call's own distance.
  Two together are inches. The possessive in "Lot 12's stone" is neither, so that 12 is no size.
- The S of "a stake 15'S of an oak" is south. With anything but "of" after a lone S, as in "15'S.W. of
  an oak", it's a possessive and ends no name.
- A witness given in any other form can be accepted, as with "15± feet", "15-feet", "6 inches" or
  "between two oaks". So can one whose distance has no name before it, as in "to 15 feet west of an
  oak" or the catalog's "5/8 rod north of an oak".
- A size is a fraction, figures with "inch", "in.", "foot", "ft" or their marks, or several joined
  by "by" or "x". Sizes are left out when names are fitted, though they count in the score. But if
  either name is only a size, both keep theirs, so "a 4x4" fits a "4x4 post" and no "6x6 post".
- A hyphen or "and" may come between a size's feet and its inches, but a comma there ends the name.
  A "by" or an "x" joins with a hyphen on both sides or on neither, so "a 4x4—by 2 oaks" is no oak.
- A "rod" or a "pole" after a size and a fraction is a unit, so "a 2 x 2 1/2 pole" names only a 2 x 2.
  "A 2 1/2 pole" is a pole.
- "A 24 inch tree" is more than a size. Like "a tree", it fits a "26 inch tree" and no oak.
- Nothing inside a size ends the name that it opens, so "a 2 in. pipe" and "a 2 in pipe" are pipes.
  Later in a name, "in" and "by" end it as usual. So "a stake 6 in. west of an oak" is no oak, but
  nor is "a dead 24 in. oak". There "in" needs its point to make a size, and a call's last period
  counts as one.
- A score is the percentage of their words that the phrase and the description share, counting
  those after the names. It's only shown, and never decides a call.
- Candidates are sought on every bearing, out to twice the sum of the distance and the tolerance. If
  none agrees, the one nearest the call's end is shown.
- A lookup is tried three times. If the library crashes on all three, or the catalog can't be
  reloaded, that call is unresolved and the next one tries again. A lookup has no time limit.
- If the catalog's file has changed when it's reloaded, no phrase or id is resolved against it.
  Putting the old one back doesn't help, unless the library crashes again.
- A catalog has to be a regular file. One malformed line or repeated id gets all of it refused.
- A crash while the catalog is first loaded ends the run with code 101, before any call is read.
