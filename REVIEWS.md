# Reviews

## 2027-01-07, at commit 6587fba
Two bugs, both in how the C library reads a size. Each accepts a wrong monument and exits with 0.
Every example here is run with `--from 0,0 --tolerance "2 links"`.

### Bugs
**1. A size such as ⅝ inch decides which monument fits.**

    id,easting,northing,description
    A,100,0,⅝ inch pipe
    B,100.5,0,steel rebar

    east 100 feet to a ⅝ inch rebar

- Right: B is accepted, as it is when both sizes are typed `5/8`. NOTES.md says that a fraction is a
  size, and by its rule 9 a size never decides whether such names fit. README.md says that a pipe
  fits no rebar of the same size. And ⅝ is a usual size of rebar.
- Seen: `accepted: A (⅝ inch pipe), score 67`, with no word of B.
- It hides a rival too. With A as `⅝" rebar` and B as `5/8" rebar`, "to a capped rebar" should be
  ambiguous, as it is if A is `¾" rebar`. B is accepted, and A isn't listed.
- A word processor's other spellings go wrong in the same way. "A 5⁄8 inch rebar" (U+2044) accepts a
  "5⁄8 inch pipe", and "a 24–inch oak" (an en dash) accepts a "24–inch elm" over a "white oak". "A
  24‑inch oak" (a no-break hyphen) and `a 24“ oak` miss a "white oak", and "a 4×4 post" a "cedar post".

**2. A witness is accepted when its distance is a fraction that follows a size.**

    id,easting,northing,description
    A,100,0,4x4 post
    B,0,100,oak

    east 100 feet to a 4x4 1/2 chain west of an oak

- Right: A is accepted, as it is with "50 links" for "1/2 chain". By rule 7 of NOTES.md, words after
  a name and a distance never make a candidate, and README.md has "a 4x4" as a name.
- Seen: `accepted: B (oak), score 29, misfit +0.00 ft and -90°00'00"`, with no word of A.
- The catalog is read the same way: "to an oak" accepts a "4x4 1/2 chain west of an oak".

### For the owner to decide
Each of these was seen, and follows README.md or NOTES.md, but could hurt a surveyor.
- **A mistyped note is passed over.** With `[use: A]`, `[ use A]`, `(use A)`, or a tab after `[use`,
  the phrase is looked up, and another monument can be accepted with exit code 0. The tab is shown as
  a space, so that entry reads `to a pipe [use A]` and then `accepted: B`.
- **A note doesn't put the chain back on the ground.** After a computed corner, a noted monument that's
  3 feet off is "no match". After an unreadable line it isn't looked up. The ticket says only that
  the call is accepted.
- **A second call can vanish.** "East 100 feet to a stone; north 100 feet along the road to a cedar
  post" is one call, and exits with 0. So is a second call with `100'` or "northeast". A note at the
  end of such a line is applied to the first call.
- **A witness can be taken for the corner.** An oak is accepted for "a stake" that's "just", "fifteen
  feet", "5 yards" or "15± feet" west of it, and for "a point between two oaks".
- **A witness's bearing counts as part of the name** if it comes before the distance, as it does in a
  call. "A stake north 45 degrees east 15 feet from an oak" misses a "cedar stake", and accepts a
  "stone north 10 degrees east 20 links from a maple".
- **`[sic]` counts as part of the name.** "A pipe [sic]" misses an "iron pipe", so a plain "pipe" that
  also agrees is accepted, where "a pipe" would fit both.
- **Shared words outvote the one that matters.** "A capped iron pipe" accepts a "capped iron pin", "a
  white oak stump" a "red oak stump", "concrete monument no. 5" no. 7, "a half inch pipe" a "half inch
  rebar", and "an iron pipe recovered" an "iron pin recovered". "A post" accepts a "post oak".
- **A comma or "in" after a size.** `A 1/2", capped iron pipe` accepts a `1/2" rebar`. "A 4x4 in a stone
  pile" accepts a "stone pile" over a "4x4 post".
- **With no bearing tolerance,** a monument that's 90 degrees off the call is accepted.
- **A catalog that's cut short at a line's end** loads with no warning. The sample deed's line 4 is
  then accepted and not ambiguous, if the cut comes just before M-107.

### What else was tried, with no bug found
- 4,500 random calls against a separate model, with and without notes, a declination and a bearing
  tolerance. Every verdict and corner agreed. So did hand-made cases at the edges of the tolerance,
  the angle and the grid.
- Notes that are doubled, cut short or misplaced, or that are on a closing call or one with no "to".
- A byte-order mark, CR LF, zero bytes, an empty deed, a full disk, files reached through links, and
  the report piped back in as a deed.
- Killing the library between calls and after the last, with the catalog untouched, replaced, cut
  short, removed or its link moved. The chain was kept each time. A link that's moved to an identical
  copy can't be reloaded, and the entries say so. Killing Stet's own helper process, which starts the
  library, is another matter: that ends the run with code 101.
- Among half a million monuments in a county 30 miles square, 900 calls of a mile took 5 s. It took
  54 s for 300 calls of six miles, which no real deed is likely to have.

## 2027-01-07, a second review, at commit 9c7b31e
Four more bugs. The first three accept a monument wrongly and exit with 0. The code is the same as
above, so those two bugs are still open. Every example is run with `--from 0,0 --tolerance "2 links"`.

### Bugs
**1. A witness is accepted when it's named before its distance.**

    id,easting,northing,description
    A,100,0,cedar stake
    B,100,13.2,white oak

    east 100 feet to a stake whence a white oak bears north 20 links

- Right: A is accepted, as it is with "from which" for "whence". The call runs to the stake, and puts
  the oak 20 links away. README.md says that a witness can be taken for the corner "unless its
  distance is in figures, with a foot mark or a unit that a call may use", and this one's is.
  NOTES.md promises less: its rule 7 covers only the words after a distance.
- Seen: `accepted: B (white oak), score 40, misfit +0.87 ft and -7°31'10"`, with no word of A.
- So does a new sentence: "to a stake. A white oak stands 20 links north". A colon, a dash or a square
  bracket before the oak is no better. And "to a white oak" accepts the catalog's "stake. White oak
  bears N 20 links".

**2. A size in "in." at the end of a call hides a rival.**

    id,easting,northing,description
    A,100,0,iron pipe
    B,100.5,0,pipe

    east 100 feet to a pipe 2 in.

- Right: ambiguous, as it is for "a pipe 2 inches", "a pipe 2 in. across" and "a pipe 2 in., capped".
  NOTES.md says that figures with "in." are a size, and README.md that sizes only count in the score.
- Seen: `accepted: B (pipe), score 67`, with no word of A. A semicolon after "in." makes no difference.
- "An oak 24 in." misses a "white oak" in the same way, though "a white oak" finds the catalog's "oak
  24 in.".

**3. A size such as "4-by-4" or "2 ft. 6 in." decides which monument fits.**

    id,easting,northing,description
    A,100,0,cedar post
    B,100.5,0,4-by-4 stone

    east 100 feet to a 4-by-4 post

- Right: A is accepted, as it is for "a 4 by 4 post". NOTES.md says that figures joined by "by" are a
  size, and by its rule 9 a size never decides whether such names fit. A post is no stone.
- Seen: `accepted: B (4-by-4 stone), score 50`, with no word of A. So it is with "4-by-4-inch".
- It hides a rival too. With B as "4-by-4 post", "to a post" should be ambiguous, but A is accepted.
- With B as "2 ft. 6 in. stone", "a 2 ft. 6 in. post" accepts B, where "a 30 in. post" accepts A.
  These are all ASCII, so mending the first review's bug 1 may leave them as they are.

**4. A blank line that holds a no-break space loses the rest of the deed.**

    id,easting,northing,description
    A,100,0,post
    B,100,100,stone

    printf 'east 100 feet to a post\n\302\240\nnorth 100 feet to a stone\n'

- Right: both calls are accepted, as they are with a plain space on line 2. README.md says that blank
  lines are skipped, and NOTES.md takes a word processor's spaces as spaces in a call. Text that's
  pasted from a web page often has such lines.
- Seen: line 2 is "unreadable", and line 3 is "not looked up", as every later call would be. The exit
  code is 1, so it isn't silent, but the line that's blamed looks empty.
- So it is with U+2003, and with a comment that's indented by a no-break space.

### For the owner to decide
Each of these was seen, and breaks no written rule, but could hurt a surveyor.
- **"Rod" after a number ends a name.** "A No. 5 rod" misses an "iron pin" and accepts "monument no.
  7". "A capped 5/8 rod" accepts a "capped pipe".
- **A range of sizes is part of the name.** "An 18-24 inch oak" misses a "white oak", so a plain "oak"
  that also agrees is accepted.
- **A monument that the deed sets aside can be accepted.** A "white oak" is taken for "a stake
  replacing a white oak", and for "a stake # was a white oak", since # opens only a whole line.
- **A tree's name can fit a stone or a pin.** "A rock oak" accepts a "stone", and "a pin oak" a "pin".
- **The same accent in two encodings doesn't match.** "A piñon" misses a "piñon" that's typed as n and
  U+0303, so that rival is hidden. A soft hyphen in "sycamore" loses its match too.
- **Calls that are numbered `#1`, `#2` are all comments,** and the run exits with 0. So does a deed
  that's cut short just before a call's "to".
- **A stray control character makes a good call unreadable,** and the chain is lost. That's so for a
  form feed before a call, as at a page break, and for CR CR LF after a note.
- **`--from 5,000` is E 5, N 0,** though the same figures in a call are five thousand.
- **Rare names for the catalog's file.** One that isn't UTF-8 gets "No such file or directory", though
  the deed may have such a name. One with a line feed ends the run with a panic and code 101.

### What else was tried, with no bug found
- 28,855 generated names, each as a deed's phrase and as a catalog's description, against 12 others.
  Fits and scores were the same both ways, but for bug 2.
- 3,000 generated calls with no note, many ending in `[sic]`, `[used]` or `[use`, against a build of
  69515a5, from before notes. Every report and exit code was the same, as rule 13 asks.
- A release build, moved to another folder, gives each report that README.md shows.
- The two files swapped, each one doubled, a deed in UTF-16 or from a pipe, the report appended to its
  own deed, closed standard streams, an empty environment, and eight runs at once.
- A catalog of three million pins that all fit the phrase took 4 s for a call of a mile, and 9 s for
  one that reaches them all. Eight lines of up to 3.5 MB took 2 s.
