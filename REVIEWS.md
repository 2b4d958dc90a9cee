# Reviews

## 2027-01-07, at commit 6587fba
Two bugs, both in how the C library reads a size. Each accepts a wrong monument and exits with 0.
Every example here is run with `--from 0,0 --tolerance "2 links"`.

### Bugs
**1. A size such as ⅝ inch decides which monument fits.**

    id,easting,northing,description
    A,100,0,⅝ inch pipe
    B,100.5,0,steel rebar

    east 100 feet to a ⅝ inch rebar

- Right: B is accepted, as it is when both sizes are typed `5/8`. NOTES.md says that a fraction is a
  size, and by its rule 9 a size never decides whether such names fit. README.md says that a pipe
  fits no rebar of the same size. And ⅝ is a usual size of rebar.
- Seen: `accepted: A (⅝ inch pipe), score 67`, with no word of B.
- It hides a rival too. With A as `⅝" rebar` and B as `5/8" rebar`, "to a capped rebar" should be
  ambiguous, as it is if A is `¾" rebar`. B is accepted, and A isn't listed.
- A word processor's other spellings go wrong in the same way. "A 5⁄8 inch rebar" (U+2044) accepts a
  "5⁄8 inch pipe", and "a 24–inch oak" (an en dash) accepts a "24–inch elm" over a "white oak". "A
  24‑inch oak" (a no-break hyphen) and `a 24“ oak` miss a "white oak", and "a 4×4 post" a "cedar post".

**2. A witness is accepted when its distance is a fraction that follows a size.**

    id,easting,northing,description
    A,100,0,4x4 post
    B,0,100,oak

    east 100 feet to a 4x4 1/2 chain west of an oak

- Right: A is accepted, as it is with "50 links" for "1/2 chain". By rule 7 of NOTES.md, words after
  a name and a distance never make a candidate, and README.md has "a 4x4" as a name.
- Seen: `accepted: B (oak), score 29, misfit +0.00 ft and -90°00'00"`, with no word of A.
- The catalog is read the same way: "to an oak" accepts a "4x4 1/2 chain west of an oak".

### For the owner to decide
Each of these was seen, and follows README.md or NOTES.md, but could hurt a surveyor.
- **A mistyped note is passed over.** With `[use: A]`, `[ use A]`, `(use A)`, or a tab after `[use`,
  the phrase is looked up, and another monument can be accepted with exit code 0. The tab is shown as
  a space, so that entry reads `to a pipe [use A]` and then `accepted: B`.
- **A note doesn't put the chain back on the ground.** After a computed corner, a noted monument that's
  3 feet off is "no match". After an unreadable line it isn't looked up. The ticket says only that
  the call is accepted.
- **A second call can vanish.** "East 100 feet to a stone; north 100 feet along the road to a cedar
  post" is one call, and exits with 0. So is a second call with `100'` or "northeast". A note at the
  end of such a line is applied to the first call.
- **A witness can be taken for the corner.** An oak is accepted for "a stake" that's "just", "fifteen
  feet", "5 yards" or "15± feet" west of it, and for "a point between two oaks".
- **A witness's bearing counts as part of the name** if it comes before the distance, as it does in a
  call. "A stake north 45 degrees east 15 feet from an oak" misses a "cedar stake", and accepts a
  "stone north 10 degrees east 20 links from a maple".
- **`[sic]` counts as part of the name.** "A pipe [sic]" misses an "iron pipe", so a plain "pipe" that
  also agrees is accepted, where "a pipe" would fit both.
- **Shared words outvote the one that matters.** "A capped iron pipe" accepts a "capped iron pin", "a
  white oak stump" a "red oak stump", "concrete monument no. 5" no. 7, "a half inch pipe" a "half inch
  rebar", and "an iron pipe recovered" an "iron pin recovered". "A post" accepts a "post oak".
- **A comma or "in" after a size.** `A 1/2", capped iron pipe` accepts a `1/2" rebar`. "A 4x4 in a stone
  pile" accepts a "stone pile" over a "4x4 post".
- **With no bearing tolerance,** a monument that's 90 degrees off the call is accepted.
- **A catalog that's cut short at a line's end** loads with no warning. The sample deed's line 4 is
  then accepted and not ambiguous, if the cut comes just before M-107.

### What else was tried, with no bug found
- 4,500 random calls against a separate model, with and without notes, a declination and a bearing
  tolerance. Every verdict and corner agreed. So did hand-made cases at the edges of the tolerance,
  the angle and the grid.
- Notes that are doubled, cut short or misplaced, or that are on a closing call or one with no "to".
- A byte-order mark, CR LF, zero bytes, an empty deed, a full disk, files reached through links, and
  the report piped back in as a deed.
- Killing the library between calls and after the last, with the catalog untouched, replaced, cut
  short, removed or its link moved. The chain was kept each time. A link that's moved to an identical
  copy can't be reloaded, and the entries say so. Killing Stet's own helper process, which starts the
  library, is another matter: that ends the run with code 101.
- Among half a million monuments in a county 30 miles square, 900 calls of a mile took 5 s. It took
  54 s for 300 calls of six miles, which no real deed is likely to have.
