# Notes

## Open questions about the spec
- **Should a wrong bearing rule a candidate out?** The spec accepts by distance alone, so the
  program does too. A lone stone pile at the right distance in the opposite direction is accepted,
  with a bearing misfit of 180°, and one there makes a call ambiguous even if the other fits the
  bearing exactly.
- **What's the previous corner after a call that wasn't resolved?** The program runs that call's
  bearing and distance to a computed corner, says so, and measures the next call from there. After
  a call that it can't read there's no such corner, so no later call is resolved.
- **Are 0 and 90 degrees "between 0 and 90"?** Both are read.

## Rules that must always hold
1. No monument is accepted unless its distance from the previous corner is within the tolerance of
   the call's distance.
2. A distance is the same length whether it's written in chains, rods, links or feet.
3. A bearing is never read with an angle below 0 or above 90 degrees.
4. When two candidates agree with a call, it's reported as ambiguous and neither is picked.
5. A crash of the catalog library never loses the chain of corners.
6. Every call is in the report, and one that wasn't resolved is never passed off as resolved.
