# Notes

## Open questions
SPEC.md is a short brief, so these were decided here. The owner may want them otherwise.

- **Does a stop end the whole maneuver?** No. It cuts that one move short, and the next move starts
  from there, as a driver who is stuck pulls forward and tries again.
- **How much of the dock has to show?** Any part of it. Its middle is always behind the trailer on a
  straight approach, and drivers steer by its edges.
- **Is a mirror or a drawbar part of a body?** Yes, for stopping and for clearances, since hitting a
  gatepost with one is still hitting it.
- **Can the rig hit itself?** Only the hitch limit keeps a trailer off the cab. A semitrailer always
  overlaps its tractor when seen from above, so overlap can't be the test.

## Rules that must always hold
1. **No contact.** My rig stops before any part of it touches an obstacle or the yard's edge, however
   thin the obstacle and however long the move.
2. **No jackknife.** My rig stops before a hitch passes its angle limit.
3. **No false stop.** Otherwise it drives the whole distance that I asked for.
4. **Honest mirrors.** I'm never told that I can see the dock through a trailer.
5. **Fair count.** Each change from reversing to driving forward is exactly one correction, and
   nothing else is.
6. **Whole sweep.** All the ground that a body passed over is in the swept area.
7. **Faithful replay.** A replay has my steering inputs, is held to the same rules with its own
   trailers, and leaves my run as it was.
