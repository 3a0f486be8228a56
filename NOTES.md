# Notes

## Open questions
SPEC.md is a short brief, so these were decided here. The owner may want them otherwise.

- **What should a rig do if one micrometer of driving swings it by centimeters?** The ranges allow
  one, such as a 10 cm wheelbase with a 100 m hitch, and no step is shorter than that. No contact
  wins over No false stop: if a micrometer is too long a step to check, the rig stops with
  `too_sudden`, even in an empty yard. The alternative is to refuse such a rig at the start.
- **Should a run have a limit on its size?** It has none, so a stranger's file can keep a call busy
  for as long as it likes. A heap limit only bounds the memory. A limit on frames would bound both
  for a given yard, but would refuse some honest long runs, and the spec gives no number.
- **Does a stop end the whole maneuver?** No. It cuts that one move short, and the next move starts
  from there, as a driver who is stuck pulls forward and tries again.
- **How much of the dock has to show?** Any part of it. Its middle is always behind the trailer on a
  straight approach, and drivers steer by its edges.
- **Does a dock have a front?** Not of its own, since its two ends may come in either order. One
  that's drawn on a building is hidden from behind by the other walls, but one on a thin fence shows
  from both sides. Fixing the order of its ends would give it a front.
- **Is a mirror or a drawbar part of a body?** Yes, for stopping and for clearances, since hitting a
  gatepost with one is still hitting it.
- **Can the rig hit itself?** Only the hitch limit keeps a trailer off the cab. A semitrailer always
  overlaps its tractor when seen from above, so overlap can't be the test.

## Rules that must always hold
1. **No contact.** My rig stops before any part of it touches an obstacle or the yard's edge, however
   thin the obstacle and however long the move.
2. **No jackknife.** My rig stops before a hitch passes its angle limit.
3. **No false stop.** Otherwise it drives the whole distance that I asked for, unless it swings
   too suddenly to be followed.
4. **Honest mirrors.** I'm never told that I can see the dock through a trailer.
5. **Fair count.** Each change from reversing to driving forward is exactly one correction, and
   nothing else is.
6. **Whole sweep.** All the ground that a body passed over is in the swept area.
7. **Faithful replay.** A replay has my steering inputs, is held to the same rules with its own
   trailers, and leaves my run as it was.

## Other rules
- The rig stops 1 cm short of a barrier, and may still drive along it or away from it.
- At map coordinates, positions are rounded to about a nanometer. So a rig that has stopped at a very
  shallow angle to a wall may creep on by up to a few millimeters each time that it's driven again.
- A start is refused if it's outside the yard, in a solid obstacle, within 1 cm of a barrier or past
  a hitch's limit. So is a replay whose trailers don't fit at the start.
- Where a polygon crosses itself, ground that it goes around twice is outside it.
- A mirror's arm is the straight line to it from the nearest side of the tractor. If the mirror is
  beyond a corner, the arm is the whole rectangle between that corner and the mirror.
- Steering changes at once between moves, and a move's distance is rounded to the micrometer.
- A move that goes nowhere, because it has no length or is blocked at once, isn't a change of
  direction. It neither makes a correction nor hides one.
- A replay tries each move's whole distance, even one that was cut short the first time. Its trailers
  start at the same hitch angles, and any extra ones start straight.
- No point of the rig moves more than 5 cm between frames.
- Clearances are measured at the frames, so the true closest can be a few millimeters less.
- The swept ground counts bodies and drawbars, but not mirrors. It errs on the large side, by a few
  centimeters all around.
- The tractor, the yard's outline and any obstacle that isn't low hide the dock, as a trailer does.
  A low obstacle still stops the rig.
- The part of a wall that's within 2 cm of the dock's face, and no more than 2 cm past its ends,
  doesn't hide it. But a wall that juts out of that strip more steeply than 1 in 10, such as the side
  of a bay, hides it as if it reached right to the face.
- A dock doesn't show in a mirror that's within 2 cm of being edge on to it.
- The dock itself stops nothing. The wall that it's drawn on does.
- A mirror has to be outside the tractor's outline, and shows nothing while a trailer is swung over
  it.
- Each number has a range, far wider than a real vehicle needs, which src/problem.stet lists. There's
  no limit on how many trailers, mirrors, obstacles or moves there are.
