# Notes

## Open questions
These were decided here. The owner may want them otherwise.

- **What if my own moves don't get a trailer that rolls like mine to the end?** One of another size
  is moved in other steps, which round differently. Reversing for 15 to 35 times its wheelbase can
  magnify that to centimeters, with no stop. It still finishes by my moves if they end each stretch
  level, and keep within 1 m of the track. If they don't, rules 9 and 14 clash, and rule 9 wins: it's
  followed as any other trailer is.
- **May "my own moves" leave out a stretch's last centimeter?** It still does, as long as the rig then
  keeps within 1 cm of the track. So a stretch of 5 mm can be skipped, along with its correction.

## Rules that must always hold
1. **No contact.** My rig stops before any part of it touches an obstacle or the yard's edge, however
   thin the obstacle and however long the move. Only a mirror and its arm may pass over a low
   obstacle.
2. **No jackknife.** My rig stops before a hitch passes its angle limit.
3. **No false stop.** Otherwise it drives the whole distance that I asked for, unless it swings
   too suddenly to be followed. But a change of direction, either way, that would be stopped within
   its first millimeter goes nowhere, and gives that stop.
4. **Honest mirrors and cameras.** I'm never told that I can see the dock through a trailer.
5. **Fair count.** Each change from reversing to driving forward is exactly one correction, and
   nothing else is. One that's stopped within its first millimeter never counts.
6. **Whole sweep.** All the ground that a body passed over is in the swept area.
7. **Faithful replay.** A replay has my steering inputs, is held to the same rules with its own
   trailers, and leaves my run as it was.
8. **Real following.** A followed run is real driving. All of these rules hold for it, and driving
   its moves myself, from its start with its trailers, gives exactly its frames.
9. **Honest finish.** A followed run is only called finished if it completed every stretch, and it
   never has more corrections than the original.
10. **Untouched original.** Following and judging the docking leave my run as it was.
11. **Cameras only look.** Fitting or removing a camera never changes where the rig goes, its stops,
    its clearances or its swept ground, whether it's driven, replayed or followed. Nor does it change
    what the mirrors show.
12. **No blinder.** Fitting a camera never adds to the blind distance.
13. **Optional cameras.** With no cameras, every answer is as it would be if they didn't exist.
14. **My own moves.** Trailers *roll like mine* if they have my wheelbases, my hitch offsets between
    them and my last rear overhang. If neither my run nor its replay with them has a stop, following
    finishes by my own moves, however short those are and however sharp the hitch.

## Other rules
- A stop cuts one move short, and the next move starts from there.
- A rig that one micrometer of driving swings too far to check, such as a 10 cm wheelbase with a
  100 m hitch, isn't refused. It stops with `too_sudden`, even in an empty yard.
- A run's size has no limit, and nor has a call's time.
- Mirrors and drawbars are part of a body, for stops, refused starts, clearances and closest calls.
  But against a low obstacle, a mirror and its arm count for none of those.
- The rig can't hit itself. Only the hitch limit keeps a trailer off the cab.
- The dock is visible if any part of it shows. It has no front, so one on a thin fence shows from
  both sides.
- The rig stops 1 cm short of a barrier, and may still drive along it or away from it.
- At map coordinates, positions are rounded to about a nanometer. So a rig that has stopped at a very
  shallow angle to a wall may creep on by up to a few millimeters each time that it's driven again.
- A start is refused if it's outside the yard, in a solid obstacle, within 1 cm of a barrier or past
  a hitch's limit. So is a replay whose trailers don't fit at the start.
- Where a polygon crosses itself, ground that it goes around twice is outside it.
- A mirror's arm is the straight line to it from the nearest side of the tractor. If the mirror is
  beyond a corner, the arm is the whole rectangle between that corner and the mirror.
- Steering changes at once between moves, and a move's distance is rounded to the micrometer.
- A move that goes nowhere, because it has no length or is blocked at once, isn't a change of
  direction. It neither makes a correction nor hides one. One that nothing stops counts, even if it's
  a micrometer long.
- A stop after exactly 1 mm is within the first millimeter. The first move that takes a rig anywhere
  isn't a change of direction, so it may be stopped after less.
- A replay tries each move's whole distance, even one that was cut short the first time. Its trailers
  start at the same hitch angles, and any extra ones start straight.
- No point of the rig moves more than 5 cm between frames.
- Clearances are measured at the frames, so the true closest can be a few millimeters less.
- The swept ground counts bodies and drawbars, but not mirrors. It errs on the large side, by a few
  centimeters all around.
- The tractor, the yard's outline and any obstacle that isn't low hide the dock, as a trailer does.
- The part of a wall that's within 2 cm of the dock's face, and no more than 2 cm past its ends,
  doesn't hide it. But a wall that juts out of that strip more steeply than 1 in 10, such as the side
  of a bay, hides it as if it reached right to the face.
- A dock doesn't show in a mirror or a camera that's within 2 cm of being edge on to it.
- The dock itself stops nothing. The wall that it's drawn on does.
- A mirror has to be outside the tractor's outline, and shows nothing while a trailer is swung over
  it.
- Every body hides the dock and the ground from a camera, so it only shows what's behind the line of
  its own trailer's rear edge. One that's aimed forward isn't refused, but shows nothing.
- A camera shows nothing while another body is over it, or within a micrometer of it.
- Each number has a range, far wider than a real vehicle needs, which src/problem.stet lists. There's
  no limit on how many trailers, mirrors, obstacles or moves there are.
- Following uses my own moves, as far as each was driven, if they finish within 1 cm of the track.
  Otherwise it steers anew every half meter, and only a stretch's last move is shorter.
- Following gives up some closeness to the track to steer smoothly, to keep a hitch off its limit
  and to line up for the next stretch.
- The axle's distance from its track is to the part that it has got to, and not to another lap.
- A rig makes no headway if the move that should bring it level doesn't, if its axle is past the end
  of the original's path and a move brings it no nearer to level, or if it drives twice the length
  of both rigs together while its axle gets no further along that path.
- It leaves out each move of mine that would start level with its stretch's end. But it makes them
  all if that's what keeps it within 1 cm of the track. So it does if the trailers roll like mine, and
  over 1 cm of a stretch would be left out, or over 10 cm if my run has a stop.
- With my own trailers, if even my own moves, cut to what was driven, can't be shown to keep within
  1 cm of the track, I get a copy of my run, with any stops that it had.
- A second try goes on with my moves right up to a stretch's end line, and not just to within 1 cm of
  it. A move that passes that line by half a millimeter or less isn't cut, and one that ends level
  isn't lengthened.
- If a move that's lengthened comes to over 1 km, it's made as several, with the same steering.
- Trailers that differ from mine only in their cameras count as my own. Even a copy of my run has the
  cameras that I asked for, and their sight lines.
- A loop crosses its stretch's end line more than once. Only the last approach counts, from where the
  original last came within a right angle of its final heading. There, a rig that starts level with
  the line or past it has already reached the end.
- A stop that's over 10 cm from a stretch's end is stopped, wherever the axle is. Otherwise an axle
  that's over 1 m off is lost, even at the end of the stretch.
