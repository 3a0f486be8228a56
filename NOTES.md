# Notes

## Rules that must always hold
1. **No contact.** My rig stops before any part of it touches an obstacle or the yard's edge, however
   thin the obstacle and however long the move. Only a mirror and its arm may pass over a low
   obstacle.
2. **No jackknife.** My rig stops before a hitch passes its angle limit.
3. **No false stop.** Otherwise it drives the whole distance that I asked for, unless it swings too
   suddenly to be followed. But a change of direction, either way, that would be stopped after 1 mm
   or less goes nowhere, and gives that stop.
4. **Honest mirrors and cameras.** I'm never told that I can see the dock through a trailer.
5. **Fair count.** Each change from reversing to driving forward is exactly one correction, and
   nothing else is. A move that goes nowhere neither makes a correction nor hides one. One that
   nothing stops counts, even if it's a micrometer long.
6. **Whole sweep.** All the ground that a body passed over is in the swept area.
7. **Faithful replay.** A replay has my steering inputs, and is held to the same rules with its own
   trailers.
8. **Real following.** A followed run is real driving. All of these rules hold for it, and driving
   its moves myself, from its start with its trailers, gives exactly its frames.
9. **Honest finish.** A followed run is only called finished if it completed every stretch, and it
   never has more corrections than the original.
10. **Untouched original.** Replaying, following and judging the docking leave my run as it was.
11. **Cameras only look.** Fitting or removing a camera never changes where the rig goes, its stops,
    its clearances or its swept ground, whether it's driven, replayed or followed. Nor does it change
    what the mirrors show.
12. **No blinder.** Fitting a camera never adds to the blind distance.
13. **My own moves.** Trailers *roll like mine* if they have my wheelbases, my hitch offsets between
    them and my last rear overhang. If neither my run nor its replay with them has a stop, following
    finishes by my own moves, however short those are and however sharp the hitch. There are two
    exceptions.
    - It may leave out a stretch's last centimeter, if the rig then keeps within 1 cm of the track.
      So a stretch of 5 mm can be skipped, along with its correction.
    - A trailer of another size is moved in other steps, which round differently, and reversing for
      15 to 35 times its wheelbase can magnify that to centimeters. If my moves then don't end each
      stretch level, or don't keep within 1 m of the track, Honest finish comes first, and it's
      followed as any other trailer is.

## Other rules
### Driving
- Steering changes at once between moves, and a move's distance is rounded to the micrometer.
- A rig that has been stopped by a barrier may still drive along it or away from it.
- The first move that takes a rig anywhere isn't a change of direction, so it may be stopped after
  less than a millimeter.
- A rig that one micrometer of driving swings too far to check, such as a 10 cm wheelbase with a
  100 m hitch, isn't refused. It stops with `too_sudden`, even in an empty yard.
- At map coordinates, positions are rounded to about a nanometer. So a rig that has stopped at a very
  shallow angle to a wall may creep on by up to a few millimeters each time that it's driven again.

### Shapes
- Mirrors and drawbars are part of a body, for stops, refused starts, clearances and closest calls.
  But against a low obstacle, a mirror and its arm count for none of those.
- A mirror has to be outside the tractor's outline. Its arm is the straight line to it from the
  nearest side. If it's beyond a corner, the arm is the whole rectangle between the two.
- Where a polygon crosses itself, ground that it goes around twice is outside it.
- The dock itself stops nothing. The wall that it's drawn on does.

### Seeing the dock
- The dock has no front, so one on a thin fence shows from both sides. One that can't be seen from
  the yard isn't refused.
- The part of a wall that's within 2 cm of the dock's face, and no more than 2 cm past its ends,
  doesn't hide it. But a wall that juts out of that strip more steeply than 1 in 10, such as the side
  of a bay, hides it as if it reached right to the face.
- A mirror shows nothing while a trailer is swung over it. A camera shows nothing while another body
  is over it, or within a micrometer of it.
- A camera only shows what's behind the line of its own trailer's rear edge. One that's aimed forward
  isn't refused, but shows nothing.

### Following
- The axle's distance from its track is to the part that it has got to, and not to another lap.
- A loop crosses its stretch's end line more than once. Only the last approach counts, from where the
  original last came within a right angle of its final heading. There, a rig that starts level with
  the line or past it has already reached the end.
- Making my moves, it leaves out each one that would start level with its stretch's end. But it makes
  them all if that's what keeps it within 1 cm of the track. It also prefers to make them all if the
  trailers roll like mine, and over 1 cm of a stretch would be left out, or over 10 cm if my run has
  a stop.
- Steering anew, it gives up some closeness to the track to steer smoothly, to keep a hitch off its
  limit and to line up for the next stretch. Only a stretch's last move is under half a meter.
- A stop that's over 10 cm from a stretch's end is stopped, wherever the axle is. Otherwise an axle
  that's over 1 m off is lost, even at the end of the stretch.
- A rig makes no headway if the move that should bring it level doesn't, if its axle is past the end
  of the original's path and a move brings it no nearer to level, or if it drives twice the length
  of both rigs together while its axle gets no further along that path.
- A second try goes on with my moves right up to a stretch's end line, and not just to within 1 cm of
  it. A move that passes that line by half a millimeter or less isn't cut, and one that ends level
  isn't lengthened. A tail that doubles back ends its stretch the first time that it comes level on
  the last approach.
- A move that a second try lengthens keeps its steering, though the track goes on straight. It has
  made no headway if it isn't level after twice the length of both rigs together. If it comes to over
  1 km, it's made as several.
