# Reviews

## 2027-01-08, at 6546ce5
One bug, in following. "The open yard" is README.md's example with its outline 100 m each way from
the origin. Lengths are in meters, and angles are in radians.

### Tried
All of it was through callers of the released C library, which aren't committed.

- 8,750 random runs in yards with bays, buildings, fences and posts, with one to three trailers and
  cameras, some rotated or at map coordinates. A separate brute-force model checked the paths, contact
  between frames, corrections, sight lines, views, swept ground and closest calls, and agreed.
- 20,000 dockings built from known answers, and NaN, infinite or huge values in 22 fields. All were
  measured or refused rightly.
- 30,000 followed runs with one thing changed: the width, the wheelbase, the overhang or the number of
  trailers. They had loops, tight hitches and moves of 1 cm. These found the bug.
- Sizes: 100,000 moves, 2,000 stretches, 30,000 edges, and 2 km with the mirror 1 cm from a wall. No
  call took over 7 s.

### Bug: following loses a trailer that makes it with my own moves
In the open yard, set the trailer's `max_hitch_angle` to 1.8. Go forward 19 with steering 0.6, and
then forward 20 straight. Nothing stops it. Follow with the same trailer, but 2.4 wide in place of 2.5.

- **The right answer** is `finished`, by those two moves. NOTES.md says "Following uses my own moves,
  as far as each was driven, if they finish within 1 cm of the track", and README.md says so too.
  A replay with that trailer drives all 39 m on the original's track, and ends in just the same place.
  README.md's limit that a track which doubles back "isn't steered along" doesn't cover this, since no
  new steering is needed.
- **It gave** `lost in stretch 0`, after 49 moves of its own and 24.5 m, with the tail 11.2 m from
  the original's. So a driver is told that a narrower trailer didn't make it.

It's also lost if the only change is a looser hitch limit of 1.9, or the trailer's own `hitch_offset`
from 0 to 1, which dock.h says "isn't used". The unchanged trailer finishes.

Two more with the narrower trailer, whose replays also end just where the original does:

| Hitch limit | Moves, as distance and steering | It gave |
| --- | --- | --- |
| 1.8 | Reverse 8 at 0.5, forward 5 at -0.5, reverse 8 at -0.5 | `lost in stretch 1`, after 12.9 m of 21 |
| 1.7 | Reverse 10 at 0.4, forward 5 at -0.4, reverse 8 at -0.4 | `finished`, but by 30 other moves, with the tail 1.94 m from the original's |

With a narrower trailer, I only saw lost or stopped where the original's hitch passed a right angle.
That was in 10 of 742 such random runs.

### For the owner to decide
These keep to the written rules, but could mislead a driver.

1. **Should "finished" mean near the original's end?** In the open yard, give the tractor a
   `hitch_offset` of 2.5, and the trailer wheelbase 7, overhangs of -1 in front and 1 behind, and a
   limit of 1.5. Go forward 90 at 0.5, and then 20 at 0.55, which the hitch stops. Following with
   wheelbase 7.03 is `finished`, with the tail 32.8 m from the original's.
2. **Should following say that it skipped a stretch?** In the example, reverse 2, and follow with a
   rear overhang of 6. It's `finished` without moving. A longer trailer "finished" 2,000 shuffles of
   1 m with one move, and with no corrections against the original's 999.
3. **Is one micrometer forward a correction?** In the open yard, reverse 50 at 0.3 until the hitch stops
   it, and try forward 5 at -0.7, which the hitch stops too. That moves 0.000001 and counts 1
   correction. Reversing at 0.4 instead, it moves 0 and counts none. At 0.5 it counts 1 again.
4. **Should a dock that can never be seen be refused?** In the example with a camera, reversing 10 is
   blind for 0 with the dock drawn at x = -30.019, and for 10 at x = -30.03. A dock 100 m outside the
   yard is accepted too. So is a camera with an aim of 0, which shows nothing, as NOTES.md asks about.
5. **Should a hairline crack show the dock?** In the example with a camera and no mirror, a fence
   across x = -25 in two pieces, 0.1 mm apart at y = 0, gives a blind distance of 0 for reversing 10.
   A hand-drawn fence could have such a gap. The owner has settled that any part of the dock counts.
6. **The rig can pass through itself,** as the owner has also settled. In the open yard with a hitch
   limit of 2.8, reversing at 0.5 swings the trailer over the cab, and only the limit stops it.

## 2027-01-08, second review, at 7c3bd5b
One more bug, also in following. It needs no sharp hitch angle. No code has changed since the review
above, so its bug is still open.

### Tried
All of it was through callers of the released C library, which aren't committed.

- The same maneuver cut into moves of 5 mm to 2 cm, as a viewer with a live wheel would send it, and
  with one move of 5 mm before a change of direction. These found the bug.
- 18,500 yards on whole meters, so that corners, walls and the edges of views tie exactly. Cast rays
  checked their sight lines and views. Each was also mirrored, turned, moved to map coordinates,
  listed backward, and given doubled obstacles, repeated corners and subdivided walls. All agreed,
  except four views in which a mirror was right on a trailer's edge.
- 14,000 followed runs of eight kinds of rig, from a car with a box trailer to an A-double, with no
  trailer too. All 2,000 straight tracks finished, with any kind's trailers. None had too many legs.
  Of 4,970 curved ones, none skipped a lap, and 14 finished only as given, or only when mirrored,
  turned and moved to map coordinates.
- Eight threads reading, replaying and following one run, and the demo inside `dock_TRY` at 427 heap
  limits, under the sanitizers. Each gave the same answer or ran out of memory cleanly.
- 600 swept outlines, each of which enclosed just the area that was reported.
- Following long runs: 1 km with seven trailers took 16 s, and 10,000 short shuffles took 44 s.

### Bug: after a move of 5 mm, a narrower trailer is stopped by a post that mine cleared
In README.md's example, add a post at (7.8, -1.8), and make these moves:

1. Forward 3 with steering -0.7.
2. Forward 0.005 with steering -0.7.
3. Reverse 6 with steering -0.5.
4. Reverse 14 with steering 0.1.

Nothing stops it. It clears the post by 0.53, and the hitch stays within 0.56 of straight. Follow with
the same trailer, but 2.4 wide in place of 2.5.

- **The right answer** is `finished`, by those moves. NOTES.md says "Following uses my own moves, as
  far as each was driven, if they finish within 1 cm of the track", and README.md says so too. A
  replay with that trailer has no stop, and its axle is where the original's was in every frame.
- **It gave** `stopped in stretch 0: the tractor is too near obstacle 0`, after 6 moves of its own
  and 2.87 m of the 23. So a driver is told that a narrower trailer didn't make it.

It finishes if the first two moves are joined as one of 3.005, or if the trailer is unchanged. It's
stopped in the same way:

- If the only change is a looser hitch limit of 1.3, or the trailer's unused `hitch_offset`.
- Without move 2, if the other three are sent as 2,300 moves of 1 cm each.

In the open yard, I followed 5,000 random runs that had such a move of 5 mm before reversing. The
narrower trailer finished them all, but 519 by other steering than the original's. With the two moves
joined, none was steered anew.

### For the owner to decide
These keep to the written rules, but could mislead a driver.

1. **Should a slightly shorter trailer keep my steering?** Take the bug's yard and moves, without
   move 2, and follow with a rear overhang of 2.98 in place of 3. The original's moves keep it exactly
   on the track, and leave the tail only 2 cm short. But it's steered anew from the start, and the
   tractor is stopped by the post that it had cleared by half a meter. README.md says that the tractor
   "goes wherever the track needs it", though this track doesn't need it to go there.
2. **Should a curb stop a mirror?** In the example, add a low obstacle from (6, 1.4) to (20, 5), and
   go forward 10 straight. The bodies would clear it by 15 cm, and only the mirror would pass over it.
   It stops after 1.99, as "the tractor is too near obstacle 0". Without the mirror it drives all 10.
   Yet dock.h leaves mirrors out of the swept ground because they're "too high to count".
