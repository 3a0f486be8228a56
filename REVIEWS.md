# Reviews

## 2027-01-08, at 6546ce5
One bug, in following. "The open yard" is README.md's example with its outline 100 m each way from
the origin. Lengths are in meters, and angles are in radians.

### Tried
All of it was through callers of the released C library, which aren't committed.

- 8,750 random runs in yards with bays, buildings, fences and posts, with one to three trailers and
  cameras, some rotated or at map coordinates. A separate brute-force model checked the paths, contact
  between frames, corrections, sight lines, views, swept ground and closest calls, and agreed.
- 20,000 dockings built from known answers, and NaN, infinite or huge values in 22 fields. All were
  measured or refused rightly.
- 30,000 followed runs with one thing changed: the width, the wheelbase, the overhang or the number of
  trailers. They had loops, tight hitches and moves of 1 cm. These found the bug.
- Sizes: 100,000 moves, 2,000 stretches, 30,000 edges, and 2 km with the mirror 1 cm from a wall. No
  call took over 7 s.

### Bug: following loses a trailer that makes it with my own moves
In the open yard, set the trailer's `max_hitch_angle` to 1.8. Go forward 19 with steering 0.6, and
then forward 20 straight. Nothing stops it. Follow with the same trailer, but 2.4 wide in place of 2.5.

- **The right answer** is `finished`, by those two moves. NOTES.md says "Following uses my own moves,
  as far as each was driven, if they finish within 1 cm of the track", and README.md says so too.
  A replay with that trailer drives all 39 m on the original's track, and ends in just the same place.
  README.md's limit that a track which doubles back "isn't steered along" doesn't cover this, since no
  new steering is needed.
- **It gave** `lost in stretch 0`, after 49 moves of its own and 24.5 m, with the tail 11.2 m from
  the original's. So a driver is told that a narrower trailer didn't make it.

It's also lost if the only change is a looser hitch limit of 1.9, or the trailer's own `hitch_offset`
from 0 to 1, which dock.h says "isn't used". The unchanged trailer finishes.

Two more with the narrower trailer, whose replays also end just where the original does:

| Hitch limit | Moves, as distance and steering | It gave |
| --- | --- | --- |
| 1.8 | Reverse 8 at 0.5, forward 5 at -0.5, reverse 8 at -0.5 | `lost in stretch 1`, after 12.9 m of 21 |
| 1.7 | Reverse 10 at 0.4, forward 5 at -0.4, reverse 8 at -0.4 | `finished`, but by 30 other moves, with the tail 1.94 m from the original's |

With a narrower trailer, I only saw lost or stopped where the original's hitch passed a right angle.
That was in 10 of 742 such random runs.

### For the owner to decide
These keep to the written rules, but could mislead a driver.

1. **Should "finished" mean near the original's end?** In the open yard, give the tractor a
   `hitch_offset` of 2.5, and the trailer wheelbase 7, overhangs of -1 in front and 1 behind, and a
   limit of 1.5. Go forward 90 at 0.5, and then 20 at 0.55, which the hitch stops. Following with
   wheelbase 7.03 is `finished`, with the tail 32.8 m from the original's.
2. **Should following say that it skipped a stretch?** In the example, reverse 2, and follow with a
   rear overhang of 6. It's `finished` without moving. A longer trailer "finished" 2,000 shuffles of
   1 m with one move, and with no corrections against the original's 999.
3. **Is one micrometer forward a correction?** In the open yard, reverse 50 at 0.3 until the hitch stops
   it, and try forward 5 at -0.7, which the hitch stops too. That moves 0.000001 and counts 1
   correction. Reversing at 0.4 instead, it moves 0 and counts none. At 0.5 it counts 1 again.
4. **Should a dock that can never be seen be refused?** In the example with a camera, reversing 10 is
   blind for 0 with the dock drawn at x = -30.019, and for 10 at x = -30.03. A dock 100 m outside the
   yard is accepted too. So is a camera with an aim of 0, which shows nothing, as NOTES.md asks about.
5. **Should a hairline crack show the dock?** In the example with a camera and no mirror, a fence
   across x = -25 in two pieces, 0.1 mm apart at y = 0, gives a blind distance of 0 for reversing 10.
   A hand-drawn fence could have such a gap. The owner has settled that any part of the dock counts.
6. **The rig can pass through itself,** as the owner has also settled. In the open yard with a hitch
   limit of 2.8, reversing at 0.5 swings the trailer over the cab, and only the limit stops it.
