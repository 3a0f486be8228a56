# Backing Into the Dock

A library for C programs that moves a tractor and its hinged trailers through a tight yard. You give
it the yard, the rig and the steering. It stops the rig before it touches anything or jackknifes,
and gives back the frames to play, the ground swept, the closest clearances, what each mirror and
camera shows and the number of corrections. The same steering can then be replayed with other
trailers, or the library can steer them along the same track. It also judges how well any run is
docked.

## Run the demo
```sh
stet release dock.stet --lib c -o out
cc -iquote out hosts/c/viewer.c out/libdock.a -pthread -lm -o out/viewer
out/viewer out/maneuver.svg
```

[The viewer](hosts/c/viewer.c) backs a semitrailer into a bay, and tries a longer one with the same
steering, and then on the same track. It says how each went and how it docked, and draws all three
in out/maneuver.svg. It also tries the first run with a camera, which cuts its blind reversing from
18.4 m to 6.0 m.

## Call it
Lengths are in meters, and angles are in radians, counterclockwise. Each body is measured from the
middle of its rear axle, with x ahead and y to the left. Compile this as the viewer is compiled:

```c
#include "dock.h"
#include <math.h>
#include <stdio.h>

int main(void) {
  // A list is its items, its size and a capacity of 0, which means that the items are yours.
  dock_Vec2F64 outline[] = {{-30, -15}, {30, -15}, {30, 15}, {-30, 15}};
  dock_Yard yard = {.outline = {outline, 4, 0}, .dock = {{-30, -2}, {-30, 2}}};

  dock_Mirror mirror = {.position = {4, 1.5}, .aim = 3.0, .field_of_view = 0.6};
  dock_Trailer trailer = {
      .body = {.wheelbase = 10, .front_overhang = 1, .rear_overhang = 3, .width = 2.5},
      .max_hitch_angle = 1.2,
  };
  dock_Rig rig = {
      .tractor = {
          .body = {.wheelbase = 4, .front_overhang = 1, .rear_overhang = 1, .width = 2.5},
          .max_steering = 0.7,
          .mirrors = {&mirror, 1, 0},
      },
      .trailers = {&trailer, 1, 0},
  };

  dock_RunOrProblem run = dock_Run_new(&yard, &rig, &(dock_Pose){.position = {0, 0}, .heading = 0});
  if (run.kind != dock_RunOrProblem_ok) return 1;

  dock_Move reverse = {.direction = dock_Direction_backward, .distance = 50, .steering = 0};
  dock_LegOrProblem leg = dock_Run_drive(&run.ok, &reverse);
  if (leg.kind == dock_LegOrProblem_ok && leg.ok.stop.is_some) {
    dock_Text why = dock_Stop_message(&leg.ok.stop.value);
    printf("Stopped after %.2f m: %.*s\n", leg.ok.driven, (int)why.size, why.data);
    dock_drop_Text(&why);
  }

  // Fit a camera that looks straight back, and try the same move again.
  trailer.camera = (dock_CameraOrNone){.is_some = true, .value = {.aim = M_PI, .field_of_view = 2}};
  dock_RunOrProblem fitted = dock_Run_replay_with(&run.ok, (dock_TrailerSlice){&trailer, 1});
  if (fitted.kind == dock_RunOrProblem_ok) {
    dock_CameraSightLineList lines = dock_Run_frames(&fitted.ok).data[0].camera_sight_lines;
    for (size_t i = 0; i < lines.size; i++) {
      printf("Trailer %d's camera shows the dock at the start\n", (int)lines.data[i].trailer);
    }
    dock_drop_Run(&fitted.ok);
  }

  dock_drop_Run(&run.ok);
}
```

It prints:

```text
Stopped after 16.99 m: trailer 1 is too near side 3 of the yard
Trailer 1's camera shows the dock at the start
```

| Call | What it gives | Free it with |
| --- | --- | --- |
| `dock_Run_new` | A rig parked in a yard | `dock_drop_Run` |
| `dock_Run_drive` | How far one move got, and what stopped it | |
| `dock_Run_replay_with` | A new run of the same moves, with other trailers | `dock_drop_Run` |
| `dock_Run_follow_with` | A new run on the same track, with other trailers, and how it ended | `dock_drop_Followed` |
| `dock_Run_docking` | The last frame's gap, offset and skew, and whether that's docked | |
| `dock_Run_frames` | Each moment's corners, clearances and sight lines to the dock | Borrowed |
| `dock_Run_legs` | What came of each move | Borrowed |
| `dock_Run_frame_at` | The frame to show after a distance | |
| `dock_Run_corrections` | The changes from reversing to driving forward | |
| `dock_Run_blind_distance` | How far it reversed with the dock in no mirror and no camera | |
| `dock_Run_mirror_views` | The ground that each mirror shows in a frame | `dock_drop_MirrorViewList` |
| `dock_Run_camera_views` | The ground that each camera shows in a frame | `dock_drop_CameraViewList` |
| `dock_Run_swept_ground` | The swept area, and its outline | `dock_drop_SweptGround` |
| `dock_Run_closest_by_body` | Each body's closest call | `dock_drop_ClosestList` |
| `dock_Run_closest_by_barrier` | The closest call with each obstacle and side of the yard | `dock_drop_ClosestList` |

What's borrowed lasts until the run is next driven or dropped. A number that makes no sense, such as
NaN or a width of 0, comes back as a problem that `dock_Problem_message` explains. out/dock.h
describes every field, and [NOTES.md](NOTES.md) has the finer rules.

One move may be up to 1 km. With three trailers and 1,000 edges in the yard, that takes a few
seconds each to drive, to sweep and to list the closest calls by barrier, in about 50 MB. Following it
takes about three times as long as driving it, and a second try about twice as long as driving it.

## Fit a camera
Set a trailer's `camera`, as the example does, and give that trailer to a new run, a replay or
following. A trailer whose initializer leaves it out has none. The camera is at the middle of the
trailer's rear edge, swings with it, and takes up no room.

- `aim` is counterclockwise from the trailer's heading, from -2 pi to 2 pi. Pi is straight back.
- `field_of_view` is the whole angle that it shows, from 0.01 to 3.
- A bad one is refused as an `out_of_range`, for `camera_aim` or `camera_field_of_view`, whose `index`
  is the trailer.

A frame's `camera_sight_lines` has a line for each camera that shows part of the dock, in the
trailers' order, and its `sight_lines` has only the mirrors'. Each camera's line and view names its
`trailer`. The first trailer is 1, here and in a problem.

Whatever hides the dock from a mirror hides it from a camera, including the next trailer and the
camera's own. A camera loses the dock once it's within 2 cm of the dock's line, so the last step up
to a wall can be blind.

## Follow the track
A replay repeats the steering blindly. `dock_Run_follow_with` starts, or is refused, the same way,
but steers for you. It gives a `run`, which works like any other, and an `ending`, which
`dock_Ending_message` puts in words.

The original is cut into *stretches* at each change of direction. A stretch's *track* is the path of
the middle of the last axle, continued straight past both ends. The stretches are driven in order,
with the new last axle kept close to the track. A reverse one ends when the *tail*, the middle of
the last body's rear edge, is within 1 cm of level with where the original's ended. A forward one
goes by the tractor's rear axle. One whose end is already reached is skipped.

| Ending | When |
| --- | --- |
| `finished` | Every stretch was completed. With the original's own trailers, whatever their cameras, it always is, within 1 cm of the track |
| `stopped` | The rig was stopped more than 10 cm from a stretch's end. It has the stretch, from 0, and the reason |
| `lost` | A move left the axle over 1 m from the track, or the rig made no headway. It has the stretch |

The legs are your own moves if those keep within 1 cm of the track, and otherwise half a meter each.
There are at most as many as the original's, plus two per meter driven, even in a second try.

Trailers with your wheelbases, your hitch offsets between them and your last rear overhang finish by
your own moves, if neither your run nor its replay with them has a stop. That holds however short the
moves, and however sharp the hitch. Up to 1 cm may be left off a stretch, and [NOTES.md](NOTES.md)
has one exception, where a very long reverse magnifies rounding.

**Stopped or lost doesn't prove that no driver could do it.** The first try takes one line, and finds
good steering for it but not always the best. Its limits are:

- It doesn't steer around obstacles, or pull forward to try again. The tractor goes wherever the
  track needs it, which can be wide of the original's path.
- A bend may need more lock or hitch angle than the new rig has, or come on too quickly for it.
  That's likeliest when reversing several trailers, or one that's shorter than about a meter.
- A rig of another length starts each stretch with its axle somewhere else. On a bend, that can be
  well off the track before it has moved. So it may finish without being close, or docked.
- If the original tractor ends near a right angle to its last trailer, another rig may never come
  level. A track that doubles back, as it does with a hitch past a right angle, isn't steered along.
- Any number of trailers is allowed, but the time grows with the cube of it. Following 30 m takes
  0.04 s with three, 1 s with 30 and half a minute with 100.

### The second try
If following would end stopped or lost, it tries again from the start, with any trailers. It makes
your moves, as far as each was driven. But each stretch is cut short where it comes level, or has its
last move lengthened until it does. If that completes every stretch, with the axle within 10 cm of
the track in every frame, you get that run, as `finished`. Otherwise you get the first try's run and
ending. Its limits are:

- It only has your steering, and corrects nothing. Reversing magnifies any difference, so it suits
  another rear overhang far better than another wheelbase or number of trailers.
- It's only made if the first try fails, even where it would have kept closer.
- The usual rules apply. A stretch whose end is already reached is skipped, however much a later one
  needed it, and a stop that's over 10 cm from a stretch's end is the end of the try.
- A lengthened move keeps its steering, though the track goes on straight. It has made no headway if
  it isn't level after twice the length of both rigs together.
- A tail that doubles back ends its stretch the first time that it comes level on the last approach.

## Judge the docking
`dock_Run_docking` measures a run's last frame. "Out" is square to the dock's line, toward the middle
of the last body's outline.

- `gap` is how far out the tail is from that line, and is negative if it's past it.
- `offset` is how far the tail is along the line from the dock's middle, to the left when facing out.
- `skew` is the angle from out to the last body's heading, from -pi to pi.
- `is_docked` says that the size of each is at most your tolerance for it. A tolerance that's
  negative or not finite is refused, as a `bad_tolerance` that names it.

## A stranger's file
Three things can still abort the viewer:

- Running out of memory. Nothing limits a run's frames, and one long move of an oddly proportioned
  rig can make a hundred million.
- An enum that's none of its constants, such as a direction of 7.
- A bug that trips either of the two run-time checks in `dock_Run_swept_ground`, described below.

To survive them, make every call on a run inside `dock_TRY`, with one heap that has a `limit`, as
the last of [the C tests](hosts/c/tests.c) does. If a call stops, all that was made with that heap
is gone. Nothing limits a call's time.

## What's proved, and what's tested
The proofs take the library's own geometry and equations of motion as given. So below, a distance, a
clear line or a path is as the library works it out. That it works them out rightly is only tested.

Proved, for every yard, rig and series of moves:

- **No contact.** In every frame, each body is at least 1 cm from every side of the yard and of every
  obstacle. That's at its full size, with its hitches and mirrors, except that a mirror and its arm
  pass over a low obstacle, so no clearance is measured between them, and they're never too near. In
  one step, no body moves more than half of its clearance. The tractor's rear axle starts inside the
  yard, and outside every solid obstacle. Nothing keeps the rig's own bodies apart but the hitch
  limits.
- **No jackknife.** In every frame, each hitch is within its limit, and the bodies are hitched
  together at those angles.
- **No false stop.** A move rolls as far as its leg says, with its steering. That's the whole
  distance, to the micrometer, unless one more micrometer would put the body that's named past its
  hitch's limit, or within 1 cm of the barrier that's named. There are two exceptions. A change of
  direction goes nowhere if it would come to such a stop within its first millimeter. And with
  `too_sudden`, even one micrometer is too long a step to check. That only a very odd rig gets that
  is only tested.
- **Honest mirrors and cameras.** A mirror's sight line clears the tractor and all of its trailers. A
  camera's starts at the tail of a trailer that has one, ends behind that trailer's rear edge, and
  clears every other body. A frame has at most one for each camera, in the trailers' order. The blind
  distance adds up just the steps in reverse that end with no sight line of either kind. That a line
  reaches the dock past the walls, and that none is missed, is only tested.
- **Fair count.** The count goes up by one where a frame in reverse is followed by a forward one,
  and nowhere else. A move adds one correction at most. A change of direction that's stopped within
  its first millimeter has driven 0, and adds no frame and no correction.
- **Faithful replay.** A replay has the same yard, tractor, start and moves, and the trailers asked
  for. Each move is driven again, so the rules above hold for it too. It's only refused if that rig
  can't start there.
- **Real following.** A followed run has the same yard, tractor and start, and the trailers asked
  for. No contact, No jackknife, Honest mirrors and cameras, and Fair count hold for its frames. It's
  only refused if that rig can't start there, and following always ends.
- **Honest finish.** A followed run never has more corrections than the original. A finished one got
  to within 10 cm of each stretch's end line, or past it, in order. Or else it's a copy of the
  original, with the cameras asked for. The original's own trailers always finish, whatever their
  cameras, if only by that copy. It isn't proved that a finished run kept near the track or ended near
  the original, or that a stopped or lost one had to be.
- **Docking.** A run is called docked just when the gap, offset and skew that it reports are within
  their tolerances. The call is refused just when a tolerance is bad, and names one that is.
- **Refusals.** A yard or a rig is refused just when a number is out of range or a shape is
  impossible, in one of the ways that [src/problem.stet](src/problem.stet) lists. A dock that can't
  be seen from the yard isn't one of them. A start is only refused if it's out of range, has too many
  hitch angles, or breaks No contact or No jackknife. A move is refused just when its distance or
  steering is out of range, and then changes nothing.
- **Frames.** In one step, no body moves more than 5 cm or turns more than 0.02 radians. No move
  changes an earlier frame.
- **Clearances.** Each clearance in a frame is that body's least gap, and is to the barrier that it
  names. A body's closest call is its least clearance in any frame, and the earliest if they tie.
- **No crash.** No index is out of range and no integer overflows. Given enough memory and valid
  enums, no call but `dock_Run_swept_ground` can abort, and every move ends.

No contact, No jackknife and Honest mirrors and cameras hold because each step and each sight line is
checked at run time, before it's kept. The proofs show that nothing gets past those checks, and that
no move is stopped by anything else.

Following and judging can only read the original, which the compiler checks, so they leave it as it
was. They use no clock or chance, so the same input gives the same answer.

The rest is only tested. The tests have cases worked out by hand, calls from C under the sanitizers,
[a slow model](tests/model.tests) on random yards, and [single steps of odd rigs and near a
stop](tests/steps.tests). They cover:

- The geometry: a gap, whether a line is clear, whether a point is in a polygon, how far a step
  moves a body, that a body has no more parts than it should, and that a mirror's arm isn't taken for
  a drawbar.
- The paths that the bodies take, and that nothing is touched and no limit passed between frames.
  Each step is also checked at run time, at its halfway point, for how far it has strayed and
  whether a hitch might pass its limit. Between frames, the hitch limits are tested to within
  0.0000001 radians.
- That a rig which meets a wall at a very shallow angle stops there, even at map coordinates.
- That a sight line runs from a mirror or a camera to the dock, within its view and past the walls,
  and that one is found when there is one. The mirror and camera views.
- **Cameras only look** and **No blinder,** by [worked cases](tests/cameras.tests) and
  [random runs](tests/random_following.tests): fitting or removing a camera changes no path, stop,
  clearance or swept ground, and fitting one never adds to the blind distance.
- **Whole sweep.** The swept ground has all that was passed over, and little else. It's only proved
  that merging cells into a row loses none and adds no others. Two things are checked at run time:
  that each coordinate fits the grid, and that each side of the outline leads to another.
- That each barrier has one closest call, nearest first. Each call is proved to be the least for the
  walls that it was measured against.
- A clearance's line, and which frame is shown after a distance.
- The rest of following, by [worked cases](tests/following.tests) and by
  [a slow referee](tests/referee.tests) on random runs: where the stretches and their end lines are,
  that each ends level and on its last lap, when it's stopped or lost, how close it keeps, how many
  legs it has, and that driving its moves again gives exactly its frames.
- **My own moves** and the second try, by [worked cases](tests/own_moves.tests) and
  [random runs](tests/random_following.tests): trailers that roll like the original's finish by its
  moves, and following finishes where a slow second try does. How near either keeps to the track is
  checked on every call, before it's used.
- The values of the gap, the offset and the skew.
- That a refused yard, rig or start names what's wrong with it.
