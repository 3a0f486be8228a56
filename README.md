# Backing Into the Dock

This is a library for C programs that show how a truck gets into an awkward loading dock. You give it
a yard, a tractor with its hinged trailers, and the steering. It rolls the rig at low speed, and stops
it before it touches anything or jackknifes. You get back the frames to play, the ground that was
swept, the closest clearances, what the mirrors show and the number of corrections. You can then try
the same maneuver with other trailers.

## Drive a rig
This program backs a semitrailer up to a dock, and then replays that with a shorter trailer. Lengths
are in meters, and angles are in radians, counterclockwise. Each body is measured from the middle of
its rear axle, with x ahead and y to the left.

```c
#include "dock.h"
#include <stdio.h>

static void report(const dock_Run *run) {
  dock_Leg leg = dock_Run_legs(run).data[0];
  dock_SweptGround swept = dock_Run_swept_ground(run);
  printf("Reversed %.2f m and swept %.0f square meters\n", leg.driven, swept.area);
  dock_drop_SweptGround(&swept);

  if (leg.stop.is_some) {
    dock_Text why = dock_Stop_message(&leg.stop.value);
    printf("  Stopped because %.*s\n", (int)why.size, why.data);
    dock_drop_Text(&why);
  }
}

int main(void) {
  // A list is its items, its size and a capacity of 0, which means that the items are yours.
  dock_Vec2F64 outline[] = {{-30, -15}, {30, -15}, {30, 15}, {-30, 15}};
  dock_Yard yard = {.outline = {outline, 4, 0}, .dock = {{-30, -2}, {-30, 2}}};

  dock_Mirror mirror = {.position = {4, 1.5}, .aim = 3.0, .field_of_view = 0.6};
  dock_Trailer trailer = {
      .body = {.wheelbase = 10, .front_overhang = 1, .rear_overhang = 3, .width = 2.5},
      .max_hitch_angle = 1.2,
  };
  dock_Rig rig = {
      .tractor = {
          .body = {.wheelbase = 4, .front_overhang = 1, .rear_overhang = 1, .width = 2.5},
          .max_steering = 0.7,
          .mirrors = {&mirror, 1, 0},
      },
      .trailers = {&trailer, 1, 0},
  };

  dock_RunOrProblem run = dock_Run_new(&yard, &rig, &(dock_Pose){.position = {0, 0}, .heading = 0});
  if (run.kind != dock_RunOrProblem_ok) return 1;

  dock_Move reverse = {.direction = dock_Direction_backward, .distance = 18, .steering = 0};
  if (dock_Run_drive(&run.ok, &reverse).kind == dock_LegOrProblem_ok) report(&run.ok);

  trailer.body.wheelbase = 8;
  dock_RunOrProblem replay = dock_Run_replay_with(&run.ok, (dock_TrailerSlice){&trailer, 1});
  if (replay.kind == dock_RunOrProblem_ok) {
    report(&replay.ok);
    dock_drop_Run(&replay.ok);
  }

  dock_drop_Run(&run.ok);
}
```

Save it as example.c in this folder. Then build the library, and compile and run the example:

```sh
stet release dock.stet --lib c -o out
cc -iquote out example.c out/libdock.a -pthread -lm -o out/example
out/example
```

It prints:

```text
Reversed 16.99 m and swept 88 square meters
  Stopped because trailer 1 is too near side 3 of the yard
Reversed 18.00 m and swept 86 square meters
```

[The viewer](hosts/c/viewer.c) is a fuller caller. It backs a semitrailer into a bay, and tries a
longer one with the same steering and then on the same track. Compile it in the same way, and give it
the name of an SVG file, in which it draws all three.

## The calls
| Call | What it gives | Free it with |
| --- | --- | --- |
| `dock_Run_new` | A rig parked in a yard | `dock_drop_Run` |
| `dock_Run_drive` | How far one move got, and what stopped it | |
| `dock_Run_replay_with` | A new run of the same moves, with other trailers | `dock_drop_Run` |
| `dock_Run_follow_with` | A new run on the same track, with other trailers, and how it ended | `dock_drop_Followed` |
| `dock_Run_docking` | The last frame's gap, offset and skew, and whether they're within your tolerances | |
| `dock_Run_frames` | Each moment's corners, clearances and sight lines to the dock | Borrowed |
| `dock_Run_legs` | What came of each move | Borrowed |
| `dock_Run_frame_at` | The frame to show after a distance | |
| `dock_Run_corrections` | The changes from reversing to driving forward | |
| `dock_Run_blind_distance` | How far it reversed with the dock in no mirror and no camera | |
| `dock_Run_mirror_views` | The ground that each mirror shows in a frame | `dock_drop_MirrorViewList` |
| `dock_Run_camera_views` | The ground that each camera shows in a frame | `dock_drop_CameraViewList` |
| `dock_Run_swept_ground` | The swept area, and its outline | `dock_drop_SweptGround` |
| `dock_Run_closest_by_body` | Each body's closest call | `dock_drop_ClosestList` |
| `dock_Run_closest_by_barrier` | The closest call with each obstacle and side of the yard | `dock_drop_ClosestList` |

What's borrowed lasts until the run is next driven or dropped. out/dock.h describes every field, and
[NOTES.md](NOTES.md) has the finer rules.

**Stops.** The rig stops 1 cm short of an obstacle or a side of the yard, or at a hitch's limit. That
cuts one move short, and the next move starts from there. The rig can't hit itself, so only the hitch
limit keeps a trailer off the cab.

**Refusals.** Bad input comes back as a problem that `dock_Problem_message` explains. Each number has
a range, far wider than a real vehicle needs, which [src/problem.stet](src/problem.stet) lists. A
start is refused if it's outside the yard, in a solid obstacle, within 1 cm of a barrier or past a
hitch's limit.

**Measures.** No point of the rig moves more than 5 cm between frames. Clearances are measured at the
frames, so the true closest can be a few millimeters less. The swept ground counts bodies and
drawbars, but not mirrors, and errs on the large side by a few centimeters all around.

**Docking.** The *tail* is the middle of the last body's rear edge, and "out" is square to the dock's
line, toward the middle of that body. The `gap` is how far out the tail is, and is negative past the
line. The `offset` is how far it is from the dock's middle, to the left when facing out. The `skew` is
the angle from out to the body's heading. A tolerance that's negative or not finite is refused.

**Mirrors and cameras.** The dock is visible if any part of it shows. Every body hides it, and so do
the yard's outline and any obstacle that isn't low. It doesn't show from within 2 cm of its own line,
so the last step up to a wall can be blind. To fit a camera at the middle of a trailer's rear edge,
set that trailer's `camera`, with an `aim` of pi to look straight back. A frame lists the cameras'
lines in `camera_sight_lines`, apart from the mirrors' `sight_lines`. The first trailer is 1.

## Try other trailers
A replay repeats your steering blindly, and tries each move's whole distance, even one that was cut
short the first time. Its trailers start at the same hitch angles, and any extra ones start straight.
It's refused if they don't fit there.

`dock_Run_follow_with` starts in the same way, but keeps the new rig on your track. It cuts your run
into *stretches* at each change of direction. A stretch's *track* is the path of the middle of the
last axle, continued straight past both ends. A reverse stretch ends when the tail is within 1 cm of
level with where yours ended, and a forward one goes by the tractor's rear axle. A stretch whose end
is already reached is skipped, however much a later one needed it.

You get the first of these runs that finishes, or else the steered one:

1. **Your own moves,** each as far as it was driven, if they keep within 1 cm of the track. Trailers
   that roll like yours finish by your moves if nothing stops them, with the two exceptions that
   [NOTES.md](NOTES.md) gives under My own moves.
2. **A copy of your run,** with any stops that it had, if the trailers are your own or differ only in
   their cameras. It has the cameras that you asked for.
3. **New steering,** which the library chooses every half meter.
4. **A second try** with your steering, in which each stretch is cut short or lengthened until it's
   level. It has to keep within 10 cm of the track.

The run works like any other. It has at most as many legs as yours, plus two per meter driven. With
it comes an `ending`, which `dock_Ending_message` puts in words.

| Ending | When |
| --- | --- |
| `finished` | Every stretch was completed |
| `stopped` | The rig was stopped more than 10 cm from a stretch's end. It has the stretch, from 0, and the reason |
| `lost` | A move left the axle over 1 m from the track, or the rig made no headway. It has the stretch |

**Finished doesn't mean docked.** A rig of another length starts each stretch with its axle somewhere
else, which on a bend can be well off the track. So judge the docking too.

**Stopped or lost doesn't mean that no driver could do it.**

- New steering doesn't go around obstacles, or pull forward to try again. The tractor goes wherever
  the track needs it, which can be wide of your path.
- A bend may need more lock or hitch angle than the new rig has, or come on too quickly for it. That's
  likeliest when reversing several trailers, or one that's shorter than about a meter.
- If your tractor ends near a right angle to its last trailer, another rig may never come level. A
  track that doubles back, as it does with a hitch past a right angle, can't be steered along anew.
- The second try corrects nothing, and reversing magnifies any difference. So it suits another rear
  overhang far better than another wheelbase or number of trailers.

## Size, time and a stranger's file
One move may be up to 1 km. Nothing limits how many trailers, mirrors, obstacles or moves there are,
or how long a call takes. With three trailers and 1,000 edges in the yard, 1 km takes a few seconds
each to drive, to sweep and to list the closest calls by barrier, in about 50 MB. Following it takes
three or four times as long as driving it, and a second try about twice as long as driving it. The
time to steer grows with the cube of the number of trailers, so 30 m takes 0.04 s with three, 1 s with
30 and half a minute with 100.

Three things can abort your program:

- It can run out of memory. One long move of an oddly proportioned rig can make a hundred million
  frames.
- It can pass an enum that's none of its constants, such as a direction of 7.
- A bug could trip one of the two run-time checks in `dock_Run_swept_ground`.

To survive them, make every call on a run inside `dock_TRY`, with one heap that has a `limit`, as the
last of [the C tests](hosts/c/tests.c) does. If a call stops, all that was made with that heap is gone.

## What's proved, and what's only tested
The proofs take the library's own geometry and equations of motion as given. They also assume that
each claim, and the code that it calls, returns, which `stet release` lists under "Assumed". These are
proved for every yard, rig and series of moves:

- **No contact and no jackknife.** In every frame, each body is at least 1 cm from every barrier,
  though a mirror may pass over a low one, and each hitch is within its limit. No step uses over half
  of a body's clearance, or moves it more than 5 cm.
- **No false stop.** A move goes its whole distance, unless one more micrometer would be too near a
  barrier, past a hitch's limit or too sudden to check. A change of direction goes nowhere instead if
  that would happen within a millimeter.
- **Honest mirrors and cameras.** No sight line goes through a body, and the blind distance adds up
  just the steps in reverse that end with no sight line.
- **Fair count.** The count goes up by one just where a frame in reverse is followed by a forward one.
- **Replays and following.** Both keep your yard, tractor and start, and are only refused if the new
  rig can't start there. A replay drives each of your moves. Following always ends, never has more
  corrections than your run, and always finishes with your own trailers. A finished run is a copy of
  yours, or got to within 10 cm of each stretch's end line, or past it, in order.
- **Answers.** A clearance is its body's least gap, and a body's closest call is its least clearance.
  A run is called docked just when its three measures are within your tolerances. A yard, a rig, a
  move or a tolerance is refused just when it's out of range or has one of the impossible shapes that
  src/problem.stet lists.
- **No crash.** Given enough memory and valid enums, no call but `dock_Run_swept_ground` can abort.

Each step and each sight line is checked as it's made, and the proofs show that nothing gets past
those checks. How near your own moves or a second try keep to the track is also checked on every call.

The rest is only tested, by cases worked out by hand, by calls from C, and on random runs against
[a slow model](tests/model.tests) and [a slow referee](tests/referee.tests). That includes:

- The geometry and the paths are right, and nothing is touched and no limit is passed between frames.
- A sight line reaches the dock past the walls, none is missed, and the views are right.
- The swept ground has all that was passed over, and little else.
- Cameras change no driving, and never add to the blind distance.
- Following finds the right stretches, keeps close to the track, and finishes by your own moves or by
  a second try where it should. Driving its moves again gives exactly its frames.
- The gap, the offset, the skew and the list of closest calls by barrier are right, and a refusal
  names what's wrong.
- Only a very odd rig is too sudden to check.

To check all of this, run `stet prove --thorough`, and then `stet test --thorough --scripts`.
