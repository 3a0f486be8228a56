# Backing Into the Dock

A library for C programs that moves a tractor and its hinged trailers through a tight yard. You give
it the yard, the rig and the steering. It stops the rig before it touches anything or jackknifes,
and gives back the frames to play, the ground swept, the closest clearances, what each mirror shows
and the number of corrections. The same steering can then be replayed with other trailers.

## Run the demo
```sh
stet release dock.stet --lib c -o out
cc -iquote out hosts/c/viewer.c out/libdock.a -pthread -lm -o out/viewer
out/viewer out/maneuver.svg
```

[The viewer](hosts/c/viewer.c) backs a semitrailer into a bay, and tries the same steering with a
longer one. It says how each went, and draws both in out/maneuver.svg.

## Call it
Lengths are in meters, and angles are in radians, counterclockwise. Each body is measured from the
middle of its rear axle, with x ahead and y to the left. Compile this as the viewer is compiled:

```c
#include "dock.h"
#include <stdio.h>

int main(void) {
  // A list is its items, its size and a capacity of 0, which means that the items are yours.
  dock_Vec2F64 outline[] = {{-30, -15}, {30, -15}, {30, 15}, {-30, 15}};
  dock_Yard yard = {.outline = {outline, 4, 0}, .dock = {{-30, -2}, {-30, 2}}};

  dock_Mirror mirror = {.position = {4, 1.5}, .aim = 3.0, .field_of_view = 0.6};
  dock_Trailer trailer = {
      .body = {.wheelbase = 10, .front_overhang = 1, .rear_overhang = 3, .width = 2.5},
      .max_hitch_angle = 1.2,
  };
  dock_Rig rig = {
      .tractor = {
          .body = {.wheelbase = 4, .front_overhang = 1, .rear_overhang = 1, .width = 2.5},
          .max_steering = 0.7,
          .mirrors = {&mirror, 1, 0},
      },
      .trailers = {&trailer, 1, 0},
  };

  dock_RunOrProblem run = dock_Run_new(&yard, &rig, &(dock_Pose){.position = {0, 0}, .heading = 0});
  if (run.kind != dock_RunOrProblem_ok) return 1;

  dock_Move reverse = {.direction = dock_Direction_backward, .distance = 50, .steering = 0};
  dock_LegOrProblem leg = dock_Run_drive(&run.ok, &reverse);
  if (leg.kind == dock_LegOrProblem_ok && leg.ok.stop.is_some) {
    dock_Text why = dock_Stop_message(&leg.ok.stop.value);
    printf("Stopped after %.2f m: %.*s\n", leg.ok.driven, (int)why.size, why.data);
    dock_drop_Text(&why);
  }

  dock_drop_Run(&run.ok);
}
```

It prints:

```text
Stopped after 16.99 m: trailer 1 is too near side 3 of the yard
```

| Call | What it gives | Free it with |
| --- | --- | --- |
| `dock_Run_new` | A rig parked in a yard | `dock_drop_Run` |
| `dock_Run_drive` | How far one move got, and what stopped it | |
| `dock_Run_replay_with` | A new run of the same moves, with other trailers | `dock_drop_Run` |
| `dock_Run_frames` | Each moment's corners, clearances and sight lines to the dock | Borrowed |
| `dock_Run_legs` | What came of each move | Borrowed |
| `dock_Run_frame_at` | The frame to show after a distance | |
| `dock_Run_corrections` | The changes from reversing to driving forward | |
| `dock_Run_blind_distance` | How far it reversed with the dock in no mirror | |
| `dock_Run_mirror_views` | The ground that each mirror shows in a frame | `dock_drop_MirrorViewList` |
| `dock_Run_swept_ground` | The swept area, and its outline | `dock_drop_SweptGround` |
| `dock_Run_closest_by_body` | Each body's closest call | `dock_drop_ClosestList` |
| `dock_Run_closest_by_barrier` | The closest call with each obstacle and side of the yard | `dock_drop_ClosestList` |

What's borrowed lasts until the run is next driven or dropped. A number that makes no sense, such as
NaN or a width of 0, comes back as a problem that `dock_Problem_message` explains. out/dock.h
describes every field, and [NOTES.md](NOTES.md) has the finer rules.

One move may be up to 1 km. With three trailers and 1,000 edges in the yard, that takes a few
seconds each to drive, to sweep and to list the closest calls by barrier, in about 50 MB.

## What's proved, and what's tested
Proved, for every yard, rig and series of moves, of any call that returns:

- **No contact.** In every frame, each body at its full size measures at least 1 cm from every side
  of the yard and of every obstacle. From one frame to the next, it measures a move of no more than
  half of its clearance.
- **No jackknife.** In every frame, each hitch is within its limit.
- **Honest mirrors.** Every sight line measures clear of the tractor and all of its trailers.
- **Fair count.** The count goes up by one where a frame in reverse is followed by a forward one,
  and nowhere else. A move adds one correction at most.
- **Faithful replay.** A replay has the same yard, tractor and moves, and the trailers asked for.
  All of these rules hold for it too.
- A move is refused just when its distance or steering is out of range, and then changes nothing.
  No move changes an earlier frame. One that's cut short always gives a reason.
- Each body's closest call is the least of its clearances in any frame.

The first three hold because each step and each sight line is checked at run time, before it's kept.
The proofs show that nothing gets past those checks. The geometry that does the measuring is only
tested.

The rest is only tested too, with cases worked out by hand, from C under the sanitizers, and against
[a slow model](tests/model.tests) on random yards:

- The paths that the bodies take, and that nothing is touched and no limit passed between frames.
- That the rig starts inside the yard and outside every obstacle, and a replay where its run did.
- **No false stop.** The rig stops only when it's really at a barrier or a hitch's limit.
- That a sight line runs from a mirror to the dock, within its view and past the walls, and that one
  is found when there is one. The mirror views and the blind distance.
- **Whole sweep.** The swept ground has all that was passed over, and little else.
- The closest calls by barrier, and the refusal of a yard or a rig that makes no sense.

Indexes, integer arithmetic and the enums that C passes in are checked at run time. A failed check
aborts the process, as running out of memory does.
