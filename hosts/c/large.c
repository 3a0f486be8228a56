// Runs the longest move through every call, with a road train in a yard that has 1,000 edges, and
// prints how long each takes. The yard is at map coordinates, where rounding is at its worst.
#include "dock.h"

#include <assert.h>
#include <math.h>
#include <stdio.h>
#include <time.h>

enum { side_count = 200, crate_count = 200, trailer_count = 3 };

static const dock_Vec2F64 center = {-9999000, 9999000};

static dock_Vec2F64 around(dock_Vec2F64 middle, double radius, double turns) {
  double angle = 2 * M_PI * turns;
  return (dock_Vec2F64){middle.x + radius * cos(angle), middle.y + radius * sin(angle)};
}

// Prints the processor time since the last call.
static void lap(const char *name) {
  static clock_t last;
  printf("%-20s %6.0f ms\n", name, 1000.0 * (clock() - last) / CLOCKS_PER_SEC);
  last = clock();
}

int main(void) {
  // The rig drives around a circle of radius 150, between the outline and a ring of crates.
  static dock_Vec2F64 outline[side_count], corners[crate_count][4];
  static dock_Obstacle crates[crate_count];
  for (int i = 0; i < side_count; i++) outline[i] = around(center, 165, (double)i / side_count);
  for (int i = 0; i < crate_count; i++) {
    dock_Vec2F64 middle = around(center, 145, (double)i / crate_count);
    for (int k = 0; k < 4; k++) corners[i][k] = around(middle, 1, k / 4.0);
    crates[i] = (dock_Obstacle){.corners = {corners[i], 4, 0}};
  }
  dock_Yard yard = {
      .outline = {outline, side_count, 0},
      .obstacles = {crates, crate_count, 0},
      .dock = {outline[0], outline[1]},
  };

  dock_Mirror mirrors[] = {
      {.position = {4, 1.5}, .aim = M_PI, .field_of_view = 2},
      {.position = {4, -1.5}, .aim = M_PI, .field_of_view = 2},
  };
  dock_Body body = {.wheelbase = 4, .front_overhang = 1, .rear_overhang = 1, .width = 2.5};
  dock_Trailer trailers[trailer_count];
  for (int i = 0; i < trailer_count; i++) {
    trailers[i] = (dock_Trailer){.body = body, .max_hitch_angle = 1.2};
    trailers[i].body.wheelbase = 10;
  }
  dock_Rig rig = {
      .tractor = {.body = body, .max_steering = 0.7, .mirrors = {mirrors, 2, 0}},
      .trailers = {trailers, trailer_count, 0},
  };

  dock_RunOrProblem made = dock_Run_new(&yard, &rig, &(dock_Pose){.position = around(center, 150, -0.25)});
  assert(made.kind == dock_RunOrProblem_ok);
  dock_Run *run = &made.ok;
  lap("new");

  dock_LegOrProblem leg = dock_Run_drive(run, &(dock_Move){.distance = 1000, .steering = atan(4.0 / 150)});
  assert(leg.kind == dock_LegOrProblem_ok && leg.ok.driven == 1000);
  lap("drive");

  // The ring goes from the last trailer's inner wheel to the tractor's outer front corner. Its straight
  // start adds a little.
  dock_SweptGround swept = dock_Run_swept_ground(run);
  double inner = sqrt(150 * 150 - 3 * 10 * 10) - 1.25, outer = hypot(151.25, 5);
  double ring = M_PI * (outer * outer - inner * inner);
  assert(swept.area > ring && swept.area < ring * 1.03);
  dock_drop_SweptGround(&swept);
  lap("swept_ground");

  dock_ClosestList calls = dock_Run_closest_by_barrier(run);
  assert(calls.size == side_count + crate_count && fabs(calls.data[0].clearance.gap - (inner - 146)) < 0.003);
  dock_drop_ClosestList(&calls);
  lap("closest_by_barrier");

  calls = dock_Run_closest_by_body(run);
  assert(fabs(calls.data[trailer_count].clearance.gap - (inner - 146)) < 0.003);
  dock_drop_ClosestList(&calls);
  lap("closest_by_body");

  for (int at = 0; at < 1000; at++) {
    dock_MirrorViewListOrProblem views = dock_Run_mirror_views(run, dock_Run_frame_at(run, at));
    assert(views.kind == dock_MirrorViewListOrProblem_ok && views.ok.data[0].corners.size >= 3);
    dock_drop_MirrorViewList(&views.ok);
  }
  lap("1,000 mirror_views");

  dock_RunOrProblem replay = dock_Run_replay_with(run, (dock_TrailerSlice){trailers, 1});
  assert(replay.kind == dock_RunOrProblem_ok && dock_Run_legs(&replay.ok).data[0].driven == 1000);
  lap("replay_with");

  dock_drop_Run(&replay.ok);

  // From here on, each trailer has a camera, and a drawbar that leaves the one ahead of it uncovered.
  for (int i = 0; i < trailer_count; i++) {
    trailers[i].camera = (dock_CameraOrNone){.is_some = true, .value = {.aim = M_PI, .field_of_view = 3}};
    trailers[i].body.front_overhang = -3;
  }
  replay = dock_Run_replay_with(run, (dock_TrailerSlice){trailers, trailer_count});
  assert(replay.kind == dock_RunOrProblem_ok && dock_Run_legs(&replay.ok).data[0].driven == 1000);
  assert(dock_Run_frames(&replay.ok).data[dock_Run_frame_at(&replay.ok, 300)].camera_sight_lines.size > 0);
  lap("replay with cameras");

  for (int at = 0; at < 1000; at++) {
    dock_CameraViewListOrProblem views = dock_Run_camera_views(&replay.ok, dock_Run_frame_at(&replay.ok, at));
    assert(views.kind == dock_CameraViewListOrProblem_ok && views.ok.size == trailer_count);
    for (int i = 0; i < trailer_count; i++) assert(views.ok.data[i].corners.size >= 3);
    dock_drop_CameraViewList(&views.ok);
  }
  lap("1,000 camera_views");

  dock_drop_Run(&replay.ok);

  trailers[trailer_count - 1].body.wheelbase = 8;
  dock_FollowedOrProblem followed = dock_Run_follow_with(run, (dock_TrailerSlice){trailers, trailer_count});
  assert(followed.kind == dock_FollowedOrProblem_ok && followed.ok.ending.kind == dock_Ending_finished);
  assert(dock_Run_legs(&followed.ok.run).size > 1990 && dock_Run_legs(&followed.ok.run).size <= 2000);
  lap("follow_with");

  dock_DockingOrProblem docking = dock_Run_docking(&followed.ok.run, &(dock_Tolerances){0});
  assert(docking.kind == dock_DockingOrProblem_ok && !docking.ok.is_docked);
  lap("docking");

  dock_drop_Followed(&followed.ok);
  dock_drop_Run(run);
}
