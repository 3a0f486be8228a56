// Tests the library through its C header, as a viewer would use it.
#include "dock.h"

#include <math.h>
#include <stdio.h>
#include <stdlib.h>
#include <string.h>

#define CHECK(condition) \
  do { \
    if (!(condition)) { \
      fprintf(stderr, "%s:%d: failed: %s\n", __FILE__, __LINE__, #condition); \
      exit(1); \
    } \
  } while (0)

// Lends a C array to the library as a list.
#define LIST(array) {array, sizeof array / sizeof *array, 0}

static dock_Vec2F64 outline[] = {{-30, -40}, {60, -40}, {60, 40}, {-30, 40}};
static const dock_Yard yard = {.outline = LIST(outline), .dock = {{-30, -2}, {-30, 2}}};

static dock_Mirror mirrors[] = {
    {.position = {4, 1.5}, .aim = M_PI - 0.2, .field_of_view = 0.6},
    {.position = {4, -1.5}, .aim = M_PI + 0.2, .field_of_view = 0.6},
};
static dock_Trailer trailers[] = {{
    .body = {.wheelbase = 10, .front_overhang = 1, .rear_overhang = 3, .width = 2.5},
    .max_hitch_angle = 1.2,
}};
static const dock_Rig rig = {
    .tractor = {
        .body = {.wheelbase = 4, .front_overhang = 1, .rear_overhang = 1, .width = 2.5},
        .max_steering = 0.7,
        .mirrors = LIST(mirrors),
    },
    .trailers = LIST(trailers),
};

static dock_Run park_at(double x, double hitch_angle) {
  dock_Pose start = {.position = {x, 0}, .hitch_angles = {&hitch_angle, 1, 0}};
  dock_RunOrProblem made = dock_Run_new(&yard, &rig, &start);
  CHECK(made.kind == dock_RunOrProblem_ok);
  return made.ok;
}

static dock_Leg drive(dock_Run *run, dock_Direction direction, double distance, double steering) {
  dock_Move move = {.direction = direction, .distance = distance, .steering = steering};
  dock_LegOrProblem leg = dock_Run_drive(run, &move);
  CHECK(leg.kind == dock_LegOrProblem_ok);
  return leg.ok;
}

// Compares a message, and frees it.
static bool says(dock_Text text, const char *expected) {
  bool is_same = text.size == strlen(expected) && memcmp(text.data, expected, text.size) == 0;
  dock_drop_Text(&text);
  return is_same;
}

static void test_stops_before_the_wall(void) {
  dock_Run run = park_at(0, 0);
  dock_Leg leg = drive(&run, dock_Direction_backward, 50, 0);
  CHECK(fabs(leg.driven - (17 - dock_stopping_gap)) < 1e-5);
  CHECK(leg.stop.is_some && leg.stop.value.kind == dock_Stop_too_near);
  CHECK(says(dock_Stop_message(&leg.stop.value), "trailer 1 is too near side 3 of the yard"));

  dock_FrameSlice frames = dock_Run_frames(&run);
  CHECK(frames.data[frames.size - 1].stance.bodies.data[1].corners.data[0].x > -30);
  CHECK(dock_Run_legs(&run).size == 1);
  dock_drop_Run(&run);
}

static void test_stops_before_a_jackknife(void) {
  dock_Run run = park_at(30, 0);
  dock_Leg leg = drive(&run, dock_Direction_backward, 50, 0.5);
  CHECK(leg.stop.is_some && leg.stop.value.kind == dock_Stop_hitch_limit);
  CHECK(leg.stop.value.hitch_limit == 1);
  dock_drop_Run(&run);
}

static void test_counts_corrections(void) {
  dock_Run run = park_at(0, 0);
  drive(&run, dock_Direction_forward, 2, 0);
  drive(&run, dock_Direction_backward, 2, 0);
  CHECK(dock_Run_corrections(&run) == 0);
  drive(&run, dock_Direction_forward, 1, 0.2);
  drive(&run, dock_Direction_forward, 1, -0.2);
  CHECK(dock_Run_corrections(&run) == 1);
  dock_drop_Run(&run);
}

static void test_a_swung_trailer_blinds_one_mirror(void) {
  dock_Run run = park_at(0, 0.1);
  dock_FrameSlice frames = dock_Run_frames(&run);
  dock_SightLineList lines = frames.data[0].sight_lines;
  CHECK(lines.size == 1 && lines.data[0].mirror == 1);

  dock_MirrorViewListOrProblem views = dock_Run_mirror_views(&run, 0);
  CHECK(views.kind == dock_MirrorViewListOrProblem_ok && views.ok.size == 2);
  CHECK(views.ok.data[0].corners.size >= 3);
  dock_drop_MirrorViewList(&views.ok);

  views = dock_Run_mirror_views(&run, frames.size);
  CHECK(views.kind == dock_MirrorViewListOrProblem_failed);
  CHECK(views.failed.kind == dock_Problem_no_such_frame);
  dock_drop_Run(&run);
}

static void test_a_camera_shows_the_dock_only_once_it_is_fitted(void) {
  dock_Run run = park_at(0, 0);
  CHECK(dock_Run_frames(&run).data[0].camera_sight_lines.size == 0);

  dock_Trailer fitted = trailers[0];
  fitted.camera = (dock_CameraOrNone){.is_some = true, .value = {.aim = M_PI, .field_of_view = 2}};
  dock_RunOrProblem replay = dock_Run_replay_with(&run, (dock_TrailerSlice){&fitted, 1});
  CHECK(replay.kind == dock_RunOrProblem_ok);
  const dock_Frame *frame = dock_Run_frames(&replay.ok).data;
  CHECK(frame->sight_lines.size == 2 && frame->camera_sight_lines.size == 1);
  CHECK(frame->camera_sight_lines.data[0].trailer == 1);

  dock_CameraViewListOrProblem views = dock_Run_camera_views(&replay.ok, 0);
  CHECK(views.kind == dock_CameraViewListOrProblem_ok && views.ok.size == 1);
  CHECK(views.ok.data[0].trailer == 1 && views.ok.data[0].corners.data[0].x == -13);
  dock_drop_CameraViewList(&views.ok);
  dock_drop_Run(&replay.ok);

  fitted.camera.value.aim = NAN;
  replay = dock_Run_replay_with(&run, (dock_TrailerSlice){&fitted, 1});
  CHECK(replay.kind == dock_RunOrProblem_failed && replay.failed.kind == dock_Problem_out_of_range);
  CHECK(replay.failed.out_of_range.quantity == dock_Quantity_camera_aim);
  CHECK(replay.failed.out_of_range.index == 1);
  dock_drop_Run(&run);
}

static void test_sweeps_a_strip(void) {
  dock_Run run = park_at(0, 0);
  drive(&run, dock_Direction_forward, 22, 0);
  dock_SweptGround swept = dock_Run_swept_ground(&run);
  CHECK(swept.area >= 40 * 2.5 && swept.area <= 40.06 * 2.56);
  CHECK(swept.rings.size == 1 && swept.rings.data[0].corners.size == 4);
  dock_drop_SweptGround(&swept);
  dock_drop_Run(&run);
}

static void test_reports_closest_clearances(void) {
  dock_Run run = park_at(0, 0);
  drive(&run, dock_Direction_backward, 15, 0);
  dock_ClosestList bodies = dock_Run_closest_by_body(&run);
  CHECK(bodies.size == 2 && fabs(bodies.data[1].clearance.gap - 2) < 1e-9);
  dock_ClosestList barriers = dock_Run_closest_by_barrier(&run);
  CHECK(barriers.size == 4 && barriers.data[0].clearance.barrier.outline_side == 3);
  dock_drop_ClosestList(&bodies);
  dock_drop_ClosestList(&barriers);
  dock_drop_Run(&run);
}

static void test_a_replay_outlives_its_run(void) {
  dock_Run run = park_at(0, 0);
  CHECK(!drive(&run, dock_Direction_backward, 16, 0).stop.is_some);

  dock_Trailer longer = trailers[0];
  longer.body.wheelbase += 2;
  dock_RunOrProblem replay = dock_Run_replay_with(&run, (dock_TrailerSlice){&longer, 1});
  dock_drop_Run(&run);

  CHECK(replay.kind == dock_RunOrProblem_ok);
  dock_LegSlice legs = dock_Run_legs(&replay.ok);
  CHECK(legs.size == 1 && legs.data[0].stop.is_some && fabs(legs.data[0].driven - 14.99) < 1e-5);
  CHECK(dock_Run_frame_at(&replay.ok, 16) == (int64_t)dock_Run_frames(&replay.ok).size - 1);
  dock_drop_Run(&replay.ok);
}

static void test_a_followed_run_outlives_its_original_and_can_be_driven_on(void) {
  dock_Run run = park_at(0, 0);
  drive(&run, dock_Direction_backward, 50, 0);
  size_t frame_count = dock_Run_frames(&run).size;

  dock_Trailer shorter = trailers[0];
  shorter.body.wheelbase -= 2;
  dock_FollowedOrProblem followed = dock_Run_follow_with(&run, (dock_TrailerSlice){&shorter, 1});
  CHECK(dock_Run_frames(&run).size == frame_count && dock_Run_legs(&run).size == 1);
  dock_drop_Run(&run);

  CHECK(followed.kind == dock_FollowedOrProblem_ok && followed.ok.ending.kind == dock_Ending_finished);
  dock_Tolerances within = {.gap = 0.1, .offset = 0.1, .skew = 0.02};
  dock_DockingOrProblem docking = dock_Run_docking(&followed.ok.run, &within);
  CHECK(docking.kind == dock_DockingOrProblem_ok && docking.ok.is_docked);

  drive(&followed.ok.run, dock_Direction_forward, 1, 0);
  docking = dock_Run_docking(&followed.ok.run, &within);
  CHECK(!docking.ok.is_docked && fabs(docking.ok.gap - 1.01) < 0.01);
  dock_drop_Followed(&followed.ok);
}

static void test_following_says_where_it_was_stopped(void) {
  dock_Run run = park_at(0, 0);
  drive(&run, dock_Direction_backward, 5, 0);
  drive(&run, dock_Direction_forward, 30, 0.2);

  dock_Trailer huge = trailers[0];
  huge.body.front_overhang = 45;
  dock_FollowedOrProblem followed = dock_Run_follow_with(&run, (dock_TrailerSlice){&huge, 1});
  CHECK(followed.kind == dock_FollowedOrProblem_ok && followed.ok.ending.kind == dock_Ending_stopped);
  CHECK(followed.ok.ending.stopped.stretch == 1);
  CHECK(followed.ok.ending.stopped.reason.kind == dock_Stop_too_near);
  dock_drop_Followed(&followed.ok);
  dock_drop_Run(&run);
}

static void test_bad_input_is_a_problem_and_not_a_crash(void) {
  dock_RunOrProblem made = dock_Run_new(&yard, &(dock_Rig){0}, &(dock_Pose){0});
  CHECK(made.kind == dock_RunOrProblem_failed);
  CHECK(says(dock_Problem_message(&made.failed), "wheelbase [0] must be from 0.1 to 100"));

  made = dock_Run_new(&(dock_Yard){0}, &rig, &(dock_Pose){0});
  CHECK(made.kind == dock_RunOrProblem_failed && made.failed.kind == dock_Problem_outline_too_short);

  dock_Run run = park_at(0, 0);
  dock_LegOrProblem leg = dock_Run_drive(&run, &(dock_Move){.distance = NAN});
  CHECK(leg.kind == dock_LegOrProblem_failed && leg.failed.kind == dock_Problem_out_of_range);
  CHECK(drive(&run, dock_Direction_forward, 1, 0).driven == 1);

  dock_Trailer flat = trailers[0];
  flat.body.width = 0;
  dock_FollowedOrProblem followed = dock_Run_follow_with(&run, (dock_TrailerSlice){&flat, 1});
  CHECK(followed.kind == dock_FollowedOrProblem_failed && followed.failed.kind == dock_Problem_out_of_range);

  dock_DockingOrProblem docking = dock_Run_docking(&run, &(dock_Tolerances){.offset = NAN});
  CHECK(docking.kind == dock_DockingOrProblem_failed && docking.failed.kind == dock_Problem_bad_tolerance);
  CHECK(docking.failed.bad_tolerance == dock_Tolerance_offset);
  dock_drop_Run(&run);
}

// These two abort a viewer that doesn't use dock_TRY, so README.md tells it to.
static void test_try_survives_a_bad_enum_and_a_lack_of_memory(void) {
  const dock_Move moves[] = {{.direction = 7, .distance = 1}, {.distance = 1000, .steering = 0.25}};
  const int statuses[] = {dock_PANICKED, dock_OUT_OF_MEMORY};
  for (volatile int i = 0; i < 2; i++) {
    static dock_Heap heap;
    static dock_RunOrProblem made;
    heap = (dock_Heap){.limit = 1 << 20};
    CHECK(dock_TRY(&heap, made = dock_Run_new(&yard, &rig, &(dock_Pose){0})) == dock_RETURNED);
    CHECK(made.kind == dock_RunOrProblem_ok);
    CHECK((int)dock_TRY(&heap, dock_Run_drive(&made.ok, &moves[i])) == statuses[i]);
  }
}

int main(void) {
  test_stops_before_the_wall();
  test_stops_before_a_jackknife();
  test_counts_corrections();
  test_a_swung_trailer_blinds_one_mirror();
  test_a_camera_shows_the_dock_only_once_it_is_fitted();
  test_sweeps_a_strip();
  test_reports_closest_clearances();
  test_a_replay_outlives_its_run();
  test_a_followed_run_outlives_its_original_and_can_be_driven_on();
  test_following_says_where_it_was_stopped();
  test_bad_input_is_a_problem_and_not_a_crash();
  test_try_survives_a_bad_enum_and_a_lack_of_memory();
  puts("The C tests passed.");
}
