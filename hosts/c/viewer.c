// A small viewer. It backs a semitrailer into a bay, and tries a longer trailer with the same
// steering, and then on the same track. It says how each went, and draws them in an SVG file. It
// also says what a camera would save on the first.
#include "dock.h"

#include <math.h>
#include <stdio.h>
#include <stdlib.h>

#define COUNT(array) (sizeof array / sizeof *array)

// Lends a C array to the library as a list.
#define LIST(array) {array, COUNT(array), 0}

typedef dock_Vec2F64 Point;

// ---- The maneuver ----

static Point outline[] = {{-32, 0}, {12, 0}, {12, 36}, {-32, 36}};
static Point left_trailer[] = {{-5.9, 0}, {-3.35, 0}, {-3.35, 8}, {-5.9, 8}};
static Point right_trailer[] = {{2.7, 0}, {5.25, 0}, {5.25, 13.6}, {2.7, 13.6}};
static Point island[] = {{-32, 16}, {-12, 16}, {-10, 18}, {-10, 20}, {-12, 22}, {-32, 22}};
static Point lamp_post[] = {{4.2, 18.5}};
static dock_Obstacle obstacles[] = {
    {.corners = LIST(left_trailer)},
    {.corners = LIST(right_trailer)},
    {.corners = LIST(island), .is_low = true},
    {.corners = LIST(lamp_post)},
};
static const dock_Yard yard = {
    .outline = LIST(outline),
    .obstacles = LIST(obstacles),
    .dock = {.from = {-1.6, 0}, .to = {1.6, 0}},
};

static dock_Mirror mirrors[] = {
    {.position = {4.3, 1.5}, .aim = M_PI - 0.35, .field_of_view = 0.9},
    {.position = {4.3, -1.5}, .aim = M_PI + 0.35, .field_of_view = 0.9},
};
static dock_Trailer usual[] = {{
    .body = {.wheelbase = 10.2, .front_overhang = 1.0, .rear_overhang = 2.4, .width = 2.55},
    .max_hitch_angle = 1.3,
}};
static const dock_Trailer longer[] = {{
    .body = {.wheelbase = 11.4, .front_overhang = 1.0, .rear_overhang = 3.7, .width = 2.6},
    .max_hitch_angle = 1.3,
}};
static const dock_Rig rig = {
    .tractor = {
        .body = {.wheelbase = 3.9, .front_overhang = 1.3, .rear_overhang = 0.9, .width = 2.5,
                 .hitch_offset = -0.3},
        .max_steering = 0.7,
        .mirrors = LIST(mirrors),
    },
    .trailers = LIST(usual),
};

static double start_angles[] = {0.1672};
static const dock_Pose start = {
    .position = {-22.91, 28.38},
    .heading = 3.1905,
    .hitch_angles = LIST(start_angles),
};

static const dock_Move moves[] = {
    {.direction = dock_Direction_backward, .distance = 6, .steering = -0.12},
    {.direction = dock_Direction_backward, .distance = 5, .steering = 0},
    {.direction = dock_Direction_backward, .distance = 5, .steering = 0.25},
    {.direction = dock_Direction_backward, .distance = 7, .steering = 0.5},
    {.direction = dock_Direction_backward, .distance = 4, .steering = 0.3},
    {.direction = dock_Direction_backward, .distance = 3, .steering = 0.1},
    {.direction = dock_Direction_forward, .distance = 4, .steering = -0.1},
    {.direction = dock_Direction_backward, .distance = 15, .steering = 0},
};

static const dock_Tolerances tolerances = {.gap = 0.10, .offset = 0.10, .skew = 0.02};

// ---- The report ----

// Prints a message from the library, and frees it.
static void print_text(FILE *out, dock_Text text) {
  fprintf(out, "%.*s\n", (int)text.size, text.data);
  dock_drop_Text(&text);
}

static void give_up(const dock_Problem *problem) {
  print_text(stderr, dock_Problem_message(problem));
  exit(1);
}

static void report(const char *title, const dock_Run *run, const dock_SweptGround *swept) {
  printf("%s\n  swept %.0f m2, corrections: %d, reversed blind for %.1f m\n", title, swept->area,
         (int)dock_Run_corrections(run), dock_Run_blind_distance(run));

  dock_DockingOrProblem docking = dock_Run_docking(run, &tolerances);
  if (docking.kind != dock_DockingOrProblem_ok) give_up(&docking.failed);
  printf("  %s: gap %.2f m, offset %.2f m, skew %.3f\n", docking.ok.is_docked ? "docked" : "not docked",
         docking.ok.gap, docking.ok.offset, docking.ok.skew);

  dock_LegSlice legs = dock_Run_legs(run);
  for (size_t i = 0; i < legs.size; i++) {
    if (!legs.data[i].stop.is_some) continue;
    printf("  move %zu stopped after %.2f m: ", i, legs.data[i].driven);
    print_text(stdout, dock_Stop_message(&legs.data[i].stop.value));
  }

  dock_ClosestList calls = dock_Run_closest_by_barrier(run);
  for (size_t i = 0; i < calls.size && calls.data[i].clearance.gap < 1.5; i++) {
    printf("  %.2f m from ", calls.data[i].clearance.gap);
    print_text(stdout, dock_Barrier_name(&calls.data[i].clearance.barrier));
  }
  dock_drop_ClosestList(&calls);
}

static void report_with_camera(const dock_Run *run) {
  dock_Trailer fitted = usual[0];
  fitted.camera = (dock_CameraOrNone){.is_some = true, .value = {.aim = M_PI, .field_of_view = 2}};
  dock_RunOrProblem replay = dock_Run_replay_with(run, (dock_TrailerSlice){&fitted, 1});
  if (replay.kind != dock_RunOrProblem_ok) give_up(&replay.failed);
  printf("  with a camera, reversed blind for %.1f m\n", dock_Run_blind_distance(&replay.ok));
  dock_drop_Run(&replay.ok);
}

// ---- The picture ----

static void add_polygon(FILE *svg, const Point *corners, size_t count) {
  for (size_t i = 0; i < count; i++) {
    fprintf(svg, "%c%.2f %.2f", i == 0 ? 'M' : 'L', corners[i].x, corners[i].y);
  }
  if (count > 0) fputc('Z', svg);
}

static void draw(FILE *svg, const Point *corners, size_t count, const char *fill, const char *stroke,
                 double width) {
  fprintf(svg, "<path fill='%s' stroke='%s' stroke-width='%g' d='", fill, stroke, width);
  add_polygon(svg, corners, count);
  fputs("'/>\n", svg);
}

static void draw_line(FILE *svg, dock_Segment line, const char *stroke, double width) {
  draw(svg, (Point[]){line.from, line.to}, 2, "none", stroke, width);
}

static void draw_rig(FILE *svg, const dock_Frame *frame, bool is_solid) {
  dock_PlacedBodyList bodies = frame->stance.bodies;
  for (size_t i = 0; i < bodies.size; i++) {
    const char *fill = !is_solid ? "none" : i == 0 ? "#c0392b" : "#ffffff";
    draw(svg, bodies.data[i].corners.data, 4, fill, is_solid ? "#222222" : "#7f9cb8", 0.07);
  }
}

static void draw_mirrors(FILE *svg, const dock_Run *run, int64_t frame) {
  dock_MirrorViewListOrProblem views = dock_Run_mirror_views(run, frame);
  if (views.kind != dock_MirrorViewListOrProblem_ok) give_up(&views.failed);
  for (size_t i = 0; i < views.ok.size; i++) {
    draw(svg, views.ok.data[i].corners.data, views.ok.data[i].corners.size, "#ffd23f55", "none", 0);
  }
  dock_drop_MirrorViewList(&views.ok);

  dock_SightLineList lines = dock_Run_frames(run).data[frame].sight_lines;
  for (size_t i = 0; i < lines.size; i++) draw_line(svg, lines.data[i].line, "#1e8449", 0.08);
}

// Draws the whole run faintly, and the rig and its mirrors as they are after `distance`.
static void draw_run(FILE *svg, const dock_Run *run, const dock_SweptGround *swept, double distance) {
  draw(svg, outline, COUNT(outline), "#f3f1ec", "#444444", 0.25);
  fputs("<path fill='#c9ddf0' stroke='none' stroke-width='0' d='", svg);
  for (size_t i = 0; i < swept->rings.size; i++) {
    add_polygon(svg, swept->rings.data[i].corners.data, swept->rings.data[i].corners.size);
  }
  fputs("'/>\n", svg);

  for (size_t i = 0; i < COUNT(obstacles); i++) {
    const char *color = obstacles[i].is_low ? "#b5cf9f" : "#77777c";
    size_t count = obstacles[i].corners.size;
    draw(svg, obstacles[i].corners.data, count, color, color, count < 3 ? 0.4 : 0);
  }
  draw_line(svg, yard.dock, "#1e8449", 0.5);

  dock_FrameSlice frames = dock_Run_frames(run);
  for (double at = 0; at < frames.data[frames.size - 1].distance + 8; at += 8) {
    draw_rig(svg, &frames.data[dock_Run_frame_at(run, at)], false);
  }

  int64_t shown = dock_Run_frame_at(run, distance);
  draw_mirrors(svg, run, shown);
  draw_rig(svg, &frames.data[shown], true);

  dock_ClosestList calls = dock_Run_closest_by_barrier(run);
  for (size_t i = 0; i < calls.size && calls.data[i].clearance.gap < 1.5; i++) {
    draw_line(svg, calls.data[i].clearance.link, "#e67e22", 0.35);
  }
  dock_drop_ClosestList(&calls);
}

static void show(FILE *svg, int panel, const char *title, const dock_Run *run, double distance) {
  dock_SweptGround swept = dock_Run_swept_ground(run);
  report(title, run, &swept);

  // SVG's y axis points down, so the yard is flipped.
  fprintf(svg, "<text x='%d' y='2.4' font-size='1.5'>%s</text>\n", 2 + 47 * panel, title);
  fprintf(svg, "<g transform='translate(%d 40) scale(1 -1)'>\n", 34 + 47 * panel);
  draw_run(svg, run, &swept, distance);
  fputs("</g>\n", svg);
  dock_drop_SweptGround(&swept);
}

int main(int argc, char **argv) {
  if (argc != 2) {
    fputs("usage: viewer PICTURE.svg\n", stderr);
    return 2;
  }

  dock_RunOrProblem run = dock_Run_new(&yard, &rig, &start);
  if (run.kind != dock_RunOrProblem_ok) give_up(&run.failed);
  for (size_t i = 0; i < COUNT(moves); i++) {
    dock_LegOrProblem leg = dock_Run_drive(&run.ok, &moves[i]);
    if (leg.kind != dock_LegOrProblem_ok) give_up(&leg.failed);
  }

  dock_RunOrProblem replay = dock_Run_replay_with(&run.ok, (dock_TrailerSlice){longer, COUNT(longer)});
  if (replay.kind != dock_RunOrProblem_ok) give_up(&replay.failed);

  dock_FollowedOrProblem followed = dock_Run_follow_with(&run.ok, (dock_TrailerSlice){longer, COUNT(longer)});
  if (followed.kind != dock_FollowedOrProblem_ok) give_up(&followed.failed);

  FILE *svg = fopen(argv[1], "w");
  if (svg == NULL) {
    perror(argv[1]);
    return 1;
  }

  fputs("<svg xmlns='http://www.w3.org/2000/svg' viewBox='0 0 142 42' font-family='sans-serif'"
        " stroke-linecap='round' stroke-linejoin='round'>\n", svg);
  show(svg, 0, "A 13.6 m trailer", &run.ok, 22);
  report_with_camera(&run.ok);
  show(svg, 1, "The same steering with a 16.1 m trailer", &replay.ok, 17);
  show(svg, 2, "The same track with a 16.1 m trailer", &followed.ok.run, 22);
  printf("  following ended: ");
  print_text(stdout, dock_Ending_message(&followed.ok.ending));
  fputs("</svg>\n", svg);

  dock_drop_Run(&run.ok);
  dock_drop_Run(&replay.ok);
  dock_drop_Followed(&followed.ok);
  if (ferror(svg) || fclose(svg) != 0) {
    perror(argv[1]);
    return 1;
  }
}
