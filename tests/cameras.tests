// **Honest mirrors and cameras, Cameras only look** and **No blinder,** for cameras.

import math { pi }
import random { Rng }
import /dock { Move, Run }
import /src/follow { Followed }
import /src/geometry { Segment, encloses, point, sides_of }
import /src/rig { Trailer }
import /src/samples { at, between, fence, field_with, with_camera }
import /src/yard { Obstacle, Yard }
import ./maneuvers {
  ahead, back, demo, demo_trailer, distance_of, driven, example, example_rig, example_yard,
  expect_same_but_cameras, trailer, usual,
}
import ./random_maneuvers { random_maneuver, random_trailers }

fn dock_at(x1: F64, y1: F64, x2: F64, y2: F64) -> Yard {
  Yard { ..example_yard(), dock: Segment { from: point(x1, y1), to: point(x2, y2) } }
}

fn side_dock() -> Yard { dock_at(-30.0, 5.0, -30.0, 9.0) }

// The example's tractor and start, but with no mirror. A straight `trailer()` has its tail at
// (-13, 0).
fn park(yard: Yard, trailers: [Trailer], hitch_angles: [F64] = []) -> Run {
  Run(yard, example_rig(trailers, mirrors: []), at(0.0, 0.0, hitch_angles))
}

// Returns the trailers whose cameras show the dock in the first frame.
fn cameras_showing(run: Run) -> List<Int> {
  run.frames()[0].camera_sight_lines.map(sight => sight.trailer)
}

// Returns the area that the first camera shows, which is negative if its corners go clockwise.
fn area_shown(run: Run, frame: Int) -> F64 {
  var area = 0.0
  for side in sides_of(run.camera_views(frame)[0].corners) {
    area += side.from.cross(side.to) / 2.0
  }

  area
}

test "a bad camera is refused by name in a new run, a replay and following" {
  (aim, field_of_view, message) = each(
    (pi, 3.1, "the field_of_view of trailer 1's camera must be from 0.01 to 3"),
    (pi, -1.0, "the field_of_view of trailer 1's camera must be from 0.01 to 3"),
    (
      F64.nan(),
      2.0,
      "the aim of trailer 1's camera must be from -6.283185307179586 to 6.283185307179586",
    ),
  )

  bad = with_camera(trailer(), aim, field_of_view)
  run = driven(park(example_yard(), [trailer()]), [back(1.0)])
  expect park(example_yard(), [bad]) fails problem and problem.message() == message
  expect run.replay_with([bad]) fails problem and problem.message() == message
  expect run.follow_with([bad]) fails problem and problem.message() == message
}

test "a camera shows the dock all the way down a straight approach" {
  run = driven(park(example_yard(), [with_camera(trailer(), each(pi, -pi))]), [back(10.0)])
  frames = run.frames()
  for frame in frames {
    expect frame.sight_lines.is_empty()
      and frame.camera_sight_lines.map(sight => sight.trailer) == [1]
  }

  for (index, x) in [(0, -13.0), (frames.size - 1, -23.0)] {
    expect (frames[index].camera_sight_lines[0].line.from - point(x, 0.0)).length() < 0.001
  }

  expect run.blind_distance() == 0.0
  expect driven(park(example_yard(), [trailer()]), [back(10.0)])
    .blind_distance()
    .is_near(10.0, 1e-9)
}

test "a camera takes no room, leaves the mirror alone, and loses the dock within 2 cm" {
  plain = driven(example(), [back(50.0)])
  run = driven(Run(example_yard(), example_rig([with_camera(trailer())]), at(0.0, 0.0)), [
    back(50.0),
  ])
  expect run.legs()[0].driven.is_near(16.99, 1e-5) and run.swept_ground() == plain.swept_ground()

  frames = run.frames()
  expect frames[0].sight_lines.size == 1 and frames[0].sight_lines == plain.frames()[0].sight_lines
  expect cameras_showing(run) == [1] and run.last_frame().camera_sight_lines.is_empty()
  expect frames[run.frame_at(16.979)].camera_sight_lines.size == 1
}

test "a dock to one side leaves the view as the trailer nears the wall" {
  run = driven(park(side_dock(), [with_camera(trailer(), pi, pi / 2.0)]), [back(15.0)])
  expect run.blind_distance().is_near(3.0, 0.05)
  expect area_shown(run, 0).is_near(285.0, 0.1)
  expect area_shown(run, run.frames().size - 1).is_near(4.0, 0.1)
}

test "a narrow camera has to be aimed at the dock" {
  (aim, lines) = each((pi, 0), (pi - 0.4, 1), (pi + 0.4, 0), (-pi - 0.4, 1), (-pi + 0.4, 0))
  expect cameras_showing(park(side_dock(), [with_camera(trailer(), aim, 0.4)])).size == lines
}

test "a camera swings with its trailer" {
  run = park(side_dock(), [with_camera(trailer(), pi, 0.4)], hitch_angles: [0.3])
  [sight] = run.frames()[0].camera_sight_lines else panic("it should show the dock")
  expect (sight.line.from - point(-12.419, 3.842)).length() < 0.001
}

test "a fence hides the dock from a camera, unless it's low" {
  (is_low, blind) = each((false, 10.0), (true, 0.0))
  yard = example_yard([Obstacle { ..fence(-25.0, -5.0, -25.0, 5.0), is_low }])
  run = driven(park(yard, [with_camera(trailer())]), [back(10.0)])
  expect run.blind_distance().is_near(blind, 1e-9)
}

test "a camera shows a dock that's drawn a little inside its wall, but not well behind it" {
  (x, lines) = each((-30.01, 1), (-30.03, 0))
  expect cameras_showing(park(dock_at(x, -2.0, x, 2.0), [with_camera(trailer())])).size == lines
}

test "a camera can't see through its own trailer" {
  // It looks to the left, and the dock reaches to a millimeter either side of the rear edge's line.
  (x, lines) = each((-13.001, 1), (-12.999, 0))
  sideways = with_camera(trailer(), pi / 2.0, 3.0)
  expect cameras_showing(park(dock_at(x, 15.0, 0.0, 15.0), [sideways])).size == lines

  under = dock_at(-12.0, -2.0, -12.0, 2.0)
  expect cameras_showing(park(under, [with_camera(trailer(), 0.0)])) == []
}

// Both have cameras. The second one's front edge is this far behind the first one's tail, and is
// hinged at its middle.
fn pair(gap: F64) -> List<Trailer> {
  var trailers: List<Trailer> = [with_camera(trailer()), with_camera(trailer(4.0, 1.0), pi, 3.0)]
  trailers[0].body.hitch_offset = 3.0 + gap
  trailers[1].body.front_overhang = 0.0
  trailers
}

test "the next trailer hides the dock from a camera, unless the line passes it" {
  expect cameras_showing(park(example_yard(), pair(4.0))) == [2]
  expect cameras_showing(park(side_dock(), pair(4.0))) == [1, 2]
}

test "a camera that the next trailer covers or touches shows nothing" {
  swing = 0.5 + F64(each(0..20)) / 30.0
  run = park(dock_at(-30.0, -15.0, -13.0, -15.0), pair(each(0.0, -1.0)), hitch_angles: [0.1, swing])
  expect not cameras_showing(run).has(1) and run.camera_views(0)[0].corners.is_empty()
}

test "a camera only shows the ground that's behind its trailer" {
  // From straight to one side around to straight back, that's 17 m by 15 m.
  (aim, area) = each((pi - 1.5, 255.0), (pi + 1.5, 255.0), (0.0, 0.0), (2.0 * pi, 0.0))
  expect area_shown(park(example_yard(), [with_camera(trailer(), aim, 3.0)]), 0).is_near(area, 1e-6)
}

test "the tractor hides the ground from a camera that's swung around to face it" {
  var folded = Trailer { ..with_camera(trailer(2.0, 1.0)), max_hitch_angle: pi }
  folded.body.front_overhang = -1.0
  var rig = example_rig([folded], mirrors: [])
  rig.tractor.body.wheelbase = 12.0

  start = at(0.0, 0.0, [2.6])
  shown = Run(example_yard(), rig, start).camera_views(0)[0].corners
  expect encloses(shown, point(10.0, 5.0)) and not encloses(shown, point(10.0, 0.0))
}

test "there's a view for each camera, in each frame of the run" {
  short = trailer(4.0, 1.0)
  run = park(example_yard(), [with_camera(short), short, with_camera(short)])
  expect run.camera_views(0).map(view => view.trailer) == [1, 3]
  expect run.replay_with([short]).camera_views(0).is_empty()
  expect run.camera_views(each(-1, 1)) fails :no_such_frame(_)
}

test "a replay has the cameras of the trailers that it's given" {
  original = driven(park(example_yard(), [trailer()]), [back(10.0)])
  replay = original.replay_with([with_camera(trailer())])
  expect replay.blind_distance() == 0.0 and original.blind_distance().is_near(10.0, 1e-9)
  expect replay.replay_with([trailer()]) == original
}

test "a camera saves two thirds of the demo's blind reversing" {
  run = demo().replay_with([with_camera(demo_trailer(10.2, 2.4))])
  expect run.blind_distance().is_near(6.0, 0.1)
  expect run.docking(usual).is_docked and run.corrections() == 1
}

test "a followed run has the cameras of the trailers that it's given" {
  original = driven(park(example_yard(), [trailer()]), [back(10.0)])
  Followed { run, ending } = original.follow_with([with_camera(trailer(8.0, 2.0))])
  expect ending == :finished and distance_of(run).is_near(13.0, 0.01)
  expect run.blind_distance() == 0.0 and original.blind_distance().is_near(10.0, 1e-9)
}

// Follows a maneuver with its own trailer, and expects the same run if a camera is fitted or
// removed for that. Returns true if the run has the original's very legs.
fn follows_alike(own: Trailer, moves: [Move]) -> Bool {
  original = driven(park(field_with([]), [own]), moves)
  plain = original.follow_with([own])
  fitted = original.follow_with([with_camera(own)])
  expect plain.ending == :finished and fitted.ending == :finished
  expect_same_but_cameras(fitted.run, plain.run)
  expect cameras_showing(fitted.run) == [1]
    and fitted.run == plain.run.replay_with([with_camera(own)])
  expect original.replay_with([with_camera(own)]).follow_with([own]) == plain
  plain.run.legs() == original.legs()
}

test "its own trailer keeps a stretch of 5 mm that it needs, with a camera or without" {
  expect follows_alike(trailer(), [back(1.0), ahead(0.005, 0.7), back(40.0)])
}

test "where following gives a copy of the original, it has the cameras that were asked for" {
  // Reversing a short trailer magnifies the rounding in a move that's cut to its driven length.
  // Only a copy still has that move's stop.
  short = trailer(1.0)
  var copies = 0
  for steering in [0.2, 0.3, 0.4, 0.5, 0.6, 0.7] {
    folded = driven(park(field_with([]), [short]), [back(30.0, steering)]).legs()[0]
    expect folded.stop is not none
    if follows_alike(short, [folded.move, ahead(folded.driven, steering), back(80.0)]) {
      copies += 1
    }
  }

  expect copies > 0
}

fn with_random_cameras(edit rng: Rng, trailers: [Trailer]) -> List<Trailer> {
  trailers.map(plain => {
    (aim, field_of_view) = (between(edit rng, -6.28, 6.28), between(edit rng, 0.01, 3.0))
    if rng.chance(0.8) { with_camera(plain, aim, field_of_view) } else { plain }
  })
}

test "cameras change no driving, and each one that's fitted leaves it no blinder" (seed: u32) {
  set_time_limit(120s)
  var rng = random.new(seed)
  maneuver = random_maneuver(edit rng)
  own = with_random_cameras(edit rng, maneuver.rig.trailers)
  fitted = maneuver.redriven(own, maneuver.run)
  expect_same_but_cameras(fitted, maneuver.run)

  var replay = copy maneuver.run
  for count in 1..=own.size {
    next = replay.replay_with(own[..count] + maneuver.rig.trailers[count..])
    expect next.blind_distance() <= replay.blind_distance()
    replay = next
  }

  expect replay == fitted

  trailers = if rng.chance(0.5) { random_trailers(edit rng) } else { copy maneuver.rig.trailers }
  plain = maneuver.run.follow_with(trailers)
  expect fitted.follow_with(trailers) == plain

  followed = fitted.follow_with(with_random_cameras(edit rng, trailers))
  expect_same_but_cameras(followed.run, plain.run)
  expect followed.ending == plain.ending
    and followed.run.blind_distance() <= plain.run.blind_distance()
}
