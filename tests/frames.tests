// What a run's frames hold, and how far apart they are.

import math { pi }
import /dock { Run }
import /src/geometry { Segment, point }
import /src/rig { Body, Mirror, Rig, Tractor, Trailer }
import /src/samples { at, rig_of, toy_body, yard_with }
import /src/yard { Yard }
import ./maneuvers { ahead, semi_among }

test "any distance has a frame" {
  var run = semi_among([])
  _ = run.drive(ahead(0.1))
  expect run.frames().map(frame => frame.distance) == [0.0, 0.04, 0.08, 0.1]
  expect [-1.0, F64.nan(), 0.0, 0.039, 0.04, 0.1, 1e300].map(d => run.frame_at(d))
    == [0, 0, 0, 0, 1, 3, 3]
}

test "a toy that turns on the spot still gets a frame for each small turn" {
  var run = Run(yard_with([]), rig_of(toy_body(), []), at(0.0, 0.0))
  expect run.drive(ahead(0.2, 1.4)).stop is none

  headings = run.frames().map(frame => frame.stance.pose.heading)
  for i in 1..headings.size { expect 0.0 < headings[i] - headings[i - 1] <= 0.02 }
  expect headings[headings.size - 1].is_near(2.0 * 1.4.tan(), 1e-9)
}

test "a body's corners are its rear right, front right, front left and rear left" {
  expect semi_among([]).frames()[0].stance.bodies[0].corners
    == [point(-1.0, -1.25), point(5.0, -1.25), point(5.0, 1.25), point(-1.0, 1.25)]
}

test "rigs at the ends of the ranges can be driven and measured, far from the origin" {
  body = Body {
    wheelbase: each(0.1, 100.0),
    front_overhang: 0.0,
    rear_overhang: 0.0,
    width: each(0.1, 100.0),
    hitch_offset: each(-100.0, 100.0),
  }

  mirror = Mirror { position: point(-100.0, 100.0), aim: -2.0 * pi, field_of_view: each(0.01, 3.0) }
  trailer = Trailer { body, max_hitch_angle: pi }
  rig = Rig {
    tractor: Tractor { body, max_steering: 1.4, mirrors: [mirror] },
    trailers: [trailer, trailer],
  }

  yard = Yard {
    outline: [point(-1e7, -1e7), point(1e7, -1e7), point(1e7, 1e7), point(-1e7, 1e7)],
    obstacles: [],
    dock: Segment { from: point(1e7, -1e7), to: point(1e7, 1e7) },
  }

  var run = Run(yard, rig, at(9_999_000.0, -9_999_000.0, heading: 1e6))
  expect run.drive(ahead(2e-5, 1.4)) succeeds
  expect run.swept_ground().area >= body.wheelbase * body.width
  expect run.mirror_views(run.frames().size - 1).size == 1
  expect run.closest_by_barrier().size == 4 and run.closest_by_body().size == 3
}
