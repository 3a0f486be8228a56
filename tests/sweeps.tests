// **Whole sweep.**

import math { pi }
import /dock { Run }
import /src/geometry { Point, encloses, point, unit_vector }
import /src/motion { place_bodies, roll }
import /src/rig { Rig }
import /src/samples { at, field_with, rig_of, road_train, semi, toy_body, yard_with }
import /src/sweep { SweptGround }
import ./maneuvers { ahead, back }

test "ground that's passed over twice counts once" {
  var run = Run(yard_with([]), semi(), at(0.0, 0.0, heading: each(0.0, 0.7, pi / 2.0)))
  expect 18.0 * 2.5 <= run.swept_ground().area <= 18.06 * 2.56

  _ = run.drive(ahead(4.0))
  _ = run.drive(back(6.0))
  expect 24.0 * 2.5 <= run.swept_ground().area <= 24.06 * 2.56
}

test "a full circle sweeps a ring, from the inner wheel to the outer front corner" {
  var run = Run(yard_with([]), Rig { ..semi(), trailers: [] }, at(0.0, 0.0))
  _ = run.drive(ahead(2.0 * pi * 5.0, 0.8.atan()))
  swept = run.swept_ground()
  (inner, outer) = (3.75, 6.25.hypot(5.0))
  expect swept.rings.size == 2
  expect pi * (outer * outer - inner * inner) <= swept.area
  expect swept.area <= pi * ((outer + 0.03).powi(2) - (inner - 0.03).powi(2))
}

fn SweptGround.has(self, target: Point) -> Bool {
  @rings.count(ring => encloses(ring.corners, target)) % 2 == 1
}

test "the ground under a drawbar is swept, and the ground under a mirror isn't" {
  // The first trailer's tail is at -13, its hitch at -13.5, and the second one's front at -15.5.
  swept = Run(yard_with([]), road_train(), at(0.0, 0.0)).swept_ground()
  expect swept.has(point(-13.25, 0.0)) and swept.has(point(-14.5, 0.0))
  expect not swept.has(point(-14.5, 0.05)) and not swept.has(point(4.0, 1.45))
}

test "a corner's arc is swept where it bows into the next cell between two frames" {
  // The outer front corner goes around a circle that reaches 0.1 micrometers past 8 m.
  way = unit_vector(F64(each(0..4)) * pi / 2.0)
  center = way * (8.0 + 1e-7 - 6.25.hypot(5.0))
  var run = Run(yard_with([]), Rig { ..semi(), trailers: [] }, at(center.x, center.y - 5.0))
  _ = run.drive(ahead(2.0 * pi * 5.0, 0.8.atan()))
  expect run.swept_ground().has(way * (8.0 + 5e-8))
}

test "a tail's arc is swept even if one micrometer swings it by centimeters" {
  rig = rig_of(toy_body(hitch_offset: 100.0), [toy_body(rear_overhang: 100.0)])
  var run = Run(field_with([]), rig, at(0.0, 0.0))
  expect run.drive(ahead(5e-6, each(1.4, -1.4))).stop == :too_sudden
  steering = each(0.04, -0.04)
  expect run.drive(ahead(5e-6, steering)).stop is none

  swept = run.swept_ground()
  for frame in run.frames()[..5] {
    halfway = place_bodies(rig, roll(rig, frame.stance.pose, 5e-7, steering))
    expect swept.has(halfway[1].to_world(point(-100.0, 0.0)))
  }
}
