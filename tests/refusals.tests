// The yards, rigs, starts and moves that are refused.

import math { pi }
import /dock { Run }
import /src/geometry { Segment, point, unit_vector }
import /src/motion { Pose }
import /src/problem { BadNumber }
import /src/rig { Rig }
import /src/samples { at, block, field_with, post, semi, yard_with }
import /src/scene { Contact }
import /src/yard { Obstacle, Yard }
import ./maneuvers { ahead, example_rig, example_yard, semi_among }

fn refusal_of(
  yard: Yard = example_yard(),
  rig: Rig = example_rig(),
  start: Pose = at(0.0, 0.0),
) -> Text? {
  _ = Run(yard, rig, start) catch problem { return problem.message() }
  none
}

test "a refusal says just what's wrong with the rig, the yard or the start" {
  expect refusal_of() is none
  expect refusal_of(rig: example_rig(mirrors: [point(4.0, 1.0)]))
    == "mirror 0 is inside the tractor's outline"

  var rig = example_rig()
  rig.trailers[0].body.front_overhang = -10.5
  expect refusal_of(rig: rig) == "the front of body 1 is behind its axle"

  expect refusal_of(example_yard([Obstacle { corners: [], is_low: false }]))
    == "obstacle 0 has no corners"

  dock = Segment { from: point(-30.0, 0.0), to: point(-30.0, 0.0) }
  expect refusal_of(Yard { ..example_yard(), dock }) == "the dock's two ends are the same point"
  expect refusal_of(start: at(0.0, 0.0, [0.0, 0.0]))
    == "the start has more hitch angles than there are trailers"
  expect refusal_of(start: at(40.0, 0.0)) == "the tractor starts outside the yard"
}

test "a start that's impossible is refused" {
  yard = yard_with([block(20.0, -20.0, 55.0, 20.0)])
  expect Run(yard, semi(), at(100.0, 0.0)) fails :starts_outside_yard
  expect Run(yard, semi(), at(40.0, 0.0)) fails :starts_blocked(:too_near(Contact {
    body: 0,
    barrier: :obstacle(0),
  }))

  expect Run(yard, semi(), at(-20.0, 0.0)) fails problem
    and problem.message() == "at the start, trailer 1 is too near side 3 of the yard"
  expect Run(yard, semi(), at(0.0, 0.0, [each(1.3, F64.nan())])) fails :starts_blocked(
    :hitch_limit(1)
  )
  expect Run(yard, semi(), at(0.0, 0.0, [0.0, 0.0])) fails :too_many_hitch_angles
  expect Run(yard, semi(), at(F64.nan(), 0.0)) fails :out_of_range(BadNumber {
    quantity: :start_position,
    index: 0,
  })

  expect Run(yard, semi(), at(0.0, 0.0, heading: F64.infinity())) fails :out_of_range(BadNumber {
    quantity: :start_heading,
    index: 0,
  })
}

test "a start wholly inside a solid obstacle is refused, whatever its shape and height" {
  // Each is a regular polygon whose sides are at least 15 m from the tractor's axle.
  (count, way) = (each(3, 4, 7), each(1.0, -1.0))
  corners = List.filled_by(count, i => unit_vector(way * 2.0 * pi * F64(i) / F64(count)) * 30.0)
  yard = field_with([post(90.0, 90.0), Obstacle { corners, is_low: each(false, true) }])
  expect Run(yard, semi(), at(0.0, 0.0)) fails :starts_blocked(:too_near(Contact {
    body: 0,
    barrier: :obstacle(1),
  }))

  expect Run(yard, semi(), at(each(-50.0, 50.0), 0.0)) succeeds
}

test "a rig may start in the notch of an L-shaped obstacle, but not of an L-shaped yard" {
  corners = [
    (-20.0, -20.0),
    (50.0, -20.0),
    (50.0, 50.0),
    (20.0, 50.0),
    (20.0, -9.0),
    (-20.0, -9.0),
  ].map(((x, y)) => point(x, y))
  expect Run(field_with([Obstacle { corners, is_low: false }]), semi(), at(0.0, 0.0)) succeeds
  expect Run(
    Yard { ..yard_with([]), outline: corners },
    semi(),
    at(0.0, 0.0),
  ) fails :starts_outside_yard
}

test "a bad move is refused, and changes nothing" {
  var run = semi_among([])
  expect run.drive(ahead(1.0, each(0.71, -0.71, F64.nan()))) fails :steering_past_lock
  expect run.drive(ahead(each(-1.0, 1000.1, F64.nan()))) fails problem
    and problem.message() == "move_distance [0] must be from 0 to 1000"
  expect run.frames().size == 1 and run.legs().is_empty()
}
