// Looks at single steps where the margins run out: inside those of oddly proportioned rigs, and at
// the last ones before a stop.

import math { pi }
import random { Rng }
import /dock { Move, Run }
import /src/geometry { Placement, Point, Segment, encloses, point, unit_vector }
import /src/grid { Grid }
import /src/motion { Pose, place_bodies, roll }
import /src/rig { Body, Rig }
import /src/samples { at, between, block, field_with, rig_of, toy_body }
import /src/scene { Direction, Scene, Stop, travel }
import /src/sweep { sweep_step }
import /src/yard { Yard }

// Small sizes are as likely as large ones.
fn size_up_to(edit rng: Rng, high: F64) -> F64 { 0.1 * (high / 0.1).pow(rng.float()) }

fn odd_body(edit rng: Rng) -> Body {
  wheelbase = size_up_to(edit rng, 10.0)
  Body {
    wheelbase,
    front_overhang: size_up_to(edit rng, 20.0) - wheelbase,
    rear_overhang: size_up_to(edit rng, 100.0),
    width: size_up_to(edit rng, 10.0),
    hitch_offset: size_up_to(edit rng, 10.0) * between(edit rng, -1.0, 1.0),
  }
}

fn any_place(edit rng: Rng, spread: F64) -> Placement {
  origin = unit_vector(between(edit rng, -pi, pi)) * spread
  Placement(origin, between(edit rng, -0.1, 0.1))
}

test "no corner of any part moves further than its body's travel" (seed: u32) {
  var rng = random.new(seed)
  rig = rig_of(odd_body(edit rng), [odd_body(edit rng), odd_body(edit rng)])
  for shape in rig.shapes() {
    for spread in [0.0, 0.1, 1000.0] {
      (from, to) = (any_place(edit rng, spread), any_place(edit rng, spread))
      for part in shape.parts {
        for corner in part.corners() {
          expect (to.to_world(corner) - from.to_world(corner)).length()
            <= travel(shape, from, to) + 1e-9
        }
      }
    }
  }
}

// Returns the way to a point from the nearest point of a line.
fn offset_from(line: Segment, target: Point) -> Point {
  if line.from == line.to { return target - line.from }
  span = line.to - line.from
  target - line.at(((target - line.from).dot(span) / span.dot(span)).clamp(0.0, 1.0))
}

test "within a step, each corner keeps within a millimeter of a straight line" (seed: u32) {
  var rng = random.new(seed)
  for _ in 0..200 {
    rig = rig_of(odd_body(edit rng), List.filled_by(rng.between(1, 3), _ => odd_body(edit rng)))
    scene = Scene(field_with([]), rig)
    spread = size_up_to(edit rng, 100.0) / 100.0
    hitch_angles = rig.trailers.map(_ => between(edit rng, -spread, spread))
    from = scene.start_at(at(0.0, 0.0, hitch_angles))

    (direction, sign) = if rng.chance(0.5) {
      (Direction.forward, 1.0)
    } else {
      (Direction.backward, -1.0)
    }

    steering = between(edit rng, -1.4, 1.4) * rng.float()
    step = scene.step(from, direction, steering, 1_000_000)

    var pose = copy from.pose
    for _ in 0..8 {
      pose = roll(rig, pose, sign * F64(step.micrometers) / 8e6, steering)
      for body, place in place_bodies(rig, pose) {
        for i, corner in scene.shapes[body].outline.corners_at(place) {
          line = Segment {
            from: from.bodies[body].corners[i],
            to: step.stance.bodies[body].corners[i],
          }

          expect offset_from(line, corner).length() <= 0.001
        }
      }
    }
  }
}

// Rolls on in a thousand small parts.
fn roll_finely(rig: Rig, from: Pose, distance: F64, steering: F64) -> Pose {
  var pose = copy from
  for _ in 0..1000 { pose = roll(rig, pose, distance / 1000.0, steering) }
  pose
}

test "even with the longest hitches, a step ends where finer ones do" (seed: u32) {
  var rng = random.new(seed)
  for _ in 0..20 {
    bodies = List.filled_by(rng.between(2, 4), _ => {
      toy_body(size_up_to(edit rng, 100.0), between(edit rng, -100.0, 100.0))
    })

    scene = Scene(field_with([]), rig_of(bodies[0], bodies[1..]))
    from = scene.start_at(at(0.0, 0.0)) catch :starts_blocked(_) { continue }

    steering = 1.4 * 0.1.pow(between(edit rng, 0.0, 5.0))
    step = scene.step(from, :forward, steering, 1_000_000)
    truth = roll_finely(scene.rig, from.pose, F64(step.micrometers) / 1e6, steering)
    for i, angle in step.stance.pose.hitch_angles {
      expect angle.is_near(truth.hitch_angles[i], 1e-4)
    }
  }
}

test "a move stops just when a hitch's widest swing is past its limit" (seed: u32) {
  var rng = random.new(seed)
  bodies = List.filled_by(rng.between(3, 4), _ => Body {
    ..toy_body(hitch_offset: between(edit rng, -1.0, 3.0)),
    wheelbase: between(edit rng, 2.0, 6.0),
  })

  // The first trailer starts bent, so the last one swings out and back as the rig straightens.
  var rig = rig_of(bodies[0], bodies[1..])
  last = rig.trailers.size - 1
  var start = at(0.0, 0.0, rig.trailers.map(_ => 0.0))

  start.hitch_angles[0] = between(edit rng, 0.3, 0.6) * each(1.0, -1.0)

  var pose = copy start, widest = 0.0
  for _ in 0..20_000 {
    pose = roll(rig, pose, 0.0005, 0.0)
    widest = max(widest, pose.hitch_angles[last].abs())
  }

  for spare in [-1e-7, 1e-7] {
    rig.trailers[last].max_hitch_angle = widest + spare
    var run = Run(field_with([]), rig, start)
    stop = run.drive(Move { direction: :forward, distance: 10.0, steering: 0.0 }).stop
    expect stop == if spare < 0.0 { some(Stop.hitch_limit(last + 1)) } else { none }
  }
}

test "a tail that swings out and back within a step is swept, though it barely enters a cell" {
  // Over these 2.5 mm, the tail goes 0.4 mm to the left and comes back. Its left corner starts
  // 0.3 mm short of a line of the grid.
  rig = rig_of(toy_body(), [toy_body(rear_overhang: 100.0)])
  (heading, steering, angle) = (F64(each(0..4)) * pi / 2.0, 0.049.atan(), -0.000615)
  position = point(0.0, 0.0097).rotate(unit_vector(heading))
  scene = Scene(field_with([]), rig)
  from = scene.start_at(Pose { position, heading: heading + angle, hitch_angles: [angle] })
  step = scene.step(from, :forward, steering, 2500)
  expect step.micrometers == 2500

  var grid = Grid()
  sweep_step(edit grid, scene.shapes, from, step.stance)
  corner =
    place_bodies(rig, roll(rig, from.pose, 0.00125, steering))[1].to_world(point(-100.0, 0.05))
  expect unit_vector(heading).cross(corner) > 0.06
  expect grid.rings().count(ring => encloses(ring.corners, corner)) == 1
}

test "a rig stops where it meets a wall, however far out and however shallow the angle" (
  seed: u32,
) {
  var rng = random.new(seed)
  for _ in 0..20 {
    center = unit_vector(between(edit rng, -pi, pi)) * 9e6 * 0.1.pow(F64(rng.below(7)))
    bearing = if rng.chance(0.5) {
      F64(rng.below(4)) * pi / 2.0
    } else {
      between(edit rng, -pi, pi)
    }

    angle = 10.0.pow(between(edit rng, -5.0, -2.0))
    distance = between(edit rng, 0.02, 0.1)

    // The front left corner is 1 cm from the wall once the rig has gone that far.
    side = (distance + 0.1) * angle.sin() + 0.05 * angle.cos() + 0.01
    outline = block(-9.0, -9.0, 9.0, side).corners.map(p => Placement(center, bearing).to_world(p))
    start = Pose { position: center, heading: bearing + angle, hitch_angles: [] }
    var run = Run(Yard { ..field_with([]), outline }, rig_of(toy_body(), []), start)
    leg = run.drive(Move { direction: :forward, distance: distance + 0.01, steering: 0.0 })

    // Each step is at least 2.5 mm, and rounds the rig's position by up to a nanometer.
    expect leg.stop is not none and leg.driven.is_near(distance, 2e-6 + 4e-8 / angle)
    expect F64(run.frames().size) <= distance / 0.0025 + 20.0
  }
}
