import ./samples
import ./samples { at }

fn roll_steps(rig: Rig, from: Pose, steps: Int, step: F64, steering: F64) -> Pose {
  var pose = copy from
  for _ in 0..steps { pose = roll(rig, pose, step, steering) }
  pose
}

test "a straight rig's axles are in a row" {
  places = place_bodies(samples.road_train(), at(0.0, 0.0, [0.0, 0.0]))
  expect places.map(place => place.origin)
    == [point(0.0, 0.0), point(-10.0, 0.0), point(-18.5, 0.0)]
}

test "a trailer straightens going forward and folds in reverse, along a tractrix" {
  step = each(0.04, -0.04)
  pose = roll_steps(samples.semi(), at(0.0, 0.0, [0.1]), 500, step, 0.0)
  expected = 2.0 * (0.05.tan() * (-500.0 * step / 10.0).exp()).atan()
  expect pose.hitch_angles[0].is_near(expected, 1e-9)
  expect pose.position.x.is_near(500.0 * step, 1e-9) and pose.position.y == 0.0
}

test "in a steady turn each axle settles on the circle that Pythagoras gives" {
  var rig = samples.road_train()
  offset = each(-0.6, 0.0, 1.5)
  rig.tractor.body.hitch_offset = offset
  side = each(1.0, -1.0)
  pose = roll_steps(rig, at(0.0, 0.0, [0.0, 0.0]), 8000, 0.04, side * (4.0 / 20.0).atan())

  center = point(0.0, side * 20.0)
  squares = place_bodies(rig, pose).map(place => (place.origin - center).length_squared())
  expect squares[0].is_near(400.0, 1e-6)
  expect squares[1].is_near(400.0 + offset * offset - 100.0, 1e-6)
  expect squares[2].is_near(squares[1] + 3.5 * 3.5 - 25.0, 1e-6)
}

test "reversing with the same steering retraces the path" {
  there = roll_steps(samples.road_train(), at(0.0, 0.0, [0.2, -0.3]), 250, 0.04, 0.3)
  back = roll_steps(samples.road_train(), there, 250, -0.04, 0.3)
  expect back.position.length() < 1e-9 and back.heading.abs() < 1e-9
  expect back.hitch_angles[0].is_near(0.2, 1e-8) and back.hitch_angles[1].is_near(-0.3, 1e-8)
}

type Tenths = Int where -7 <= it <= 7

test "no axle slips sideways" (first: Tenths, second: Tenths, steering: Tenths, offset: Tenths) {
  var rig = samples.road_train()
  rig.tractor.body.hitch_offset = F64(offset) / 5.0
  from = at(0.0, 0.0, [F64(first) / 10.0, F64(second) / 10.0])
  before = place_bodies(rig, from)
  after = place_bodies(rig, roll(rig, from, each(0.04, -0.04), F64(steering) / 10.0))
  for index in 0..3 {
    midway = unit_vector((before[index].heading + after[index].heading) / 2.0)
    expect midway.cross(after[index].origin - before[index].origin).abs() < 1e-6
  }
}
