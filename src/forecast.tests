import ./samples { at, road_train, semi, semitrailer }

// The sample semi reverses straight from the origin.
fn reversing(distance: F64) -> Stretch {
  Stretch(semi(), :backward, [at(0.0, 0.0, [0.0]), at(-distance, 0.0, [0.0])], [])
}

fn first_move(rig: Rig, stretch: Stretch, pose: Pose, steering: F64) -> Forecast {
  forecast(
    rig,
    stretch,
    Spot { pose, progress: measure(stretch, rig, pose, Alignment {}), steering: none },
    steering,
  )
}

test "a move is half a meter, or ends just short of the stretch's end" {
  (length, distance) = each((9.0, 0.5), (0.505, 0.5), (0.5, 0.499), (0.1237, 0.123))
  move = first_move(semi(), reversing(length), at(0.0, 0.0, [0.0]), 0.0)
  expect move.distance == distance and move.cost(semi()) == 0.0
}

test "a forecast ends where small steps do, even with a short trailer" {
  rig = Rig { ..semi(), trailers: [semitrailer(each(0.3, 1.0, 10.0))] }
  var pose = at(0.0, 0.0, [0.1])
  move = first_move(rig, reversing(50.0), pose, 0.7)
  for _ in 0..500 { pose = roll(rig, pose, -0.001, 0.7) }
  expect move.to.pose.hitch_angles[0].is_near(pose.hitch_angles[0], 1e-4)
}

test "a model says what a slightly different move would do" {
  (rig, stretch) = (road_train(), reversing(50.0))
  move = first_move(rig, stretch, at(0.0, 0.2, [0.1, -0.2]), 0.3)
  other = first_move(rig, stretch, at(0.0, 0.201, [0.099, -0.198]), 0.301)
  model = move.model(rig, stretch)

  changes: List<F64> = [0.0, 0.001, 0.0, 0.0, -0.001, 0.002, 0.001]
  var state = move.to.state(), errors = copy model.errors
  for input, rates in model.by_state + [model.by_steering] {
    for i, rate in rates.state { state[i] += rate * changes[input] }
    for i, rate in rates.errors { errors[i] += rate * changes[input] }
  }

  for i, value in other.to.state() { expect value.is_near(state[i], 1e-5) }
  for i, value in other.errors(rig) { expect value.is_near(errors[i], 1e-5) }
}
