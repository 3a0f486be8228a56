import ./geometry { point }
import ./samples { at, fence, post, road_train, semi, yard_with }

test "a rig may stand at a hitch's limit but not past it, to either side" {
  scene = Scene(yard_with([]), road_train())
  side = each(1.0, -1.0)
  expect scene.start_at(at(0.0, 0.0, [1.2 * side, 1.0 * side])) succeeds
  expect scene.start_at(at(0.0, 0.0, [1.2001 * side, 0.0])) fails :starts_blocked(:hitch_limit(1))
  expect scene.start_at(at(0.0, 0.0, [0.0, 1.0001 * side])) fails :starts_blocked(:hitch_limit(2))
}

test "a rig may not stand within a centimeter of a barrier" {
  expect Scene(yard_with([post(-13.011, 0.0)]), semi()).start_at(at(0.0, 0.0, [0.0])) succeeds
  expect Scene(yard_with([post(-13.009, 0.0)]), semi())
    .start_at(at(0.0, 0.0, [0.0])) fails :starts_blocked(:too_near(Contact {
      body: 1,
      barrier: :obstacle(0),
    }))
}

test "a post between two trailers is in the drawbar's way" {
  expect Scene(yard_with([post(-14.5, 0.0)]), road_train())
    .start_at(at(0.0, 0.0, [0.0, 0.0])) fails :starts_blocked(:too_near(Contact {
      body: 2,
      barrier: :obstacle(0),
    }))
}

fn first_step(scene: Scene, steering: F64, limit: Int) -> Int {
  scene.step(scene.start_at(at(0.0, 0.0, [0.0])), :forward, steering, limit).micrometers
}

test "steps are shorter in a turn, beside a wall and at the end of a move" {
  open = Scene(yard_with([]), semi())
  expect first_step(open, 0.0, 1_000_000) == 40_000
  expect first_step(open, 0.6, 1_000_000) == 20_000
  expect first_step(open, 0.0, 7) == 7
  expect first_step(Scene(yard_with([fence(-9.0, 1.28, -5.0, 1.28)]), semi()), 0.0, 1_000_000)
    == 10_000
}

test "a step never jumps a post, though it would be clear on the other side" {
  scene = Scene(yard_with([post(4.015, 1.4)]), semi())
  expect scene.start_at(at(0.04, 0.0, [0.0])) succeeds
  expect first_step(scene, 0.0, 1_000_000) <= 5000
}

test "a step isn't even if an axle is off to one side halfway through it" {
  scene = Scene(yard_with([]), semi())
  from = scene.start_at(at(0.0, 0.0, [0.0]))
  places = place_bodies(semi(), Pose { ..from.pose, position: point(0.04, 0.0) })
  (aside, is_even) = each((0.0004, true), (0.0006, false))
  expect scene.is_even(from, Pose { ..from.pose, position: point(0.02, aside) }, places) == is_even
}
