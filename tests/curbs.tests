// Worked cases for low obstacles. The example's cab reaches to y = 1.25, and its mirror to 1.5.

import /src/follow { Followed }
import /src/samples { block, post }
import /src/scene { Contact }
import /src/yard { Obstacle }
import ./maneuvers { ahead, distance_of, driven, example, trailer }

fn curb_from(x: F64, y: F64) -> Obstacle { Obstacle { ..block(x, y, 20.0, 5.0), is_low: true } }

test "a mirror passes over a curb, and may start over it" {
  run = driven(example([curb_from(each(6.0, 0.0), 1.4)]), [ahead(10.0)])
  expect run.legs()[0].driven == 10.0 and run.legs()[0].stop is none
  for call in [run.closest_by_body()[0], run.closest_by_barrier()[0]] {
    expect call.clearance.barrier == :obstacle(0) and call.clearance.gap.is_near(0.15, 1e-9)
  }
}

test "a curb still stops the cab, and what's taller still stops the mirror" {
  (obstacles, distance) = each(
    ([block(6.0, 1.4, 20.0, 5.0)][..], 1.99),
    ([curb_from(6.0, 1.2)][..], 0.99),
    ([curb_from(6.0, 1.4), post(10.0, 1.45)][..], 5.99),
  )

  leg = driven(example(obstacles), [ahead(10.0)]).legs()[0]
  expect leg.driven.is_near(distance, 2e-6)
  expect leg.stop == :too_near(Contact { body: 0, barrier: :obstacle(obstacles.size - 1) })
}

test "a mirror passes over a curb in a replay and in following too" {
  (original, shorter) = (driven(example([curb_from(6.0, 1.4)]), [ahead(10.0)]), trailer(8.0, 2.0))
  expect original.replay_with([shorter]).legs() == original.legs()

  Followed { run, ending } = original.follow_with([shorter])
  expect ending == :finished and distance_of(run).is_near(10.0, 0.001)
}

test "a curb stops a wider trailer in a replay and in following" {
  (original, wider) = (driven(example([curb_from(6.0, 1.4)]), [ahead(10.0)]), trailer(width: 2.8))
  leg = original.replay_with([wider]).legs()[0]
  expect leg.stop is not none and leg.driven.is_near(4.99, 2e-6)

  Followed { run, ending } = original.follow_with([wider])
  expect ending.message() == "stopped in stretch 0: trailer 1 is too near obstacle 0"
  expect distance_of(run).is_near(4.99, 2e-6)
}
