// A run's closest calls.

import /src/geometry { point }
import /src/samples { block, post }
import ./maneuvers { ahead, back, semi_among }

test "each body's closest call is found, with when it was" {
  var run = semi_among([post(10.0, 1.75), post(-20.0, 0.0)])
  _ = run.drive(back(6.0))
  turning_point = run.frames().size - 1
  _ = run.drive(ahead(13.0))

  [tractor, trailer] = run.closest_by_body() else panic("there are two bodies")
  expect tractor.clearance.barrier == :obstacle(0) and tractor.clearance.gap.is_near(0.25, 0.003)
  expect run.frames()[tractor.frame].distance.is_near(18.0, 0.05)
  expect trailer.frame == turning_point and trailer.clearance.gap.is_near(1.0, 1e-9)
  expect (trailer.clearance.link.from - point(-19.0, 0.0)).length() < 1e-9
}

test "a near miss is still listed after the trailer has reached the dock" {
  var run = semi_among([block(-26.0, 1.35, -25.0, 3.0), post(0.0, -9.0)])
  _ = run.drive(back(50.0))
  calls = run.closest_by_barrier()
  expect calls.size == 6
  expect calls[..3].map(call => (call.body, call.clearance.barrier, call.clearance.gap.to_fixed(2)))
    == [(1, :outline_side(3), "0.01"), (1, :obstacle(0), "0.10"), (0, :obstacle(1), "7.50")]
}
