// **Fair count.**

import ./maneuvers { ahead, back, driven, example }

test "a move forward only counts if it rounds to a micrometer" {
  (distance, rounded, count) = each((4e-7, 0.0, 0), (6e-7, 1e-6, 1))
  var run = driven(example(), [back(1.0)])
  frame_count = run.frames().size
  leg = run.drive(ahead(distance))
  expect leg.driven == rounded and leg.stop is none
  expect run.frames().size == frame_count + count and run.corrections() == count
}
