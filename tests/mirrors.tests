// A run's blind distance and its mirror views. src/sight.tests has single sight lines.

import /dock { Run }
import /src/geometry { Segment, point }
import /src/samples { at, fence, semi, yard_with }
import /src/yard { Yard }
import ./maneuvers { ahead, back, semi_among }

test "only reversing without the dock in view is blind" {
  // The dock is 2.4 m wide. Its edges are hidden once the tail is within 3.4 m of it.
  dock = Segment { from: point(-30.0, -1.2), to: point(-30.0, 1.2) }
  var run = Run(Yard { ..yard_with([]), dock }, semi(), at(0.0, 0.0))
  _ = run.drive(ahead(3.0))
  expect run.blind_distance() == 0.0
  _ = run.drive(back(50.0))
  expect run.blind_distance().is_near(3.4, 0.05)
}

test "reversing isn't blind while either mirror shows the dock" {
  side = each(1.0, -1.0)
  var run = semi_among([fence(-25.0, 0.0, -25.0, 9.0 * side)])
  expect run.drive(back(2.0)).driven == 2.0
  expect run.frames().all(frame => frame.sight_lines.size == 1)
  expect run.blind_distance() == 0.0
}

test "driving forward with the dock hidden isn't blind reversing" {
  var run = semi_among([fence(-25.0, -9.0, -25.0, 9.0)])
  for move in [back(1.0), ahead(4.0), back(2.0)] { _ = run.drive(move) }
  expect run.blind_distance().is_near(3.0, 1e-9)
}

test "only a frame of the run has mirror views" {
  frame = each(-1, 1)
  expect semi_among([]).mirror_views(frame) fails problem
    and problem.message() == "the run has no frame {frame}"
}

test "an earlier frame's mirror views stay as they were" {
  var run = semi_among([])
  before = run.mirror_views(0)
  _ = run.drive(back(1.0))
  expect run.mirror_views(0) == before and run.mirror_views(run.frames().size - 1) != before
}
