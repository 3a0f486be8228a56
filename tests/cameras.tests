// Worked cases for cameras.

import math { pi }
import /dock { Run }
import /src/geometry { point }
import /src/motion { Pose }
import /src/rig { Mirror, Rig, Tractor, Trailer }
import /src/samples { block, tractor, with_camera, yard_with }
import /src/yard { Obstacle, Yard }
import ./maneuvers { back, driven, trailer }

// README.md's yard. The dock is on x = -30.
fn example_yard(obstacles: [Obstacle] = []) -> Yard {
  Yard { ..yard_with(obstacles), outline: block(-30.0, -15.0, 30.0, 15.0).corners }
}

// README.md's tractor and start. A straight `trailer()` has its tail at (-13, 0).
fn park(yard: Yard, trailers: [Trailer], mirrors: [Mirror] = [], hitch_angles: [F64] = []) -> Run {
  start = Pose { position: point(0.0, 0.0), heading: 0.0, hitch_angles }
  Run(yard, Rig { tractor: Tractor { ..tractor(), mirrors }, trailers }, start)
}

test "a bad camera is refused by name in a new run, a replay and following" {
  (aim, field_of_view, message) = each(
    (pi, 3.1, "the field_of_view of trailer 1's camera must be from 0.01 to 3"),
    (pi, -1.0, "the field_of_view of trailer 1's camera must be from 0.01 to 3"),
    (
      F64.nan(),
      2.0,
      "the aim of trailer 1's camera must be from -6.283185307179586 to 6.283185307179586",
    ),
  )

  bad = with_camera(trailer(), aim, field_of_view)
  run = driven(park(example_yard(), [trailer()]), [back(1.0)])
  expect park(example_yard(), [bad]) fails problem and problem.message() == message
  expect run.replay_with([bad]) fails problem and problem.message() == message
  expect run.follow_with([bad]) fails problem and problem.message() == message
}
