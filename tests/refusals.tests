// The yards, rigs, starts and moves that are refused.

import /dock { Run }
import /src/geometry { Segment, point }
import /src/motion { Pose }
import /src/rig { Rig }
import /src/samples { at }
import /src/yard { Obstacle, Yard }
import ./maneuvers { example_rig, example_yard }

fn refusal_of(
  yard: Yard = example_yard(),
  rig: Rig = example_rig(),
  start: Pose = at(0.0, 0.0),
) -> Text? {
  _ = Run(yard, rig, start) catch problem { return problem.message() }
  none
}

test "a refusal says just what's wrong with the rig, the yard or the start" {
  expect refusal_of() is none
  expect refusal_of(rig: example_rig(mirrors: [point(4.0, 1.0)]))
    == "mirror 0 is inside the tractor's outline"

  var rig = example_rig()
  rig.trailers[0].body.front_overhang = -10.5
  expect refusal_of(rig: rig) == "the front of body 1 is behind its axle"

  expect refusal_of(example_yard([Obstacle { corners: [], is_low: false }]))
    == "obstacle 0 has no corners"

  dock = Segment { from: point(-30.0, 0.0), to: point(-30.0, 0.0) }
  expect refusal_of(Yard { ..example_yard(), dock }) == "the dock's two ends are the same point"
  expect refusal_of(start: at(0.0, 0.0, [0.0, 0.0]))
    == "the start has more hitch angles than there are trailers"
  expect refusal_of(start: at(40.0, 0.0)) == "the tractor starts outside the yard"
}
