// What counts as part of a rig, of an obstacle and of the dock.

import math { pi }
import /dock { Run }
import /src/docking { Docking }
import /src/geometry { Segment, point }
import /src/samples { at, block, drawbar_trailer, fence, post, semitrailer }
import /src/scene { Contact }
import /src/yard { Barrier, Obstacle, Yard }
import ./maneuvers { ahead, back, driven, example_rig, example_yard, open_ground, usual }

fn expect_stopped(run: Run, distance: F64, body: Int, barrier: Barrier) {
  [leg] = run.legs() else panic("it made one move")
  expect leg.driven.is_near(distance, 2e-6) and leg.stop == :too_near(Contact { body, barrier })
}

test "the arm of a mirror that's beyond a corner is the whole rectangle out to it" {
  (is_low, distance, barrier) =
    each((false, 3.99, Barrier.obstacle(0)), (true, 23.99, Barrier.outline_side(1)))
  yard = example_yard([Obstacle { ..post(10.0, 1.3), is_low }])
  run = Run(yard, example_rig(mirrors: [point(6.0, 2.0)]), at(0.0, 0.0))
  expect_stopped(driven(run, [ahead(50.0)]), distance, 0, barrier)
}

test "a drawbar can't start over a low post, in a new run or a replay" {
  (yard, both) = (
    example_yard([Obstacle { ..post(-14.5, 0.0), is_low: true }]),
    [semitrailer(), drawbar_trailer()],
  )
  message = "at the start, trailer 2 is too near obstacle 0"
  expect Run(yard, example_rig(both), at(0.0, 0.0)) fails problem and problem.message() == message

  alone = Run(yard, example_rig(both[..1]), at(0.0, 0.0))
  expect alone.replay_with(both) fails problem and problem.message() == message
}

test "ground that an obstacle goes around twice is outside it, though its sides still stop the rig" {
  once = block(-20.0, -20.0, 20.0, 20.0)
  expect Run(open_ground([once]), example_rig(), at(0.0, 0.0)) fails :starts_blocked(_)

  twice = Obstacle { ..once, corners: once.corners + once.corners }
  run = Run(open_ground([twice]), example_rig(), at(0.0, 0.0))
  expect_stopped(driven(run, [ahead(50.0)]), 14.99, 0, :obstacle(0))
}

test "ground that the yard's outline goes around twice is outside the yard" {
  yard = Yard { ..open_ground(), outline: open_ground().outline + open_ground().outline }
  expect Run(yard, example_rig(), at(0.0, 0.0)) fails :starts_outside_yard
}

const near_dock = Segment { from: point(-20.0, -2.0), to: point(-20.0, 2.0) }

test "a dock in open ground stops nothing, and a tail that's past it has a negative gap" {
  parked = Run(Yard { ..example_yard(), dock: near_dock }, example_rig(), at(0.0, 0.0))
  run = driven(parked, [back(8.0)])
  Docking { gap, offset, skew, .. } = run.docking(usual)
  expect run.legs()[0].stop is none and gap.is_near(-1.0, 1e-9) and offset == 0.0 and skew == 0.0
  expect_stopped(driven(parked, [back(50.0)]), 16.99, 1, :outline_side(3))
}

test "a dock on a thin fence shows from both sides" {
  yard = Yard { ..open_ground([fence(-20.0, -9.0, -20.0, 9.0)]), dock: near_dock }
  run = Run(yard, example_rig(), each(at(0.0, 0.0), at(-40.0, 0.0, heading: pi)))
  expect run.frames()[0].sight_lines.map(sight => sight.mirror) == [0]
}
