import math { pi }
import /dock { Run }
import /src/docking { Docking, Tolerances }
import /src/geometry { Placement, Segment, point }
import /src/rig { Rig }
import /src/samples { at, field_with, road_train, semi }
import /src/yard { Yard }
import ./maneuvers { back, demo, demo_trailer, driven, example, usual }

fn Docking.measures(self, gap: F64, offset: F64, skew: F64) -> Bool {
  @gap.is_near(gap, 5e-4) and @offset.is_near(offset, 5e-4) and @skew.is_near(skew, 5e-4)
}

// The tractor is at the origin. This is tried with the dock's ends in each order.
fn docking_at(dock: Segment, rig: Rig, heading: F64 = 0.0) -> Docking {
  yard = Yard { ..field_with([]), dock: each(dock, Segment { from: dock.to, to: dock.from }) }
  Run(yard, rig, at(0.0, 0.0, heading: heading)).docking(usual)
}

fn dock_around(x: F64, y: F64) -> Segment {
  Segment { from: point(x, y - 2.0), to: point(x, y + 2.0) }
}

test "a rig that's parked askew is measured the same, whichever way the yard is turned" {
  turn = Placement(point(0.0, 0.0), each(0.0, 1.0, pi, -2.0, 20.0))
  dock = Segment { from: turn.to_world(point(-30.0, -2.0)), to: turn.to_world(point(-30.0, 2.0)) }
  docking = docking_at(dock, semi(), turn.heading + 0.1)
  expect docking.measures(17.065, -1.298, 0.1) and not docking.is_docked
}

test "it's only docked if all three measures are within their tolerances" {
  (gap, offset, skew) = (each(18.0, 17.0), each(1.3, 1.29), each(0.11, 0.09))
  expect example(heading: 0.1).docking(Tolerances { gap, offset, skew }).is_docked
    == (gap == 18.0 and offset == 1.3 and skew == 0.11)
}

test "a tolerance may be met exactly, and may be zero or huge" {
  gap = each(17.0, F64.max_value())
  expect example().docking(Tolerances { gap, offset: 0.0, skew: 0.0 }).is_docked
}

test "a bad tolerance is refused by name" {
  bad = each(-1.0, F64.nan(), F64.infinity())
  expect example().docking(Tolerances { ..usual, gap: bad }) fails :bad_tolerance(:gap)
  expect example().docking(Tolerances { ..usual, offset: bad }) fails :bad_tolerance(:offset)
  expect example().docking(Tolerances { ..usual, skew: bad }) fails problem
    and problem.message() == "the skew tolerance must be finite, and not negative"
}

test "out is toward the middle of the outline, wherever the tail and the axle are" {
  // The trailer's tail is at -13, its axle at -10 and its middle at -6.
  expect docking_at(dock_around(-6.1, 1.0), semi()).measures(-6.9, -1.0, 0.0)

  facing = docking_at(dock_around(-5.9, 1.0), semi())
  expect Docking { ..facing, skew: facing.skew.abs() }.measures(7.1, 1.0, pi)
}

test "it's the last body that docks" {
  expect docking_at(dock_around(-30.0, 0.0), road_train()).measures(9.5, 0.0, 0.0)
  expect docking_at(dock_around(-30.0, 0.0), Rig { ..semi(), trailers: [] })
    .measures(29.0, 0.0, 0.0)
}

test "it's the last frame that's judged" {
  docking = driven(example(), [back(50.0)]).docking(usual)
  expect docking.measures(0.01, 0.0, 0.0) and docking.is_docked
}

test "the demo docks, but its replay with a wheelbase 10 cm shorter doesn't" {
  run = demo()
  expect run.docking(usual).is_docked

  docking = run.replay_with([demo_trailer(10.1, 2.5)]).docking(usual)
  expect docking.offset.is_near(1.65, 0.005) and not docking.is_docked
}
