import math { pi }
import /dock { Followed, Run }
import /src/follow { Stopped }
import /src/geometry { point }
import /src/motion { Pose }
import /src/rig { Body, Rig, Tractor, Trailer }
import /src/scene { Contact, Stop }
import /src/samples { field_with, post, semi }
import ./maneuvers { ahead, back, demo, demo_trailer, driven, example, open_yard, trailer, usual }

fn distance_of(run: Run) -> F64 { run.frames()[run.frames().size - 1].distance }

test "the demo is followed into the dock by shorter and longer trailers" {
  run = demo()
  others = [8.0, 9.0, 10.1, 10.3, 11.4].map(wheelbase => demo_trailer(wheelbase, 12.6 - wheelbase))
  for other in others + [demo_trailer(11.4, 3.7, 2.6)] {
    followed = run.follow_with([other])
    expect followed.ending == :finished and followed.run.corrections() == 1
    expect followed.run.docking(usual).is_docked
  }
}

test "a shorter trailer reverses further, to where the tail was stopped" {
  Followed { run, ending } = driven(example(), [back(50.0)]).follow_with([trailer(8.0, 2.0)])
  expect ending == :finished and run.docking(usual).is_docked and 19.98 <= distance_of(run) <= 19.99
}

test "following is refused as a replay is" {
  (run, other) = (driven(example(), [back(50.0)]), each(trailer(width: 0.0), trailer(28.0)))
  expect run.replay_with([other]) fails problem
    and run.follow_with([other]) fails same
    and same == problem
}

test "a wider trailer is stopped by a post, and doesn't steer around it" {
  original = driven(example([post(-20.0, 1.28)]), [back(10.0), ahead(5.0)])
  Followed { run, ending } = original.follow_with([trailer(width: 2.6)])
  reason = Stop.too_near(Contact { body: 1, barrier: :obstacle(0) })
  expect ending == :stopped(Stopped { stretch: 0, reason })
  expect ending.message() == "stopped in stretch 0: trailer 1 is too near obstacle 0"
  expect distance_of(run).is_near(6.99, 0.005)
  expect run.corrections() == 0 and not run.docking(usual).is_docked
}

test "a stop only completes a stretch if it's within 10 cm of the end" {
  // The wider trailer is stopped with its tail at -19.99, in stretch 1.
  (distance, is_near) = each((8.085, true), (8.095, false))
  original = driven(example([post(-20.0, 1.28)]), [ahead(1.0), back(distance), ahead(5.0)])
  Followed { run, ending } = original.follow_with([trailer(width: 2.6)])
  expect if is_near { ending is :finished } else { ending is :stopped(Stopped { stretch: 1, .. }) }
  expect run.corrections() == Int(is_near)
}

test "neither of two laps is skipped" {
  Followed { run, ending } =
    driven(open_yard(), [ahead(250.0, 0.2)]).follow_with([trailer(8.0, 2.0)])
  expect ending == :finished and 230.0 <= distance_of(run) <= 250.0
}

test "a stiff hitch can't get around a lap" {
  stiff = Trailer { ..trailer(), max_hitch_angle: 0.1 }
  Followed { run, ending } = driven(open_yard(), [ahead(250.0, 0.2)]).follow_with([stiff])
  expect ending is :lost(0) | :stopped(Stopped { stretch: 0, .. })
  expect run.frames().all(frame => frame.stance.pose.hitch_angles[0].abs() <= 0.1)
}

test "two trailers are reversed along the track of one" {
  original = driven(open_yard(), [back(10.0), back(20.0, 0.02)])
  Followed { run, ending } = original.follow_with([trailer(4.0, 1.0), trailer(6.0, 3.0)])
  expect ending == :finished and run.corrections() == 0
}

test "a stretch whose end is already reached is skipped" {
  // The longer trailer's tail starts a meter past where the original's ends.
  Followed { run, ending } = driven(example(), [back(2.0), ahead(5.0)]).follow_with([trailer(13.0)])
  expect ending == :finished and run.corrections() == 0 and distance_of(run).is_near(3.0, 0.01)
}

test "a run that never moved is finished with no legs" {
  original = driven(example(heading: 0.1), each([], [ahead(0.0)]))
  Followed { run, ending } = original.follow_with([trailer(each(10.0, 8.0))])
  expect ending == :finished and run.legs().is_empty()
}

test "a rig is lost as soon as a move leaves it over a meter from the track" {
  // With no trailer, the tractor's axle starts 2 m beside the line that the track continues on.
  tractor = Tractor { ..semi().tractor, body: Body { ..semi().tractor.body, hitch_offset: 4.0 } }
  start = Pose { position: point(0.0, 0.0), heading: 0.0, hitch_angles: [pi / 6.0] }
  original = driven(Run(field_with([]), Rig { ..semi(), tractor }, start), [back(3.0)])
  Followed { run, ending } = original.follow_with([])
  expect ending == :lost(0) and ending.message() == "lost in stretch 0" and run.legs().size == 1
}
