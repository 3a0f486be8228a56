// **Real following** and **Honest finish,** mostly by steering anew. own_moves.tests and
// second_try.tests have the other ways of following.

import math { pi }
import random
import /dock { Run }
import /src/follow { Followed, Stopped }
import /src/geometry { point }
import /src/rig { Body, Rig, Tractor, Trailer }
import /src/samples { at, between, field_with, post, semi, toy_body, tractor }
import /src/scene { Contact, Stop }
import ./maneuvers {
  ahead, back, demo, demo_trailer, distance_of, driven, example, open_yard, tail_in, trailer, usual,
}
import ./random_maneuvers { random_maneuver, random_trailers }
import ./referee { referee, widest_stray }

test "the demo is followed into the dock by shorter and longer trailers" {
  run = demo()
  others = [8.0, 9.0, 10.1, 10.3, 11.4].map(wheelbase => demo_trailer(wheelbase, 12.6 - wheelbase))
  for other in others + [demo_trailer(11.4, 3.7, 2.6)] {
    followed = run.follow_with([other])
    expect followed.ending == :finished and followed.run.corrections() == 1
    expect followed.run.docking(usual).is_docked and referee(run, followed) <= 0.15
  }
}

test "a shorter trailer reverses further, to where the tail was stopped" {
  Followed { run, ending } = driven(example(), [back(50.0)]).follow_with([trailer(8.0, 2.0)])
  expect ending == :finished and run.docking(usual).is_docked and 19.98 <= distance_of(run) <= 19.99
}

test "following is refused as a replay is" {
  (run, other) = (driven(example(), [back(50.0)]), each(trailer(width: 0.0), trailer(28.0)))
  expect run.replay_with([other]) fails problem
    and run.follow_with([other]) fails same
    and same == problem
}

test "a wider trailer is stopped by a post, and doesn't steer around it" {
  original = driven(example([post(-20.0, 1.28)]), [back(10.0), ahead(5.0)])
  Followed { run, ending } = original.follow_with([trailer(width: 2.6)])
  reason = Stop.too_near(Contact { body: 1, barrier: :obstacle(0) })
  expect ending == :stopped(Stopped { stretch: 0, reason })
  expect ending.message() == "stopped in stretch 0: trailer 1 is too near obstacle 0"
  expect distance_of(run).is_near(6.99, 0.005)
  expect run.corrections() == 0 and not run.docking(usual).is_docked
}

test "a stop only completes a stretch if it's within 10 cm of the end" {
  // The wider trailer is stopped with its tail at -19.99, in stretch 1.
  (distance, is_near) = each((8.085, true), (8.095, false))
  original = driven(example([post(-20.0, 1.28)]), [ahead(1.0), back(distance), ahead(5.0)])
  Followed { run, ending } = original.follow_with([trailer(width: 2.6)])
  expect if is_near { ending is :finished } else { ending is :stopped(Stopped { stretch: 1, .. }) }
  expect run.corrections() == Int(is_near)
}

test "neither of two laps is skipped" {
  original = driven(open_yard(), [ahead(250.0, 0.2)])
  Followed { run, ending } = original.follow_with([trailer(8.0, 2.0)])
  expect ending == :finished and 230.0 <= distance_of(run) <= 250.0
  expect widest_stray(original, run) <= 0.15
}

test "a stiff hitch can't get around a lap" {
  stiff = Trailer { ..trailer(), max_hitch_angle: 0.1 }
  Followed { run, ending } = driven(open_yard(), [ahead(250.0, 0.2)]).follow_with([stiff])
  expect ending is :lost(0) | :stopped(Stopped { stretch: 0, .. })
  expect run.frames().all(frame => frame.stance.pose.hitch_angles[0].abs() <= 0.1)
}

test "two trailers are reversed along the track of one" {
  original = driven(open_yard(), [back(10.0), back(20.0, 0.02)])
  Followed { run, ending } = original.follow_with([trailer(4.0, 1.0), trailer(6.0, 3.0)])
  expect ending == :finished and run.corrections() == 0 and widest_stray(original, run) <= 0.15
}

test "a stretch whose end is already reached is skipped" {
  // The longer trailer's tail starts a meter past where the original's ends.
  Followed { run, ending } = driven(example(), [back(2.0), ahead(5.0)]).follow_with([trailer(13.0)])
  expect ending == :finished and run.corrections() == 0 and distance_of(run).is_near(3.0, 0.01)
}

test "a run that never moved is finished with no legs" {
  original = driven(example(heading: 0.1), each([], [ahead(0.0)]))
  Followed { run, ending } = original.follow_with([trailer(each(10.0, 8.0))])
  expect ending == :finished and run.legs().is_empty()
}

test "a rig is lost as soon as a move leaves it over a meter from the track" {
  // With no trailer, the tractor's axle starts 2 m beside the line that the track continues on.
  tractor = Tractor { ..semi().tractor, body: Body { ..semi().tractor.body, hitch_offset: 4.0 } }
  start = at(0.0, 0.0, [pi / 6.0])
  original = driven(Run(field_with([]), Rig { ..semi(), tractor }, start), [back(3.0)])
  Followed { run, ending } = original.follow_with([])
  expect ending == :lost(0) and ending.message() == "lost in stretch 0" and run.legs().size == 1
}

test "a move that goes nowhere doesn't cut a stretch in two" {
  original = driven(example(), [back(5.0), ahead(0.0), back(5.0)])
  Followed { run, ending } = original.follow_with([trailer(each(10.0, 9.0))])
  expect ending == :finished and run.corrections() == 0
  expect (tail_in(run.last_frame()) - point(-23.0, 0.0)).length() <= 0.01
}

test "a rig whose track never leads to the end's line makes no headway" {
  // The original tractor turns by just over or under a right angle, but its far trailer hardly
  // turns.
  (distance, least, most) = each((7.7, 0.0, 2.0), (7.45, 100.0, 200.0))
  link = Trailer { ..trailer(), max_hitch_angle: 2.0 }
  start = at(0.0, 0.0)
  parked = Run(field_with([]), Rig { ..semi(), trailers: List.filled(5, link) }, start)
  original = driven(parked, [ahead(distance, 0.7)])
  Followed { run, ending } = original.follow_with([])
  expect ending == :lost(0) and widest_stray(original, run) < 0.1
  expect least < distance_of(run) < most
}

test "where the original's trailer rolled against its tractor, past the end is still behind it" {
  // Reversing with the hitch at 2 radians takes the tail forward.
  bent = Trailer { ..trailer(), max_hitch_angle: 3.0 }
  start = at(0.0, 0.0, [2.0])
  original = driven(Run(field_with([]), Rig { ..semi(), trailers: [bent] }, start), [back(1.0)])
  (trailers, distance) = each(([bent][..], 1.0), ([bent, bent][..], 0.0))
  Followed { run, ending } = original.follow_with(trailers)
  expect ending == :finished and distance_of(run) == distance
}

test "a stretch that can't be followed doesn't spoil the one before it" {
  original = driven(open_yard(), [back(each(3.0, 10.0, 40.0)), ahead(40.0, each(0.2, 0.35))])
  stiff = Trailer { ..trailer(each(10.0, 8.0)), max_hitch_angle: each(0.02, 0.1, 0.3) }
  expect original.follow_with([stiff]).ending is :lost(1) | :stopped(Stopped { stretch: 1, .. })
}

test "a tractor alone gets to the end, though it turns well inside the original one" {
  original = driven(open_yard(), [ahead(20.0), ahead(6.0, 0.7), ahead(20.0, 0.36), ahead(40.0)])
  expect original.legs().all(leg => leg.stop is none)
  followed = original.follow_with([])
  expect followed.ending == :finished and referee(original, followed) <= 0.15
}

test "both loops of a figure of eight are driven" {
  // Without the straight, a shorter trailer would start partway into the bend, and off the track.
  original = driven(open_yard(), [ahead(5.0), ahead(82.0, 0.3), ahead(82.0, -0.3)])
  Followed { run, ending } = original.follow_with([trailer(each(6.0, 11.0))])
  expect ending == :finished and distance_of(run) > 120.0 and widest_stray(original, run) <= 0.15
}

test "two trailers and a dolly are reversed around a bend" {
  original = driven(open_yard(), [back(15.0), back(20.0, 0.02)])
  var trailers = [trailer(7.0), trailer(2.0, 0.0), trailer(7.0)]
  trailers[0].body.hitch_offset = 1.0
  followed = original.follow_with(trailers)
  expect followed.ending == :finished and referee(original, followed) <= 0.15
}

test "trailers that are too odd to plan for are stopped or lost, and not refused" {
  set_time_limit(120s)

  // Each of these magnifies a swing a thousand times, which overflows the plan's arithmetic.
  odd = Trailer { body: toy_body(hitch_offset: 100.0), max_hitch_angle: pi }
  folded = Trailer { ..odd, body: toy_body(hitch_offset: -100.0) }
  trailers = List.filled_by(each(2, 6, 12), i => if i % 2 == 0 { odd } else { folded })
  start = at(0.0, 0.0, [0.1])
  original = driven(Run(field_with([]), semi(), start), [ahead(50.0, 0.1)])
  expect original.follow_with(trailers).ending is :lost(0) | :stopped(Stopped { stretch: 0, .. })
}

test "other trailers end as the rules say, by moves that I could make myself" (seed: u32) {
  set_time_limit(120s)
  var rng = random.new(seed)
  (maneuver, trailers) = (random_maneuver(edit rng), random_trailers(edit rng))
  followed = maneuver.run.follow_with(trailers)
  _ = maneuver.judge(trailers, followed)
  expect maneuver.redriven(trailers, followed.run) == followed.run
  expect maneuver.run.follow_with(trailers) == followed
  expect followed.run.follow_with(trailers).ending == :finished
}

test "a last trailer that's a little longer or shorter finishes any easy maneuver" (seed: u32) {
  set_time_limit(120s)
  var rng = random.new(seed)
  var trailers = copy [trailer(5.0), trailer(7.0)][rng.below(2)..]
  start = at(0.0, 0.0)
  var original = Run(field_with([]), Rig { tractor: tractor(), trailers }, start)

  // Each move is kept unless it bends a hitch by over three quarters of its limit.
  for _ in 0..4 {
    (distance, steering) =
      (between(edit rng, 1.0, 10.0), between(edit rng, -0.6, 0.6) * rng.float())
    next = driven(original, [
      if rng.chance(0.5) { ahead(distance, steering) } else { back(distance, steering) },
    ])
    if next.frames().all(frame => frame.stance.pose.hitch_angles.all(angle => angle.abs() < 0.9)) {
      original = next
    }
  }

  trailers[trailers.size - 1].body.wheelbase += between(edit rng, -0.3, 0.3)
  followed = original.follow_with(trailers)
  expect followed.ending == :finished and referee(original, followed) <= 0.15
}
