// **No contact, No jackknife** and **No false stop.** curbs.tests has the low obstacles.

import /dock { Leg, Run }
import /src/motion { roll }
import /src/rig { Rig }
import /src/samples {
  at, block, fence, field_with, post, rig_of, road_train, semi, toy_body, yard_with,
}
import /src/scene { Contact, Stop }
import /src/yard { Yard }
import ./maneuvers { ahead, back, semi_among }

test "a clear move is driven in full" {
  var run = semi_among([])
  expect run.drive(ahead(12.345)) == Leg { move: ahead(12.345), driven: 12.345, stop: none }
  expect run.drive(back(2.0)).driven == 2.0
  expect run.last_frame().stance.pose.position.x.is_near(10.345, 1e-9)
  expect run.last_frame().distance == 14.345 and run.legs().size == 2
}

test "the longest move stops a centimeter from the dock, and can't creep on" {
  var run = semi_among([])
  leg = run.drive(back(1000.0))
  expect leg.stop == :too_near(Contact { body: 1, barrier: :outline_side(3) })
  expect leg.driven.is_near(16.99, 2e-6)
  expect run.drive(back(each(1.0, 0.003, 1e-6))).driven == 0.0
  expect run.drive(ahead(5.0, 0.3)).stop is none
}

test "a thin post stops whichever part meets it first" {
  (y, distance) = each((0.0, 14.99), (1.4, 15.99))  // The nose, or a mirror's arm.
  var run = semi_among([post(20.0, y)])
  leg = run.drive(ahead(40.0))
  expect leg.stop == :too_near(Contact { body: 0, barrier: :obstacle(0) })
  expect leg.driven.is_near(distance, 2e-6)
}

test "a trailer's tail swings out into a fence that its wheels miss" {
  var run = semi_among([fence(-14.0, -1.3, -5.0, -1.3)])
  expect run.drive(ahead(10.0, 0.7)).stop == :too_near(Contact { body: 1, barrier: :obstacle(0) })
  expect run.last_frame().stance.bodies[1].place.origin.y > 0.0
}

test "a tail can't swing through a post and back between two frames" {
  // Over these 4 cm the tail goes 10 cm to the left, and comes back to where it was.
  rig = rig_of(toy_body(), [toy_body(rear_overhang: 100.0)])
  start = at(0.0, 0.0, [-0.010452], heading: -0.010452)
  var run = Run(field_with([post(-99.0, 0.14)]), rig, start)
  leg = run.drive(ahead(0.04, 0.049.atan()))
  expect leg.stop == :too_near(Contact { body: 1, barrier: :obstacle(0) }) and leg.driven < 0.02
}

test "a lane with just over a centimeter to spare is driven through" {
  var run = semi_among([fence(6.0, 1.511, 20.0, 1.511), fence(6.0, -1.511, 20.0, -1.511)])
  expect run.drive(ahead(20.0)).stop is none
}

test "a rig that has been stopped by a barrier may drive along it" {
  // The left mirror's tip is a hair over a centimeter from the fence.
  var run = semi_among([fence(0.0, 1.5100001, 20.0, 1.5100001)])
  expect run.drive(ahead(1.0, 0.7)) == Leg {
    move: ahead(1.0, 0.7),
    driven: 0.0,
    stop: :too_near(Contact { body: 0, barrier: :obstacle(0) }),
  }

  expect run.drive(ahead(1.0)).stop is none
}

test "a rig that drifts into a fence at map coordinates stops there" {
  // The left mirror's tip has 1 cm to go. A micrometer of that is lost in rounding its northing.
  (x, y, heading) = (500_000.0, 5_400_000.0, 0.0003)
  side = y + 1.51 + 4.01 * heading
  outline = block(x - 50.0, y - 50.0, x + 50.0, side).corners
  var run = Run(Yard { ..yard_with([]), outline }, semi(), at(x, y, heading: heading))
  leg = run.drive(ahead(0.02))
  expect leg.stop == :too_near(Contact { body: 0, barrier: :outline_side(2) })
  expect leg.driven.is_near(0.01, 0.001) and run.frames().size < 20
}

test "a hitch that drifts past its limit ever so slowly stops the rig" {
  // This steering would hold the hitch a hair past its limit.
  var run = Run(yard_with([]), semi(), at(0.0, 0.0, [1.2]))
  leg = run.drive(ahead(0.02, (0.4 * 1.2.sin()).atan() + 1e-10))
  expect leg.stop == :hitch_limit(1) and leg.driven < 1e-5
}

test "a rig that one micrometer swings by meters stops before it could leap a post" {
  rig = rig_of(toy_body(hitch_offset: 100.0), [toy_body(rear_overhang: 100.0)])
  var run = Run(field_with([post(-199.0, 3.0)]), rig, at(0.0, 0.0))
  leg = run.drive(ahead(5e-6, 1.4))
  expect leg.driven == 0.0 and leg.stop == :too_sudden
  expect Stop.too_sudden.message() == "the rig swings too suddenly to be followed"
}

test "a rig that one micrometer swings by 4 cm only stops if that's over half of its clearance" {
  rig = rig_of(toy_body(hitch_offset: 100.0), [toy_body(rear_overhang: 100.0)])
  (gap, stop) = each((0.07, some(Stop.too_sudden)), (0.09, none))
  var run = Run(field_with([post(-200.1 - gap, 0.0)]), rig, at(0.0, 0.0))
  expect run.drive(ahead(5e-6, 0.04)).stop == stop
}

test "a trailer can't swing through a post and past its limit within one micrometer" {
  (long_hitch, steering) = (toy_body(hitch_offset: 100.0), 0.44)
  rig = rig_of(long_hitch, [long_hitch, toy_body(rear_overhang: 10.0)])

  // In finer steps, the last trailer swings from straight behind, over the post, to 1.5 radians.
  var pose = at(0.0, 0.0, [0.0, 0.0])
  for _ in 0..1000 { pose = roll(rig, pose, 1e-9, steering) }
  expect pose.hitch_angles[1] < -1.5

  var run = Run(field_with([post(-205.0, -7.0)]), rig, at(0.0, 0.0))
  leg = run.drive(ahead(1e-6, steering))
  expect leg.driven == 0.0 and leg.stop == :too_sudden
}

test "reversing with a bent hitch stops at its limit, and pulling forward frees it" {
  side = each(1.0, -1.0)
  var run = Run(yard_with([]), semi(), at(40.0, 0.0, [0.3 * side]))
  leg = run.drive(back(100.0))
  expect leg.stop == :hitch_limit(1)
  expect leg.driven.is_near(10.0 * (0.6.tan() / 0.15.tan()).ln(), 2e-6)
  expect 1.199999 < run.last_frame().stance.pose.hitch_angles[0] * side <= 1.2
  expect run.drive(ahead(5.0)).stop is none
}

test "a second trailer has a limit of its own" {
  var run = Run(yard_with([]), road_train(), at(40.0, 0.0, [0.0, 0.1]))
  expect run.drive(back(100.0)).stop == :hitch_limit(2)
}

test "a hitch can't pass its limit and come back between two frames" {
  // As the first trailer straightens, the second swings out to 0.26195407 radians and back.
  (limit, stop) = each((0.261954, some(Stop.hitch_limit(2))), (0.2619541, none))
  var rig = road_train()
  rig.trailers[1].max_hitch_angle = limit
  var run = Run(field_with([]), rig, at(0.0, 0.0, [0.6, 0.0]))
  expect run.drive(ahead(20.0)).stop == stop
}

test "a tractor can drive without a trailer" {
  var run = Run(yard_with([]), Rig { ..semi(), trailers: [] }, at(0.0, 0.0))
  expect run.drive(back(100.0)).driven.is_near(28.99, 2e-6)
}
