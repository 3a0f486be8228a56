import math { pi }
import ./src/geometry { Point, Segment, encloses, point, unit_vector }
import ./src/motion { place_bodies, roll }
import ./src/problem { BadNumber }
import ./src/rig { Body, Mirror, Tractor }
import ./src/samples {
  at, block, fence, field_with, post, rig_of, road_train, semi, semitrailer, toy_body, yard_with,
}
import ./src/scene { Contact }
import ./src/yard { Obstacle }
import ./tests/maneuvers { ahead, back }

fn semi_among(obstacles: [Obstacle]) -> Run { Run(yard_with(obstacles), semi(), at(0.0, 0.0)) }

test "a clear move is driven in full" {
  var run = semi_among([])
  expect run.drive(ahead(12.345)) == Leg { move: ahead(12.345), driven: 12.345, stop: none }
  expect run.drive(back(2.0)).driven == 2.0
  expect run.last_frame().stance.pose.position.x.is_near(10.345, 1e-9)
  expect run.last_frame().distance == 14.345 and run.legs().size == 2
}

test "the longest move stops a centimeter from the dock, and can't creep on" {
  var run = semi_among([])
  leg = run.drive(back(1000.0))
  expect leg.stop == :too_near(Contact { body: 1, barrier: :outline_side(3) })
  expect leg.driven.is_near(16.99, 2e-6)
  expect run.drive(back(each(1.0, 0.003, 1e-6))).driven == 0.0
  expect run.drive(ahead(5.0, 0.3)).stop is none
}

test "a thin post stops whichever part meets it first" {
  (y, distance) = each((0.0, 14.99), (1.4, 15.99))  // The nose, or a mirror's arm.
  var run = semi_among([post(20.0, y)])
  leg = run.drive(ahead(40.0))
  expect leg.stop == :too_near(Contact { body: 0, barrier: :obstacle(0) })
  expect leg.driven.is_near(distance, 2e-6)
}

test "a trailer's tail swings out into a fence that its wheels miss" {
  var run = semi_among([fence(-14.0, -1.3, -5.0, -1.3)])
  expect run.drive(ahead(10.0, 0.7)).stop == :too_near(Contact { body: 1, barrier: :obstacle(0) })
  expect run.last_frame().stance.bodies[1].place.origin.y > 0.0
}

test "a tail can't swing through a post and back between two frames" {
  // Over these 4 cm the tail goes 10 cm to the left, and comes back to where it was.
  rig = rig_of(toy_body(), [toy_body(rear_overhang: 100.0)])
  start = at(0.0, 0.0, [-0.010452], heading: -0.010452)
  var run = Run(field_with([post(-99.0, 0.14)]), rig, start)
  leg = run.drive(ahead(0.04, 0.049.atan()))
  expect leg.stop == :too_near(Contact { body: 1, barrier: :obstacle(0) }) and leg.driven < 0.02
}

test "a lane with just over a centimeter to spare is driven through" {
  var run = semi_among([fence(6.0, 1.511, 20.0, 1.511), fence(6.0, -1.511, 20.0, -1.511)])
  expect run.drive(ahead(20.0)).stop is none
}

test "a rig that has been stopped by a barrier may drive along it" {
  // The left mirror's tip is a hair over a centimeter from the fence.
  var run = semi_among([fence(0.0, 1.5100001, 20.0, 1.5100001)])
  expect run.drive(ahead(1.0, 0.7)) == Leg {
    move: ahead(1.0, 0.7),
    driven: 0.0,
    stop: :too_near(Contact { body: 0, barrier: :obstacle(0) }),
  }

  expect run.drive(ahead(1.0)).stop is none
}

test "a rig that drifts into a fence at map coordinates stops there" {
  // The left mirror's tip has 1 cm to go. A micrometer of that is lost in rounding its northing.
  (x, y, heading) = (500_000.0, 5_400_000.0, 0.0003)
  side = y + 1.51 + 4.01 * heading
  outline = block(x - 50.0, y - 50.0, x + 50.0, side).corners
  var run = Run(Yard { ..yard_with([]), outline }, semi(), at(x, y, heading: heading))
  leg = run.drive(ahead(0.02))
  expect leg.stop == :too_near(Contact { body: 0, barrier: :outline_side(2) })
  expect leg.driven.is_near(0.01, 0.001) and run.frames().size < 20
}

test "a hitch that drifts past its limit ever so slowly stops the rig" {
  // This steering would hold the hitch a hair past its limit.
  var run = Run(yard_with([]), semi(), at(0.0, 0.0, [1.2]))
  leg = run.drive(ahead(0.02, (0.4 * 1.2.sin()).atan() + 1e-10))
  expect leg.stop == :hitch_limit(1) and leg.driven < 1e-5
}

test "a rig that one micrometer swings by meters stops before it could leap a post" {
  rig = rig_of(toy_body(hitch_offset: 100.0), [toy_body(rear_overhang: 100.0)])
  var run = Run(field_with([post(-199.0, 3.0)]), rig, at(0.0, 0.0))
  leg = run.drive(ahead(5e-6, 1.4))
  expect leg.driven == 0.0 and leg.stop == :too_sudden
  expect Stop.too_sudden.message() == "the rig swings too suddenly to be followed"
}

test "a rig that one micrometer swings by 4 cm only stops if that's over half of its clearance" {
  rig = rig_of(toy_body(hitch_offset: 100.0), [toy_body(rear_overhang: 100.0)])
  (gap, stop) = each((0.07, some(Stop.too_sudden)), (0.09, none))
  var run = Run(field_with([post(-200.1 - gap, 0.0)]), rig, at(0.0, 0.0))
  expect run.drive(ahead(5e-6, 0.04)).stop == stop
}

test "a trailer can't swing through a post and past its limit within one micrometer" {
  (long_hitch, steering) = (toy_body(hitch_offset: 100.0), 0.44)
  rig = rig_of(long_hitch, [long_hitch, toy_body(rear_overhang: 10.0)])

  // In finer steps, the last trailer swings from straight behind, over the post, to 1.5 radians.
  var pose = at(0.0, 0.0, [0.0, 0.0])
  for _ in 0..1000 { pose = roll(rig, pose, 1e-9, steering) }
  expect pose.hitch_angles[1] < -1.5

  var run = Run(field_with([post(-205.0, -7.0)]), rig, at(0.0, 0.0))
  leg = run.drive(ahead(1e-6, steering))
  expect leg.driven == 0.0 and leg.stop == :too_sudden
}

test "reversing with a bent hitch stops at its limit, and pulling forward frees it" {
  side = each(1.0, -1.0)
  var run = Run(yard_with([]), semi(), at(40.0, 0.0, [0.3 * side]))
  leg = run.drive(back(100.0))
  expect leg.stop == :hitch_limit(1)
  expect leg.driven.is_near(10.0 * (0.6.tan() / 0.15.tan()).ln(), 2e-6)
  expect 1.199999 < run.last_frame().stance.pose.hitch_angles[0] * side <= 1.2
  expect run.drive(ahead(5.0)).stop is none
}

test "a second trailer has a limit of its own" {
  var run = Run(yard_with([]), road_train(), at(40.0, 0.0, [0.0, 0.1]))
  expect run.drive(back(100.0)).stop == :hitch_limit(2)
}

test "a hitch can't pass its limit and come back between two frames" {
  // As the first trailer straightens, the second swings out to 0.26195407 radians and back.
  (limit, stop) = each((0.261954, some(Stop.hitch_limit(2))), (0.2619541, none))
  var rig = road_train()
  rig.trailers[1].max_hitch_angle = limit
  var run = Run(field_with([]), rig, at(0.0, 0.0, [0.6, 0.0]))
  expect run.drive(ahead(20.0)).stop == stop
}

test "a tractor can drive without a trailer" {
  var run = Run(yard_with([]), Rig { ..semi(), trailers: [] }, at(0.0, 0.0))
  expect run.drive(back(100.0)).driven.is_near(28.99, 2e-6)
}

test "a start that's impossible is refused" {
  yard = yard_with([block(20.0, -20.0, 55.0, 20.0)])
  expect Run(yard, semi(), at(100.0, 0.0)) fails :starts_outside_yard
  expect Run(yard, semi(), at(40.0, 0.0)) fails :starts_blocked(:too_near(Contact {
    body: 0,
    barrier: :obstacle(0),
  }))

  expect Run(yard, semi(), at(-20.0, 0.0)) fails problem
    and problem.message() == "at the start, trailer 1 is too near side 3 of the yard"
  expect Run(yard, semi(), at(0.0, 0.0, [each(1.3, F64.nan())])) fails :starts_blocked(
    :hitch_limit(1)
  )
  expect Run(yard, semi(), at(0.0, 0.0, [0.0, 0.0])) fails :too_many_hitch_angles
  expect Run(yard, semi(), at(F64.nan(), 0.0)) fails :out_of_range(BadNumber {
    quantity: :start_position,
    index: 0,
  })

  expect Run(yard, semi(), at(0.0, 0.0, heading: F64.infinity())) fails :out_of_range(BadNumber {
    quantity: :start_heading,
    index: 0,
  })
}

test "a start wholly inside a solid obstacle is refused, whatever its shape and height" {
  // Each is a regular polygon whose sides are at least 15 m from the tractor's axle.
  (count, way) = (each(3, 4, 7), each(1.0, -1.0))
  corners = List.filled_by(count, i => unit_vector(way * 2.0 * pi * F64(i) / F64(count)) * 30.0)
  yard = field_with([post(90.0, 90.0), Obstacle { corners, is_low: each(false, true) }])
  expect Run(yard, semi(), at(0.0, 0.0)) fails :starts_blocked(:too_near(Contact {
    body: 0,
    barrier: :obstacle(1),
  }))

  expect Run(yard, semi(), at(each(-50.0, 50.0), 0.0)) succeeds
}

test "a rig may start in the notch of an L-shaped obstacle, but not of an L-shaped yard" {
  corners = [
    (-20.0, -20.0),
    (50.0, -20.0),
    (50.0, 50.0),
    (20.0, 50.0),
    (20.0, -9.0),
    (-20.0, -9.0),
  ].map(((x, y)) => point(x, y))
  expect Run(field_with([Obstacle { corners, is_low: false }]), semi(), at(0.0, 0.0)) succeeds
  expect Run(
    Yard { ..yard_with([]), outline: corners },
    semi(),
    at(0.0, 0.0),
  ) fails :starts_outside_yard
}

test "a bad move is refused, and changes nothing" {
  var run = semi_among([])
  expect run.drive(ahead(1.0, each(0.71, -0.71, F64.nan()))) fails :steering_past_lock
  expect run.drive(ahead(each(-1.0, 1000.1, F64.nan()))) fails problem
    and problem.message() == "move_distance [0] must be from 0 to 1000"
  expect run.frames().size == 1 and run.legs().is_empty()
}

type Shunt = forward | backward | wait_in_forward | wait_in_reverse
type Shunts = List<Shunt> where it.size <= 40

test "corrections are the times that reversing is followed by driving forward" (shunts: Shunts) {
  var run = semi_among([]), gears = ""
  for shunt in shunts {
    _ = run.drive(match shunt {
      :forward => ahead(0.1, 0.2)
      :backward => back(0.1)
      :wait_in_forward => ahead(0.0)
      :wait_in_reverse => back(0.0, 0.5)
    })

    if shunt == :forward { gears.add("F") }
    if shunt == :backward { gears.add("R") }
    expect run.corrections() == gears.count("RF")
  }
}

test "a move that's blocked from the start isn't a change of direction" {
  // The trailer starts a hair over a centimeter from the fence behind it.
  var run = semi_among([fence(-13.0100005, -5.0, -13.0100005, 5.0)])
  expect run.drive(back(1.0)).driven == 0.0
  expect run.drive(ahead(1.0)).driven == 1.0 and run.corrections() == 0
}

test "a pull forward on the wrong lock goes nowhere, and isn't a correction" {
  var run = Run(field_with([]), semi(), at(0.0, 0.0))
  expect run.drive(back(50.0, each(0.3, 0.4, 0.5))).stop == :hitch_limit(1)

  frames = copy run.frames()
  leg = run.drive(ahead(5.0, -0.7))
  expect leg.driven == 0.0 and leg.stop == :hitch_limit(1)
  expect run.frames() == frames and run.corrections() == 0
  expect run.drive(ahead(0.0005)).driven == 0.0005 and run.corrections() == 1
}

test "only a change of direction goes nowhere, and only if it's stopped within a millimeter" {
  // Two fences leave the rig this many micrometers, and it starts against one of them.
  (room, is_forward) = (each(1, 2, 999, 1000, 1001, 5000), each(true, false))
  (front, rear) = if is_forward { (meters(room), 0.0) } else { (0.0, meters(room)) }
  var run = semi_among([5.0100005 + front, -13.0100005 - rear].map(x => fence(x, -5.0, x, 5.0)))
  (out, home) = if is_forward { (ahead(1.0), back(1.0)) } else { (back(1.0), ahead(1.0)) }

  // It gets to the other fence, with its first move or its second.
  first = run.drive(Move { ..out, distance: each(0.0, 1e-6) })
  expect (first.driven + run.drive(out).driven).is_near(meters(room), 1e-12)

  leg = run.drive(home)
  expect leg.stop
    == :too_near(Contact { body: Int(is_forward), barrier: :obstacle(Int(is_forward)) })
  expect leg.driven == if room <= 1000 { 0.0 } else { meters(room) }
  expect run.corrections() == Int(room > 1000 and not is_forward)
}

test "a change of direction adds no frame, though it takes many steps to find its stop" {
  // This hitch swings from one limit to the other in under a millimeter.
  var rig = rig_of(toy_body(hitch_offset: 1.0), [toy_body()])
  rig.trailers[0].max_hitch_angle = 0.2
  var run = Run(field_with([]), rig, at(0.0, 0.0))
  expect run.drive(back(1.0, 1.4)).driven < 0.0004 and run.frames().size > 10

  frames = copy run.frames()
  expect run.drive(ahead(1.0, 1.4)).stop == :hitch_limit(1) and run.frames() == frames
}

test "only reversing without the dock in view is blind" {
  // The dock is 2.4 m wide. Its edges are hidden once the tail is within 3.4 m of it.
  dock = Segment { from: point(-30.0, -1.2), to: point(-30.0, 1.2) }
  var run = Run(Yard { ..yard_with([]), dock }, semi(), at(0.0, 0.0))
  _ = run.drive(ahead(3.0))
  expect run.blind_distance() == 0.0
  _ = run.drive(back(50.0))
  expect run.blind_distance().is_near(3.4, 0.05)
}

test "reversing isn't blind while either mirror shows the dock" {
  side = each(1.0, -1.0)
  var run = semi_among([fence(-25.0, 0.0, -25.0, 9.0 * side)])
  expect run.drive(back(2.0)).driven == 2.0
  expect run.frames().all(frame => frame.sight_lines.size == 1)
  expect run.blind_distance() == 0.0
}

test "driving forward with the dock hidden isn't blind reversing" {
  var run = semi_among([fence(-25.0, -9.0, -25.0, 9.0)])
  for move in [back(1.0), ahead(4.0), back(2.0)] { _ = run.drive(move) }
  expect run.blind_distance().is_near(3.0, 1e-9)
}

test "ground that's passed over twice counts once" {
  var run = Run(yard_with([]), semi(), at(0.0, 0.0, heading: each(0.0, 0.7, pi / 2.0)))
  expect 18.0 * 2.5 <= run.swept_ground().area <= 18.06 * 2.56

  _ = run.drive(ahead(4.0))
  _ = run.drive(back(6.0))
  expect 24.0 * 2.5 <= run.swept_ground().area <= 24.06 * 2.56
}

test "a full circle sweeps a ring, from the inner wheel to the outer front corner" {
  var run = Run(yard_with([]), Rig { ..semi(), trailers: [] }, at(0.0, 0.0))
  _ = run.drive(ahead(2.0 * pi * 5.0, 0.8.atan()))
  swept = run.swept_ground()
  (inner, outer) = (3.75, 6.25.hypot(5.0))
  expect swept.rings.size == 2
  expect pi * (outer * outer - inner * inner) <= swept.area
  expect swept.area <= pi * ((outer + 0.03).powi(2) - (inner - 0.03).powi(2))
}

fn SweptGround.has(self, target: Point) -> Bool {
  @rings.count(ring => encloses(ring.corners, target)) % 2 == 1
}

test "the ground under a drawbar is swept, and the ground under a mirror isn't" {
  // The first trailer's tail is at -13, its hitch at -13.5, and the second one's front at -15.5.
  swept = Run(yard_with([]), road_train(), at(0.0, 0.0)).swept_ground()
  expect swept.has(point(-13.25, 0.0)) and swept.has(point(-14.5, 0.0))
  expect not swept.has(point(-14.5, 0.05)) and not swept.has(point(4.0, 1.45))
}

test "a corner's arc is swept where it bows into the next cell between two frames" {
  // The outer front corner goes around a circle that reaches 0.1 micrometers past 8 m.
  way = unit_vector(F64(each(0..4)) * pi / 2.0)
  center = way * (8.0 + 1e-7 - 6.25.hypot(5.0))
  var run = Run(yard_with([]), Rig { ..semi(), trailers: [] }, at(center.x, center.y - 5.0))
  _ = run.drive(ahead(2.0 * pi * 5.0, 0.8.atan()))
  expect run.swept_ground().has(way * (8.0 + 5e-8))
}

test "a tail's arc is swept even if one micrometer swings it by centimeters" {
  rig = rig_of(toy_body(hitch_offset: 100.0), [toy_body(rear_overhang: 100.0)])
  var run = Run(field_with([]), rig, at(0.0, 0.0))
  expect run.drive(ahead(5e-6, each(1.4, -1.4))).stop == :too_sudden
  steering = each(0.04, -0.04)
  expect run.drive(ahead(5e-6, steering)).stop is none

  swept = run.swept_ground()
  for frame in run.frames()[..5] {
    halfway = place_bodies(rig, roll(rig, frame.stance.pose, 5e-7, steering))
    expect swept.has(halfway[1].to_world(point(-100.0, 0.0)))
  }
}

test "each body's closest call is found, with when it was" {
  var run = semi_among([post(10.0, 1.75), post(-20.0, 0.0)])
  _ = run.drive(back(6.0))
  turning_point = run.frames().size - 1
  _ = run.drive(ahead(13.0))

  [tractor, trailer] = run.closest_by_body() else panic("there are two bodies")
  expect tractor.clearance.barrier == :obstacle(0) and tractor.clearance.gap.is_near(0.25, 0.003)
  expect run.frames()[tractor.frame].distance.is_near(18.0, 0.05)
  expect trailer.frame == turning_point and trailer.clearance.gap.is_near(1.0, 1e-9)
  expect (trailer.clearance.link.from - point(-19.0, 0.0)).length() < 1e-9
}

test "a near miss is still listed after the trailer has reached the dock" {
  var run = semi_among([block(-26.0, 1.35, -25.0, 3.0), post(0.0, -9.0)])
  _ = run.drive(back(50.0))
  calls = run.closest_by_barrier()
  expect calls.size == 6
  expect calls[..3].map(call => (call.body, call.clearance.barrier, call.clearance.gap.to_fixed(2)))
    == [(1, :outline_side(3), "0.01"), (1, :obstacle(0), "0.10"), (0, :obstacle(1), "7.50")]
}

fn shunted() -> Run {
  var run = Run(yard_with([post(14.0, 3.0)]), semi(), at(0.0, 0.0, [0.05]))
  for move in [back(30.0), ahead(0.0), ahead(6.0, 0.1), back(2.0, -0.3)] { _ = run.drive(move) }
  run
}

test "a replay with the same trailer is the same run" {
  run = shunted()
  expect run.legs()[0].stop is not none
  expect run.replay_with(semi().trailers) == run
}

test "a replay with other trailers is the run that they would have made" {
  trailers = each([], [semitrailer(6.0)], road_train().trailers)
  var fresh = Run(
    yard_with([post(14.0, 3.0)]),
    Rig { ..semi(), trailers },
    at(0.0, 0.0, [0.05].first_items(trailers.size)),
  )

  for leg in shunted().legs() { _ = fresh.drive(leg.move) }
  expect shunted().replay_with(trailers) == fresh
}

test "a replay starts where its run did, and not where it ended" {
  start = Pose { position: point(20.0, -3.0), heading: 0.8, hitch_angles: [0.2] }
  var run = Run(yard_with([]), semi(), start)
  _ = run.drive(ahead(1.0, 0.3))
  expect run.replay_with(road_train().trailers).frames()[0].stance.pose
    == Pose { ..start, hitch_angles: [0.2, 0.0] }
}

test "a shorter trailer goes on where the longer one was stopped" {
  var run = semi_among([])
  expect run.drive(back(20.0)).stop is not none
  expect run.replay_with([semitrailer(6.0)]).legs()
    == [Leg { move: back(20.0), driven: 20.0, stop: none }]
}

test "a replay is refused if its trailer is impossible, or doesn't fit at the start" {
  expect shunted().replay_with([semitrailer(0.0)]) fails :out_of_range(_)
  expect shunted().replay_with([semitrailer(28.0)]) fails :starts_blocked(_)
}

test "any distance has a frame" {
  var run = semi_among([])
  _ = run.drive(ahead(0.1))
  expect run.frames().map(frame => frame.distance) == [0.0, 0.04, 0.08, 0.1]
  expect [-1.0, F64.nan(), 0.0, 0.039, 0.04, 0.1, 1e300].map(d => run.frame_at(d))
    == [0, 0, 0, 0, 1, 3, 3]
}

test "a toy that turns on the spot still gets a frame for each small turn" {
  var run = Run(yard_with([]), rig_of(toy_body(), []), at(0.0, 0.0))
  expect run.drive(ahead(0.2, 1.4)).stop is none

  headings = run.frames().map(frame => frame.stance.pose.heading)
  for i in 1..headings.size { expect 0.0 < headings[i] - headings[i - 1] <= 0.02 }
  expect headings[headings.size - 1].is_near(2.0 * 1.4.tan(), 1e-9)
}

test "rigs at the ends of the ranges can be driven and measured, far from the origin" {
  body = Body {
    wheelbase: each(0.1, 100.0),
    front_overhang: 0.0,
    rear_overhang: 0.0,
    width: each(0.1, 100.0),
    hitch_offset: each(-100.0, 100.0),
  }

  mirror = Mirror { position: point(-100.0, 100.0), aim: -2.0 * pi, field_of_view: each(0.01, 3.0) }
  trailer = Trailer { body, max_hitch_angle: pi }
  rig = Rig {
    tractor: Tractor { body, max_steering: 1.4, mirrors: [mirror] },
    trailers: [trailer, trailer],
  }

  yard = Yard {
    outline: [point(-1e7, -1e7), point(1e7, -1e7), point(1e7, 1e7), point(-1e7, 1e7)],
    obstacles: [],
    dock: Segment { from: point(1e7, -1e7), to: point(1e7, 1e7) },
  }

  var run = Run(yard, rig, at(9_999_000.0, -9_999_000.0, heading: 1e6))
  expect run.drive(ahead(2e-5, 1.4)) succeeds
  expect run.swept_ground().area >= body.wheelbase * body.width
  expect run.mirror_views(run.frames().size - 1).size == 1
  expect run.closest_by_barrier().size == 4 and run.closest_by_body().size == 3
}

test "only a frame of the run has mirror views" {
  frame = each(-1, 1)
  expect semi_among([]).mirror_views(frame) fails problem
    and problem.message() == "the run has no frame {frame}"
}

test "an earlier frame's mirror views stay as they were" {
  var run = semi_among([])
  before = run.mirror_views(0)
  _ = run.drive(back(1.0))
  expect run.mirror_views(0) == before and run.mirror_views(run.frames().size - 1) != before
}

test "a body's corners are its rear right, front right, front left and rear left" {
  expect semi_among([]).frames()[0].stance.bodies[0].corners
    == [point(-1.0, -1.25), point(5.0, -1.25), point(5.0, 1.25), point(-1.0, 1.25)]
}
