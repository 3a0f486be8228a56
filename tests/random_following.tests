// Follows random maneuvers, and has the referee judge each.

import random { Rng }
import /dock { Move, Run }
import /src/follow { Followed }
import /src/geometry { Point, point, unit_vector }
import /src/motion { Pose }
import /src/rig { Body, Rig, Trailer }
import /src/samples { at, between, block, field_with, post, tractor, with_camera }
import /src/yard { Yard }
import ./maneuvers {
  ahead, back, driven, expect_same_but_cameras, in_centimeters, moves_driven, moves_of, trailer,
}
import ./referee { referee, second_try, widest_stray_in_step }

fn random_trailers(edit rng: Rng) -> List<Trailer> {
  List.filled_by(rng.below(4), _ => {
    body = Body {
      wheelbase: between(edit rng, 2.0, 10.0),
      front_overhang: 0.0,
      rear_overhang: between(edit rng, 0.0, 3.0),
      width: 2.5,
      hitch_offset: between(edit rng, -0.8, 2.5),
    }

    Trailer { body, max_hitch_angle: between(edit rng, 0.5, 2.0) }
  })
}

data World { yard: Yard, rig: Rig, start: Pose, run: Run }

fn random_world(edit rng: Rng) -> World {
  center = if rng.chance(0.3) { point(500_000.0, 5_400_000.0) } else { point(0.0, 0.0) }
  heading = between(edit rng, -7.0, 7.0)

  // The posts leave room for any of these rigs to start.
  obstacles = List.filled_by(6, i => {
    side = between(edit rng, 2.0, 8.0) * if i % 2 == 0 { 1.0 } else { -1.0 }
    place = center + point(between(edit rng, -25.0, 15.0), side).rotate(unit_vector(heading))
    post(place.x, place.y)
  })

  outline = block(-99.0, -99.0, 99.0, 99.0).corners.map(corner => center + corner)
  yard = Yard { ..field_with(obstacles), outline }
  var rig = Rig { tractor: tractor(), trailers: random_trailers(edit rng) }
  rig.tractor.body.hitch_offset = between(edit rng, -0.8, 2.0)

  // Some moves are only a few millimeters long.
  moves = List.filled_by(4, _ => Move {
    direction: if rng.chance(0.5) { :forward } else { :backward },
    distance: rng.float() * if rng.chance(0.15) { 0.02 } else { 8.0 },
    steering: between(edit rng, -0.7, 0.7) * rng.float(),
  })

  start = Pose { position: center, heading, hitch_angles: [] }
  World { yard, rig, start, run: driven(Run(yard, rig, start), moves) }
}

// Drives a run's moves afresh.
fn World.redriven(self, trailers: [Trailer], run: Run) -> Run {
  driven(Run(@yard, Rig { ..@rig, trailers }, @start), moves_of(run))
}

// Referees a followed run, and returns the furthest that it was from the track. The original's own
// trailers may have to make every move to stay there, where the referee would skip a tiny one.
fn World.judge(self, trailers: [Trailer], followed: Followed) -> F64 {
  if trailers == @rig.trailers and moves_driven(followed.run) == moves_driven(@run) {
    widest_stray_in_step(@run, followed.run)
  } else {
    referee(@run, followed)
  }
}

test "other trailers end as the rules say, by moves that I could make myself" (seed: u32) {
  set_time_limit(120s)
  var rng = random.new(seed)
  (world, trailers) = (random_world(edit rng), random_trailers(edit rng))
  followed = world.run.follow_with(trailers)
  _ = world.judge(trailers, followed)
  expect world.redriven(trailers, followed.run) == followed.run
  expect world.run.follow_with(trailers) == followed
  expect followed.run.follow_with(trailers).ending == :finished
}

test "its own trailers finish, within a centimeter of the track" (seed: u32) {
  set_time_limit(120s)
  var rng = random.new(seed)
  world = random_world(edit rng)
  followed = world.run.follow_with(world.rig.trailers)
  expect followed.ending == :finished and world.judge(world.rig.trailers, followed) <= 0.01
  expect world.redriven(world.rig.trailers, followed.run) == followed.run
}

fn with_random_cameras(edit rng: Rng, trailers: [Trailer]) -> List<Trailer> {
  trailers.map(plain => {
    (aim, field_of_view) = (between(edit rng, -6.28, 6.28), between(edit rng, 0.01, 3.0))
    if rng.chance(0.8) { with_camera(plain, aim, field_of_view) } else { plain }
  })
}

test "cameras change no driving, and each one that's fitted leaves it no blinder" (seed: u32) {
  set_time_limit(120s)
  var rng = random.new(seed)
  world = random_world(edit rng)
  own = with_random_cameras(edit rng, world.rig.trailers)
  fitted = world.redriven(own, world.run)
  expect_same_but_cameras(fitted, world.run)

  var replay = copy world.run
  for count in 1..=own.size {
    next = replay.replay_with(own[..count] + world.rig.trailers[count..])
    expect next.blind_distance() <= replay.blind_distance()
    replay = next
  }

  expect replay == fitted

  trailers = if rng.chance(0.5) { random_trailers(edit rng) } else { copy world.rig.trailers }
  plain = world.run.follow_with(trailers)
  expect fitted.follow_with(trailers) == plain

  followed = fitted.follow_with(with_random_cameras(edit rng, trailers))
  expect_same_but_cameras(followed.run, plain.run)
  expect followed.ending == plain.ending
    and followed.run.blind_distance() <= plain.run.blind_distance()
}

test "a last trailer that's a little longer or shorter finishes any easy maneuver" (seed: u32) {
  set_time_limit(120s)
  var rng = random.new(seed)
  var trailers = copy [trailer(5.0), trailer(7.0)][rng.below(2)..]
  start = at(0.0, 0.0)
  var original = Run(field_with([]), Rig { tractor: tractor(), trailers }, start)

  // Each move is kept unless it bends a hitch by over three quarters of its limit.
  for _ in 0..4 {
    (distance, steering) =
      (between(edit rng, 1.0, 10.0), between(edit rng, -0.6, 0.6) * rng.float())
    next = driven(original, [
      if rng.chance(0.5) { ahead(distance, steering) } else { back(distance, steering) },
    ])
    if next.frames().all(frame => frame.stance.pose.hitch_angles.all(angle => angle.abs() < 0.9)) {
      original = next
    }
  }

  trailers[trailers.size - 1].body.wheelbase += between(edit rng, -0.3, 0.3)
  followed = original.follow_with(trailers)
  expect followed.ending == :finished and referee(original, followed) <= 0.15
}

// Changes all that has no bearing on how the trailers roll, or on where the tail is.
fn rebuilt(edit rng: Rng, trailers: [Trailer]) -> List<Trailer> {
  List.filled_by(trailers.size, i => {
    var other = trailers[i]
    other.body.width = between(edit rng, 1.0, 3.0)
    other.body.front_overhang = between(edit rng, -1.0, 3.0)
    other.max_hitch_angle += between(edit rng, 0.0, 0.1)
    if i == trailers.size - 1 {
      other.body.hitch_offset = between(edit rng, -0.8, 2.5)
    } else {
      other.body.rear_overhang = between(edit rng, 0.0, 3.0)
    }

    other
  })
}

// Returns one move, or it and a tiny one, or the same thing in centimeters.
fn random_input(edit rng: Rng) -> List<Move> {
  move = Move {
    direction: if rng.chance(0.4) { :forward } else { :backward },
    distance: rng.float() * if rng.chance(0.15) { 0.02 } else { 8.0 },
    steering: between(edit rng, -0.7, 0.7),
  }

  match rng.below(4) {
    0 => in_centimeters([move])
    1 => [move]
    else => [move, Move { ..move, distance: rng.float() * 0.01 }]
  }
}

// Expects following to finish by the original's moves, less a centimeter of a stretch at most.
fn expect_own_moves(original: Run, followed: Followed) {
  expect followed.ending == :finished

  made = moves_driven(followed.run)
  var next = 0
  for stretch in moves_driven(original).chunks_by(move => move.direction) {
    var left_out = 0.0
    for move in stretch {
      if left_out == 0.0 and made.get(next) == move { next += 1 } else { left_out += move.distance }
    }

    expect left_out <= 0.01
  }

  expect next == followed.run.legs().size
}

test "trailers that roll like mine finish by my moves, if nothing stops those" (seed: u32) {
  set_time_limit(120s)
  var rng = random.new(seed)
  var rig = Rig { tractor: tractor(), trailers: random_trailers(edit rng) }
  limit = if rng.chance(0.3) { 1.0 } else { between(edit rng, 1.5, 3.04) }
  for edit each in rig.trailers { each.max_hitch_angle = limit }
  hitch_angles = rig.trailers.map(_ => between(edit rng, -limit, limit) * rng.float())
  start = at(0.0, 0.0, hitch_angles)

  var original = Run(field_with([]), rig, start)
  for _ in 0..5 {
    next = driven(original, random_input(edit rng))
    if next.legs().all(leg => leg.stop is none) { original = next }
  }

  trailers = rebuilt(edit rng, rig.trailers)
  expect original.replay_with(trailers).legs().all(leg => leg.stop is none)
  expect_own_moves(original, original.follow_with(trailers))
}

// Returns a gentle maneuver, with posts just outside the path of the tractor's nose.
fn tight_world(edit rng: Rng) -> World {
  rig = Rig { tractor: tractor(), trailers: [trailer(5.0), trailer(7.0)][rng.below(2)..] }
  start = at(0.0, 0.0)
  var free = Run(field_with([]), rig, start)
  for _ in 0..3 {
    next = driven(free, random_input(edit rng))
    if next.legs().all(leg => leg.stop is none) { free = next }
  }

  posts = List.filled_by(16, i => {
    place = free.frames()[rng.below(free.frames().size)].stance.bodies[0].place
    beside = place.to_world(point(5.0, if i % 2 == 0 { 1.6 } else { -1.6 }))
    post(beside.x, beside.y)
  })

  yard = field_with(posts.filter(each => is_well_clear(free, rig, each.corners[0])))
  World { yard, rig, start, run: driven(Run(yard, rig, start), moves_driven(free)) }
}

fn is_well_clear(run: Run, rig: Rig, target: Point) -> Bool {
  for frame in run.frames() {
    for index, body in frame.stance.bodies {
      local = body.place.to_local(target)
      if (rig.body(index).outline().nearest_to(local) - local).length() < 0.3 { return false }
    }
  }

  true
}

test "following finishes wherever my own steering would, fitted to each stretch" (seed: u32) {
  set_time_limit(120s)
  var rng = random.new(seed)
  world = tight_world(edit rng)
  var trailers = copy world.rig.trailers
  edit body = trailers[trailers.size - 1].body
  body.wheelbase += between(edit rng, -0.3, 0.3) * rng.float()
  body.rear_overhang += between(edit rng, -1.0, 1.0) * rng.float()

  followed = world.run.follow_with(trailers)
  stray = referee(world.run, followed)
  expect world.redriven(trailers, followed.run) == followed.run

  // Within these margins, the millimeter where a stretch ends could decide it.
  model = second_try(world.run, Run(world.yard, Rig { ..world.rig, trailers }, world.start))
  if model is some((run, widest))
      and widest < 0.095
      and run.closest_by_body().all(call => call.clearance.gap > 0.015) {
    expect followed.ending == :finished
  }

  steerings = world.run.legs().map(leg => leg.move.steering)
  if followed.run.legs().all(leg => steerings.has(leg.move.steering)) {
    expect followed.ending == :finished and stray <= 0.1
  }
}
