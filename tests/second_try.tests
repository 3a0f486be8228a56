// The second try at following, by the original's steering.

import random { Rng }
import /dock { Run }
import /src/follow { Followed, Stopped }
import /src/geometry { Point, point }
import /src/rig { Rig, Trailer }
import /src/samples { at, between, field_with, post, tractor }
import ./maneuvers {
  ahead, back, distance_of, driven, example, in_centimeters, last_body, moves_driven, moves_of,
  post_yard, three_moves, trailer, with_limit,
}
import ./random_maneuvers { Maneuver, random_input }
import ./referee { referee, second_try }

test "where the pilot is stopped, my steering is held for longer or cut short" {
  (other, distance) = each(
    (trailer(10.0, 2.98), 23.02),
    (trailer(10.0, 2.0), 24.04),
    (trailer(10.0, 4.0), 21.98),
    (trailer(10.05, 2.95), 23.0),
  )

  original = driven(post_yard(), three_moves())
  followed = original.follow_with([other])
  expect followed.ending == :finished and distance_of(followed.run).is_near(distance, 0.02)
  expect moves_of(followed.run)[..2] == three_moves()[..2]
  expect moves_of(followed.run).map(move => move.steering) == [-0.7, -0.5, 0.1]
  expect referee(original, followed) <= 0.1
}

test "a second try goes on through later stretches, but isn't made if the first finishes" {
  (other, distance, is_second) =
    each((trailer(10.0, 2.0), 33.1, true), (trailer(8.0, 2.0), 38.81, false))
  original = driven(post_yard(), three_moves() + [ahead(4.0), back(3.0)])
  Followed { run, ending } = original.follow_with([other])
  expect ending == :finished and run.corrections() == 1
  expect distance_of(run).is_near(distance, if is_second { 0.06 } else { 0.005 })
  expect (run.legs().size == 5) == is_second
}

test "a second try makes a live wheel's moves, up to where it comes level" {
  (rear_overhang, distance) = each((2.98, 23.02), (2.0, 24.04), (4.0, 21.98))
  original = driven(post_yard(), in_centimeters(three_moves()))
  Followed { run, ending } = original.follow_with([trailer(10.0, rear_overhang)])
  expect ending == :finished and distance_of(run).is_near(distance, 0.02)

  last = run.legs().size - 1
  expect run.legs()[..last] == original.legs()[..last]
}

test "a second try that strays over 10 cm leaves the first try's run and ending" {
  original = driven(post_yard(), three_moves())
  (wheelbase, is_near) = each((10.4, true), (10.5, false), (11.0, false))
  (_, widest) =
    second_try(original, post_yard().replay_with([trailer(wheelbase)])) else panic("it comes level")
  expect (widest <= 0.1) == is_near

  Followed { run, ending } = original.follow_with([trailer(wheelbase)])
  if is_near {
    expect ending == :finished
  } else {
    expect ending is :stopped(Stopped { stretch: 0, reason }) and run.legs().last()?.stop == reason
    expect run.legs().all(leg => leg.move.direction == :forward and leg.move.distance <= 0.5)
  }
}

test "a stop only completes a second try's stretch if it's within 10 cm of the end" {
  // A post is beside the original's trailer, this far short of its tail, and in a wider one's way.
  (short, is_near) = each((0.05, true), (0.15, false))
  free = driven(post_yard(), three_moves() + [ahead(4.0), back(4.5)])
  place = last_body(free.last_frame()).place
  beside = place.to_world(point(short - 3.0, 1.4))

  original = driven(example([post(7.8, -1.8), post(beside.x, beside.y)]), moves_of(free))
  expect original.legs() == free.legs()

  Followed { run, ending } = original.follow_with([trailer(10.0, 2.9, 3.0)])
  if is_near {
    expect ending == :finished and run.legs().size == 5 and run.legs()[4].stop is not none
  } else {
    expect ending is :stopped(Stopped { stretch: 0, .. })
  }
}

test "a second try follows a track that doubles back" {
  original = with_limit(1.8, [ahead(19.0, 0.6), ahead(20.0), back(5.0)])
  followed = original.follow_with([Trailer { ..trailer(10.0, 2.9), max_hitch_angle: 1.8 }])
  expect followed.ending == :finished and followed.run.legs().size == 3
  expect referee(original, followed) <= 0.1
}

// Returns a gentle maneuver, with posts just outside the path of the tractor's nose.
fn tight_maneuver(edit rng: Rng) -> Maneuver {
  rig = Rig { tractor: tractor(), trailers: [trailer(5.0), trailer(7.0)][rng.below(2)..] }
  start = at(0.0, 0.0)
  var free = Run(field_with([]), rig, start)
  for _ in 0..3 {
    next = driven(free, random_input(edit rng))
    if next.legs().all(leg => leg.stop is none) { free = next }
  }

  posts = List.filled_by(16, i => {
    place = free.frames()[rng.below(free.frames().size)].stance.bodies[0].place
    beside = place.to_world(point(5.0, if i % 2 == 0 { 1.6 } else { -1.6 }))
    post(beside.x, beside.y)
  })

  yard = field_with(posts.filter(each => is_well_clear(free, rig, each.corners[0])))
  Maneuver { yard, rig, start, run: driven(Run(yard, rig, start), moves_driven(free)) }
}

fn is_well_clear(run: Run, rig: Rig, target: Point) -> Bool {
  for frame in run.frames() {
    for index, body in frame.stance.bodies {
      local = body.place.to_local(target)
      if (rig.body(index).outline().nearest_to(local) - local).length() < 0.3 { return false }
    }
  }

  true
}

test "following finishes wherever my own steering would, fitted to each stretch" (seed: u32) {
  set_time_limit(120s)
  var rng = random.new(seed)
  maneuver = tight_maneuver(edit rng)
  var trailers = copy maneuver.rig.trailers
  edit body = trailers[trailers.size - 1].body
  body.wheelbase += between(edit rng, -0.3, 0.3) * rng.float()
  body.rear_overhang += between(edit rng, -1.0, 1.0) * rng.float()

  followed = maneuver.run.follow_with(trailers)
  stray = referee(maneuver.run, followed)
  expect maneuver.redriven(trailers, followed.run) == followed.run

  // Within these margins, the millimeter where a stretch ends could decide it.
  model =
    second_try(maneuver.run, Run(maneuver.yard, Rig { ..maneuver.rig, trailers }, maneuver.start))
  if model is some((run, widest))
      and widest < 0.095
      and run.closest_by_body().all(call => call.clearance.gap > 0.015) {
    expect followed.ending == :finished
  }

  steerings = maneuver.run.legs().map(leg => leg.move.steering)
  if followed.run.legs().all(leg => steerings.has(leg.move.steering)) {
    expect followed.ending == :finished and stray <= 0.1
  }
}
