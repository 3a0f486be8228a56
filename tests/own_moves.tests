// **My own moves,** and following with my own trailers.

import random { Rng }
import /dock { Run }
import /src/follow { Followed }
import /src/rig { Body, Rig, Trailer }
import /src/samples { at, between, field_with, semi, tractor }
import ./maneuvers {
  ahead, back, distance_of, driven, example, in_centimeters, moves_driven, moves_of, open_yard,
  post_yard, tail_in, three_moves, trailer, with_limit,
}
import ./random_maneuvers { random_input, random_maneuver, random_trailers }
import ./referee { referee, widest_stray_in_step }

test "a trailer that rolls like the original's makes its moves, as far as each was driven" {
  // The first move ends at the hitch's limit, and the second is blocked at once.
  original =
    driven(open_yard(), [back(30.0, 0.3), back(1.0, 0.3), back(5.0, -0.7), ahead(9.0, 0.5)])
  expect original.legs()[0].stop is not none and original.legs()[1].driven == 0.0

  Followed { run, ending } = original.follow_with([trailer(width: each(2.5, 2.6))])
  expect ending == :finished and run.legs().all(leg => leg.stop is none)
  expect moves_of(run) == [back(original.legs()[0].driven, 0.3), back(5.0, -0.7), ahead(9.0, 0.5)]
}

test "its own trailer skips a stretch of 5 mm, unless that would take it off the track" {
  (steering, corrections) = each((0.0, 0), (0.7, 1))
  original = driven(open_yard(), [back(1.0), ahead(0.005, steering), back(40.0)])
  Followed { run, ending } = original.follow_with([trailer()])
  expect ending == :finished and run.corrections() == corrections
}

test "its own trailer finishes a track that doubles back on itself" {
  // Once the hitch is past a right angle, the trailer rolls against the tractor.
  rig = Rig { ..semi(), trailers: [Trailer { ..trailer(), max_hitch_angle: 3.0 }] }
  start = at(0.0, 0.0)
  original = driven(Run(field_with([]), rig, start), [each(ahead(40.0, 0.7), back(40.0, 0.7))])
  Followed { run, ending } = original.follow_with(rig.trailers)
  expect ending == :finished and distance_of(run) == distance_of(original)
}

test "a last tiny move isn't repeated once the rig is level" {
  original = driven(example(), [back(5.0), back(0.007, 0.3), ahead(2.0)])
  expect moves_of(original.follow_with([trailer()]).run) == [back(5.0), ahead(2.0)]
}

// Expects following to make every move, and to leave the tail where the original's is.
fn expect_repeated(original: Run, other: Trailer) {
  Followed { run, ending } = original.follow_with([other])
  expect ending == :finished and moves_of(run) == moves_of(original)
  expect (tail_in(run.last_frame()) - tail_in(original.last_frame())).length() <= 0.01
}

test "short moves don't keep a trailer that rolls like mine from making them" {
  moves = each(
    three_moves()[..1] + [ahead(0.005, -0.7)] + three_moves()[1..],
    in_centimeters(three_moves()),
  )

  other = each(
    trailer(width: 2.4),
    Trailer { ..trailer(), max_hitch_angle: 1.3 },
    Trailer { ..trailer(), body: Body { ..trailer().body, hitch_offset: 1.0 } },
  )

  expect_repeated(driven(post_yard(), moves), other)
}

test "a short move is also made by a trailer that only nearly rolls like mine" {
  moves = three_moves()[..1] + [ahead(0.005, -0.7)] + three_moves()[1..]
  expect_repeated(driven(post_yard(), moves), each(trailer(10.001), trailer(10.0, 2.995)))
}

test "a hitch past a right angle doesn't keep a narrower trailer from making my moves" {
  (max_hitch_angle, moves) = each(
    (1.8, [ahead(19.0, 0.6), ahead(20.0)][..]),
    (1.8, [back(8.0, 0.5), ahead(5.0, -0.5), back(8.0, -0.5)][..]),
    (1.7, [back(10.0, 0.4), ahead(5.0, -0.4), back(8.0, -0.4)][..]),
  )

  narrower = Trailer { ..trailer(width: 2.4), max_hitch_angle }
  expect_repeated(with_limit(max_hitch_angle, moves), narrower)
}

test "a live wheel's moves go on past where a tail first crosses its end line" {
  original = with_limit(2.0, in_centimeters([back(8.5, 0.5)]))
  Followed { run, ending } =
    original.follow_with([Trailer { ..trailer(width: each(2.4, 2.5)), max_hitch_angle: 2.0 }])
  expect ending == :finished and run.legs() == original.legs()
}

test "a live wheel's moves go on right up to where the hitch stopped mine" {
  moves = [ahead(19.0, 0.6), ahead(20.0)] + in_centimeters([back(14.0, 0.5)])
  original = with_limit(2.0, moves)
  expect original.legs().last()?.stop is not none

  other = Trailer { ..trailer(width: each(2.5, 2.4)), max_hitch_angle: 2.0 }
  Followed { run, ending } = original.follow_with([other])
  expect ending == :finished and distance_of(run).is_near(distance_of(original), 1e-5)
}

test "a trailer that pivots on its axle, or rolls against its tractor, makes every lap" {
  // The hitch settles at a right angle, or at 2.3 radians.
  (first, move) =
    each((ahead(5.0, 0.7), ahead(15.0, 0.4.atan())), (back(10.0, -0.5), back(15.0, 0.3)))
  narrower = Trailer { ..trailer(width: 1.0), max_hitch_angle: 3.0 }
  expect_repeated(with_limit(3.0, [first] + List.filled(12, move)), narrower)
}

test "a trailer that drifts off the track by rounding makes my moves, if they still end level" {
  // Its long nose takes shorter steps, and reversing magnifies what those round differently.
  short = trailer(2.0, 1.0)
  other = Trailer { ..short, body: Body { ..short.body, front_overhang: 10.0 } }
  (distance, is_level) = each((63.0, true), (66.0, true), (68.0, false))
  original = driven(open_yard().replay_with([short]), [ahead(66.0, 0.12), back(distance, 0.12)])
  replay = original.replay_with([other])
  expect (original.legs() + replay.legs()).all(leg => leg.stop is none)
  expect widest_stray_in_step(original, replay) > 0.01

  followed = original.follow_with([other])
  expect followed.ending == :finished
  expect if is_level { followed.run == replay } else { referee(original, followed) <= 0.15 }
}

test "its own trailers finish, within a centimeter of the track" (seed: u32) {
  set_time_limit(120s)
  var rng = random.new(seed)
  maneuver = random_maneuver(edit rng)
  followed = maneuver.run.follow_with(maneuver.rig.trailers)
  expect followed.ending == :finished and maneuver.judge(maneuver.rig.trailers, followed) <= 0.01
  expect maneuver.redriven(maneuver.rig.trailers, followed.run) == followed.run
}

// Changes all that has no bearing on how the trailers roll, or on where the tail is.
fn rebuilt(edit rng: Rng, trailers: [Trailer]) -> List<Trailer> {
  List.filled_by(trailers.size, i => {
    var other = trailers[i]
    other.body.width = between(edit rng, 1.0, 3.0)
    other.body.front_overhang = between(edit rng, -1.0, 3.0)
    other.max_hitch_angle += between(edit rng, 0.0, 0.1)
    if i == trailers.size - 1 {
      other.body.hitch_offset = between(edit rng, -0.8, 2.5)
    } else {
      other.body.rear_overhang = between(edit rng, 0.0, 3.0)
    }

    other
  })
}

// Expects following to finish by the original's moves, less a centimeter of a stretch at most.
fn expect_own_moves(original: Run, followed: Followed) {
  expect followed.ending == :finished

  made = moves_driven(followed.run)
  var next = 0
  for stretch in moves_driven(original).chunks_by(move => move.direction) {
    var left_out = 0.0
    for move in stretch {
      if left_out == 0.0 and made.get(next) == move { next += 1 } else { left_out += move.distance }
    }

    expect left_out <= 0.01
  }

  expect next == followed.run.legs().size
}

test "trailers that roll like mine finish by my moves, if nothing stops those" (seed: u32) {
  set_time_limit(120s)
  var rng = random.new(seed)
  var rig = Rig { tractor: tractor(), trailers: random_trailers(edit rng) }
  limit = if rng.chance(0.3) { 1.0 } else { between(edit rng, 1.5, 3.04) }
  for edit each in rig.trailers { each.max_hitch_angle = limit }
  hitch_angles = rig.trailers.map(_ => between(edit rng, -limit, limit) * rng.float())
  start = at(0.0, 0.0, hitch_angles)

  var original = Run(field_with([]), rig, start)
  for _ in 0..5 {
    next = driven(original, random_input(edit rng))
    if next.legs().all(leg => leg.stop is none) { original = next }
  }

  trailers = rebuilt(edit rng, rig.trailers)
  expect original.replay_with(trailers).legs().all(leg => leg.stop is none)
  expect_own_moves(original, original.follow_with(trailers))
}
