// Worked cases for following by the original's own moves.

import /dock { Move, Run }
import /src/follow { Followed, Stopped }
import /src/geometry { point }
import /src/rig { Body, Trailer }
import /src/samples { post }
import ./maneuvers {
  ahead, back, distance_of, driven, example, in_centimeters, last_body, moves_of, open_yard,
  tail_in, trailer,
}
import ./referee { referee, second_try, widest_stray_in_step }

// These clear the post by 53 cm, but the pilot would steer the tractor into it.
fn three_moves() -> List<Move> { [ahead(3.0, -0.7), back(6.0, -0.5), back(14.0, 0.1)] }

fn post_yard() -> Run { example([post(7.8, -1.8)]) }

// Expects following to make every move, and to leave the tail where the original's is.
fn expect_repeated(original: Run, other: Trailer) {
  Followed { run, ending } = original.follow_with([other])
  expect ending == :finished and moves_of(run) == moves_of(original)
  expect (tail_in(run.last_frame()) - tail_in(original.last_frame())).length() <= 0.01
}

test "short moves don't keep a trailer that rolls like mine from making them" {
  moves = each(
    three_moves()[..1] + [ahead(0.005, -0.7)] + three_moves()[1..],
    in_centimeters(three_moves()),
  )

  other = each(
    trailer(width: 2.4),
    Trailer { ..trailer(), max_hitch_angle: 1.3 },
    Trailer { ..trailer(), body: Body { ..trailer().body, hitch_offset: 1.0 } },
  )

  expect_repeated(driven(post_yard(), moves), other)
}

test "a short move is also made by a trailer that only nearly rolls like mine" {
  moves = three_moves()[..1] + [ahead(0.005, -0.7)] + three_moves()[1..]
  expect_repeated(driven(post_yard(), moves), each(trailer(10.001), trailer(10.0, 2.995)))
}

// Drives the example's trailer around the open yard, with another hitch limit.
fn with_limit(max_hitch_angle: F64, moves: [Move]) -> Run {
  driven(open_yard().replay_with([Trailer { ..trailer(), max_hitch_angle }]), moves)
}

test "a hitch past a right angle doesn't keep a narrower trailer from making my moves" {
  (max_hitch_angle, moves) = each(
    (1.8, [ahead(19.0, 0.6), ahead(20.0)][..]),
    (1.8, [back(8.0, 0.5), ahead(5.0, -0.5), back(8.0, -0.5)][..]),
    (1.7, [back(10.0, 0.4), ahead(5.0, -0.4), back(8.0, -0.4)][..]),
  )

  narrower = Trailer { ..trailer(width: 2.4), max_hitch_angle }
  expect_repeated(with_limit(max_hitch_angle, moves), narrower)
}

test "a live wheel's moves go on past where a tail first crosses its end line" {
  original = with_limit(2.0, in_centimeters([back(8.5, 0.5)]))
  Followed { run, ending } =
    original.follow_with([Trailer { ..trailer(width: each(2.4, 2.5)), max_hitch_angle: 2.0 }])
  expect ending == :finished and run.legs() == original.legs()
}

test "a live wheel's moves go on right up to where the hitch stopped mine" {
  moves = [ahead(19.0, 0.6), ahead(20.0)] + in_centimeters([back(14.0, 0.5)])
  original = with_limit(2.0, moves)
  expect original.legs().last()?.stop is not none

  other = Trailer { ..trailer(width: each(2.5, 2.4)), max_hitch_angle: 2.0 }
  Followed { run, ending } = original.follow_with([other])
  expect ending == :finished and distance_of(run).is_near(distance_of(original), 1e-5)
}

test "a trailer that pivots on its axle, or rolls against its tractor, makes every lap" {
  // The hitch settles at a right angle, or at 2.3 radians.
  (first, move) =
    each((ahead(5.0, 0.7), ahead(15.0, 0.4.atan())), (back(10.0, -0.5), back(15.0, 0.3)))
  narrower = Trailer { ..trailer(width: 1.0), max_hitch_angle: 3.0 }
  expect_repeated(with_limit(3.0, [first] + List.filled(12, move)), narrower)
}

test "a trailer that drifts off the track by rounding makes my moves, if they still end level" {
  // Its long nose takes shorter steps, and reversing magnifies what those round differently.
  short = trailer(2.0, 1.0)
  other = Trailer { ..short, body: Body { ..short.body, front_overhang: 10.0 } }
  (distance, is_level) = each((63.0, true), (66.0, true), (68.0, false))
  original = driven(open_yard().replay_with([short]), [ahead(66.0, 0.12), back(distance, 0.12)])
  replay = original.replay_with([other])
  expect (original.legs() + replay.legs()).all(leg => leg.stop is none)
  expect widest_stray_in_step(original, replay) > 0.01

  followed = original.follow_with([other])
  expect followed.ending == :finished
  expect if is_level { followed.run == replay } else { referee(original, followed) <= 0.15 }
}

test "where the pilot is stopped, my steering is held for longer or cut short" {
  (other, distance) = each(
    (trailer(10.0, 2.98), 23.02),
    (trailer(10.0, 2.0), 24.04),
    (trailer(10.0, 4.0), 21.98),
    (trailer(10.05, 2.95), 23.0),
  )

  original = driven(post_yard(), three_moves())
  followed = original.follow_with([other])
  expect followed.ending == :finished and distance_of(followed.run).is_near(distance, 0.02)
  expect moves_of(followed.run)[..2] == three_moves()[..2]
  expect moves_of(followed.run).map(move => move.steering) == [-0.7, -0.5, 0.1]
  expect referee(original, followed) <= 0.1
}

test "a second try goes on through later stretches, but isn't made if the first finishes" {
  (other, distance, is_second) =
    each((trailer(10.0, 2.0), 33.1, true), (trailer(8.0, 2.0), 38.81, false))
  original = driven(post_yard(), three_moves() + [ahead(4.0), back(3.0)])
  Followed { run, ending } = original.follow_with([other])
  expect ending == :finished and run.corrections() == 1
  expect distance_of(run).is_near(distance, if is_second { 0.06 } else { 0.005 })
  expect (run.legs().size == 5) == is_second
}

test "a second try makes a live wheel's moves, up to where it comes level" {
  (rear_overhang, distance) = each((2.98, 23.02), (2.0, 24.04), (4.0, 21.98))
  original = driven(post_yard(), in_centimeters(three_moves()))
  Followed { run, ending } = original.follow_with([trailer(10.0, rear_overhang)])
  expect ending == :finished and distance_of(run).is_near(distance, 0.02)

  last = run.legs().size - 1
  expect run.legs()[..last] == original.legs()[..last]
}

test "a second try that strays over 10 cm leaves the first try's run and ending" {
  original = driven(post_yard(), three_moves())
  (wheelbase, is_near) = each((10.4, true), (10.5, false), (11.0, false))
  (_, widest) =
    second_try(original, post_yard().replay_with([trailer(wheelbase)])) else panic("it comes level")
  expect (widest <= 0.1) == is_near

  Followed { run, ending } = original.follow_with([trailer(wheelbase)])
  if is_near {
    expect ending == :finished
  } else {
    expect ending is :stopped(Stopped { stretch: 0, reason }) and run.legs().last()?.stop == reason
    expect run.legs().all(leg => leg.move.direction == :forward and leg.move.distance <= 0.5)
  }
}

test "a stop only completes a second try's stretch if it's within 10 cm of the end" {
  // A post is beside the original's trailer, this far short of its tail, and in a wider one's way.
  (short, is_near) = each((0.05, true), (0.15, false))
  free = driven(post_yard(), three_moves() + [ahead(4.0), back(4.5)])
  place = last_body(free.last_frame()).place
  beside = place.to_world(point(short - 3.0, 1.4))

  original = driven(example([post(7.8, -1.8), post(beside.x, beside.y)]), moves_of(free))
  expect original.legs() == free.legs()

  Followed { run, ending } = original.follow_with([trailer(10.0, 2.9, 3.0)])
  if is_near {
    expect ending == :finished and run.legs().size == 5 and run.legs()[4].stop is not none
  } else {
    expect ending is :stopped(Stopped { stretch: 0, .. })
  }
}

test "a second try follows a track that doubles back" {
  original = with_limit(1.8, [ahead(19.0, 0.6), ahead(20.0), back(5.0)])
  followed = original.follow_with([Trailer { ..trailer(10.0, 2.9), max_hitch_angle: 1.8 }])
  expect followed.ending == :finished and followed.run.legs().size == 3
  expect referee(original, followed) <= 0.1
}
