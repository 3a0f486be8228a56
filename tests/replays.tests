// **Faithful replay.**

import /dock { Leg, Run }
import /src/geometry { point }
import /src/motion { Pose }
import /src/rig { Rig }
import /src/samples { at, post, road_train, semi, semitrailer, yard_with }
import ./maneuvers { ahead, back, semi_among }

fn shunted() -> Run {
  var run = Run(yard_with([post(14.0, 3.0)]), semi(), at(0.0, 0.0, [0.05]))
  for move in [back(30.0), ahead(0.0), ahead(6.0, 0.1), back(2.0, -0.3)] { _ = run.drive(move) }
  run
}

test "a replay with the same trailer is the same run" {
  run = shunted()
  expect run.legs()[0].stop is not none
  expect run.replay_with(semi().trailers) == run
}

test "a replay with other trailers is the run that they would have made" {
  trailers = each([], [semitrailer(6.0)], road_train().trailers)
  var fresh = Run(
    yard_with([post(14.0, 3.0)]),
    Rig { ..semi(), trailers },
    at(0.0, 0.0, [0.05].first_items(trailers.size)),
  )

  for leg in shunted().legs() { _ = fresh.drive(leg.move) }
  expect shunted().replay_with(trailers) == fresh
}

test "a replay starts where its run did, and not where it ended" {
  start = Pose { position: point(20.0, -3.0), heading: 0.8, hitch_angles: [0.2] }
  var run = Run(yard_with([]), semi(), start)
  _ = run.drive(ahead(1.0, 0.3))
  expect run.replay_with(road_train().trailers).frames()[0].stance.pose
    == Pose { ..start, hitch_angles: [0.2, 0.0] }
}

test "a shorter trailer goes on where the longer one was stopped" {
  var run = semi_among([])
  expect run.drive(back(20.0)).stop is not none
  expect run.replay_with([semitrailer(6.0)]).legs()
    == [Leg { move: back(20.0), driven: 20.0, stop: none }]
}

test "a replay is refused if its trailer is impossible, or doesn't fit at the start" {
  expect shunted().replay_with([semitrailer(0.0)]) fails :out_of_range(_)
  expect shunted().replay_with([semitrailer(28.0)]) fails :starts_blocked(_)
}
