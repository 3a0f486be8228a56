import ./samples { at, block, semi, semitrailer, yard_with }
import ./yard { Yard }

test "a second try lengthens the longest move by making another" {
  yard = Yard { ..yard_with([]), outline: block(-2000.0, -9.0, 9.0, 9.0).corners }
  var original = Run(yard, semi(), at(0.0, 0.0))
  parked = original.replay_with([semitrailer(8.0)])
  _ = original.drive(Move { direction: :backward, distance: 1000.0, steering: 0.0 })

  run = second_try(parked, original, stretches_of(original)) else panic("it should finish")
  [first, rest] = run.legs() else panic("it should take two moves")
  expect first.driven == 1000.0 and rest.driven.is_near(2.0, 0.001)
}

test "each stretch has its own moves, as far as each was driven, and none that went nowhere" {
  var run = Run(yard_with([]), semi(), at(0.0, 0.0))
  (out, home) = (
    Move { direction: :forward, distance: 2.0, steering: 0.0 },
    Move { direction: :backward, distance: 50.0, steering: 0.0 },
  )

  for move in [out, Move { ..home, distance: 0.0 }, out, home, home, out] { _ = run.drive(move) }
  expect stretches_of(run).map(stretch => stretch.moves)
    == [[out, out], [Move { ..home, distance: run.legs()[3].driven }], [out]]
}
