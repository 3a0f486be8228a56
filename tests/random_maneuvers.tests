// Random runs that the tests of following and of cameras share.

import random { Rng }
import /dock { Move, Run }
import /src/follow { Followed }
import /src/geometry { point, unit_vector }
import /src/motion { Pose }
import /src/rig { Body, Rig, Trailer }
import /src/samples { between, block, field_with, post, tractor }
import /src/yard { Yard }
import ./maneuvers { driven, in_centimeters, moves_driven, moves_of }
import ./referee { referee, widest_stray_in_step }

pub fn random_trailers(edit rng: Rng) -> List<Trailer> {
  List.filled_by(rng.below(4), _ => {
    body = Body {
      wheelbase: between(edit rng, 2.0, 10.0),
      front_overhang: 0.0,
      rear_overhang: between(edit rng, 0.0, 3.0),
      width: 2.5,
      hitch_offset: between(edit rng, -0.8, 2.5),
    }

    Trailer { body, max_hitch_angle: between(edit rng, 0.5, 2.0) }
  })
}

// A run, and what it takes to park another at its start.
pub data Maneuver { yard: Yard, rig: Rig, start: Pose, run: Run }

pub fn random_maneuver(edit rng: Rng) -> Maneuver {
  center = if rng.chance(0.3) { point(500_000.0, 5_400_000.0) } else { point(0.0, 0.0) }
  heading = between(edit rng, -7.0, 7.0)

  // The posts leave room for any of these rigs to start.
  obstacles = List.filled_by(6, i => {
    side = between(edit rng, 2.0, 8.0) * if i % 2 == 0 { 1.0 } else { -1.0 }
    place = center + point(between(edit rng, -25.0, 15.0), side).rotate(unit_vector(heading))
    post(place.x, place.y)
  })

  outline = block(-99.0, -99.0, 99.0, 99.0).corners.map(corner => center + corner)
  yard = Yard { ..field_with(obstacles), outline }
  var rig = Rig { tractor: tractor(), trailers: random_trailers(edit rng) }
  rig.tractor.body.hitch_offset = between(edit rng, -0.8, 2.0)

  // Some moves are only a few millimeters long.
  moves = List.filled_by(4, _ => Move {
    direction: if rng.chance(0.5) { :forward } else { :backward },
    distance: rng.float() * if rng.chance(0.15) { 0.02 } else { 8.0 },
    steering: between(edit rng, -0.7, 0.7) * rng.float(),
  })

  start = Pose { position: center, heading, hitch_angles: [] }
  Maneuver { yard, rig, start, run: driven(Run(yard, rig, start), moves) }
}

// Drives a run's moves afresh.
pub fn Maneuver.redriven(self, trailers: [Trailer], run: Run) -> Run {
  driven(Run(@yard, Rig { ..@rig, trailers }, @start), moves_of(run))
}

// Referees a followed run, and returns the furthest that it was from the track. The original's own
// trailers may have to make every move to stay there, where the referee would skip a tiny one.
pub fn Maneuver.judge(self, trailers: [Trailer], followed: Followed) -> F64 {
  if trailers == @rig.trailers and moves_driven(followed.run) == moves_driven(@run) {
    widest_stray_in_step(@run, followed.run)
  } else {
    referee(@run, followed)
  }
}

// Returns one move, or it and a tiny one, or the same thing in centimeters.
pub fn random_input(edit rng: Rng) -> List<Move> {
  move = Move {
    direction: if rng.chance(0.4) { :forward } else { :backward },
    distance: rng.float() * if rng.chance(0.15) { 0.02 } else { 8.0 },
    steering: between(edit rng, -0.7, 0.7),
  }

  match rng.below(4) {
    0 => in_centimeters([move])
    1 => [move]
    else => [move, Move { ..move, distance: rng.float() * 0.01 }]
  }
}
