// Runs that the tests in this folder share.

import math { pi }
import /dock { Frame, Move, Run }
import /src/docking { Tolerances }
import /src/geometry { Point, Segment, point }
import /src/motion { Pose }
import /src/rig { Body, Mirror, Rig, Tractor, Trailer }
import /src/samples { at, block, post, semi, semitrailer, tractor, yard_with }
import /src/scene { PlacedBody }
import /src/yard { Obstacle, Yard }

pub const usual = Tolerances { gap: 0.1, offset: 0.1, skew: 0.02 }

pub fn ahead(distance: F64, steering: F64 = 0.0) -> Move {
  Move { direction: :forward, distance, steering }
}

pub fn back(distance: F64, steering: F64 = 0.0) -> Move {
  Move { direction: :backward, distance, steering }
}

// Sends each move a centimeter at a time, as a live wheel would.
pub fn in_centimeters(moves: [Move]) -> List<Move> {
  moves.flat_map(move => {
    count = (move.distance * 100.0).round().to_int() else panic("it's a distance")
    List.filled(count, Move { ..move, distance: 0.01 })
  })
}

pub fn driven(take run: Run, moves: [Move]) -> Run {
  for move in moves { _ = run.drive(move) }
  run
}

pub fn distance_of(run: Run) -> F64 { run.last_frame().distance }

pub fn last_body(frame: Frame) -> PlacedBody { frame.stance.bodies[frame.stance.bodies.size - 1] }

// Returns the middle of the last body's rear edge, from the corners that a viewer would draw.
pub fn tail_in(frame: Frame) -> Point {
  corners = last_body(frame).corners
  corners[0].mix(corners[3], 0.5)
}

pub fn moves_of(run: Run) -> List<Move> { run.legs().map(leg => leg.move) }

pub fn moves_driven(run: Run) -> List<Move> {
  run.legs().filter(leg => leg.driven > 0.0).map(leg => Move { ..leg.move, distance: leg.driven })
}

// **Cameras only look.**
pub fn expect_same_but_cameras(run: Run, plain: Run) {
  expect run.legs() == plain.legs()
  expect run.frames().map(frame => Frame { ..frame, camera_sight_lines: [] }) == plain.frames()
  expect run.swept_ground() == plain.swept_ground()
  expect run.closest_by_barrier() == plain.closest_by_barrier()
  expect run.mirror_views(0) == plain.mirror_views(0)
}

// Unless it's told otherwise, this is the trailer of README.md's example.
pub fn trailer(wheelbase: F64 = 10.0, rear_overhang: F64 = 3.0, width: F64 = 2.5) -> Trailer {
  body = Body { wheelbase, front_overhang: 1.0, rear_overhang, width, hitch_offset: 0.0 }
  Trailer { ..semitrailer(), body }
}

// README.md's yard, whose dock is on x = -30.
pub fn example_yard(obstacles: [Obstacle] = []) -> Yard {
  Yard { ..yard_with(obstacles), outline: block(-30.0, -15.0, 30.0, 15.0).corners }
}

// README.md's yard, with its outline 100 m each way from the origin.
pub fn open_ground(obstacles: [Obstacle] = []) -> Yard {
  Yard { ..yard_with(obstacles), outline: block(-100.0, -100.0, 100.0, 100.0).corners }
}

// README.md's rig, unless it's given other trailers or mirrors. That has one mirror, on the left.
pub fn example_rig(trailers: [Trailer] = [trailer()], mirrors: [Point] = [point(4.0, 1.5)]) -> Rig {
  fitted = mirrors.map(position => Mirror { position, aim: 3.0, field_of_view: 0.6 })
  Rig { tractor: Tractor { ..tractor(), mirrors: fitted }, trailers }
}

// README.md's example. The tail starts at (-13, 0).
pub fn example(obstacles: [Obstacle] = [], heading: F64 = 0.0) -> Run {
  Run(example_yard(obstacles), example_rig(), at(0.0, 0.0, heading: heading))
}

pub fn open_yard() -> Run { Run(open_ground(), example_rig(), at(0.0, 0.0)) }

// Drives the example's trailer around the open yard, with another hitch limit.
pub fn with_limit(max_hitch_angle: F64, moves: [Move]) -> Run {
  driven(open_yard().replay_with([Trailer { ..trailer(), max_hitch_angle }]), moves)
}

pub fn post_yard() -> Run { example([post(7.8, -1.8)]) }

// These clear `post_yard`'s post by 53 cm, but the pilot would steer the tractor into it.
pub fn three_moves() -> List<Move> { [ahead(3.0, -0.7), back(6.0, -0.5), back(14.0, 0.1)] }

pub fn semi_among(obstacles: [Obstacle]) -> Run { Run(yard_with(obstacles), semi(), at(0.0, 0.0)) }

pub fn demo_trailer(wheelbase: F64, rear_overhang: F64, width: F64 = 2.55) -> Trailer {
  Trailer { ..trailer(wheelbase, rear_overhang, width), max_hitch_angle: 1.3 }
}

// The maneuver in hosts/c/viewer.c.
pub fn demo() -> Run {
  island = [
    (-32.0, 16.0),
    (-12.0, 16.0),
    (-10.0, 18.0),
    (-10.0, 20.0),
    (-12.0, 22.0),
    (-32.0, 22.0),
  ]
  yard = Yard {
    outline: block(-32.0, 0.0, 12.0, 36.0).corners,
    obstacles: [
      block(-5.9, 0.0, -3.35, 8.0),
      block(2.7, 0.0, 5.25, 13.6),
      Obstacle { corners: island.map(((x, y)) => point(x, y)), is_low: true },
      post(4.2, 18.5),
    ],
    dock: Segment { from: point(-1.6, 0.0), to: point(1.6, 0.0) },
  }

  cab = Tractor {
    body: Body {
      wheelbase: 3.9,
      front_overhang: 1.3,
      rear_overhang: 0.9,
      width: 2.5,
      hitch_offset: -0.3,
    },
    max_steering: 0.7,
    mirrors: [1.0, -1.0].map(side => Mirror {
      position: point(4.3, 1.5 * side),
      aim: pi - 0.35 * side,
      field_of_view: 0.9,
    }),
  }

  start = Pose { position: point(-22.91, 28.38), heading: 3.1905, hitch_angles: [0.1672] }
  moves = [
    back(6.0, -0.12),
    back(5.0),
    back(5.0, 0.25),
    back(7.0, 0.5),
    back(4.0, 0.3),
    back(3.0, 0.1),
    ahead(4.0, -0.1),
    back(15.0),
  ]
  driven(Run(yard, Rig { tractor: cab, trailers: [demo_trailer(10.2, 2.4)] }, start), moves)
}
