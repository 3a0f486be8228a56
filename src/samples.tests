// Rigs, yards, starts and random numbers that several modules' tests use.

import math { pi }
import random { Rng }
import ./geometry { Rectangle, Segment, point }
import ./motion { Pose }
import ./rig { Body, Camera, Mirror, Rig, Tractor, Trailer }
import ./yard { Obstacle, Yard }

pub fn between(edit rng: Rng, low: F64, high: F64) -> F64 { low + (high - low) * rng.float() }

// A start with the tractor's rear axle here. Unless it's told otherwise, the rig faces along x.
pub fn at(x: F64, y: F64, hitch_angles: [F64] = [], heading: F64 = 0.0) -> Pose {
  Pose { position: point(x, y), heading, hitch_angles }
}

// Its nose is 5 m ahead of its rear axle. The mirrors are 1.5 m from the center line, left first.
pub fn tractor() -> Tractor {
  Tractor {
    body: Body {
      wheelbase: 4.0,
      front_overhang: 1.0,
      rear_overhang: 1.0,
      width: 2.5,
      hitch_offset: 0.0,
    },
    max_steering: 0.7,
    mirrors: [
      Mirror { position: point(4.0, 1.5), aim: pi - 0.2, field_of_view: 0.6 },
      Mirror { position: point(4.0, -1.5), aim: pi + 0.2, field_of_view: 0.6 },
    ],
  }
}

// Its tail is 3 m behind its axle.
pub fn semitrailer(wheelbase: F64 = 10.0) -> Trailer {
  Trailer {
    body: Body {
      wheelbase,
      front_overhang: 1.0,
      rear_overhang: 3.0,
      width: 2.5,
      hitch_offset: 3.5,
    },
    max_hitch_angle: 1.2,
  }
}

// Its drawbar is 2 m long.
pub fn drawbar_trailer() -> Trailer {
  Trailer {
    body: Body {
      wheelbase: 5.0,
      front_overhang: -2.0,
      rear_overhang: 2.0,
      width: 2.5,
      hitch_offset: 2.0,
    },
    max_hitch_angle: 1.0,
  }
}

pub fn with_camera(trailer: Trailer, aim: F64 = pi, field_of_view: F64 = 2.0) -> Trailer {
  Trailer { ..trailer, camera: Camera { aim, field_of_view } }
}

pub fn semi() -> Rig { Rig { tractor: tractor(), trailers: [semitrailer()] } }

pub fn road_train() -> Rig {
  Rig { tractor: tractor(), trailers: [semitrailer(), drawbar_trailer()] }
}

// The smallest body that's allowed. With a long tail or hitch, it magnifies every movement.
pub fn toy_body(rear_overhang: F64 = 0.0, hitch_offset: F64 = 0.0) -> Body {
  Body { wheelbase: 0.1, front_overhang: 0.0, rear_overhang, width: 0.1, hitch_offset }
}

pub fn rig_of(first: Body, others: [Body]) -> Rig {
  Rig {
    tractor: Tractor { body: first, max_steering: 1.4, mirrors: [] },
    trailers: others.map(body => Trailer { body, max_hitch_angle: 1.2 }),
  }
}

// A yard from -30 to 60 in x and -40 to 40 in y. The dock is 4 m wide, in the middle of side 3,
// which is the wall at x = -30.
pub fn yard_with(obstacles: [Obstacle]) -> Yard {
  Yard {
    outline: copy Rectangle.spanning(point(-30.0, -40.0), point(60.0, 40.0)).corners()[..],
    obstacles,
    dock: Segment { from: point(-30.0, -2.0), to: point(-30.0, 2.0) },
  }
}

// A yard that reaches 300 m each way from the origin.
pub fn field_with(obstacles: [Obstacle]) -> Yard {
  Yard { ..yard_with(obstacles), outline: block(-300.0, -300.0, 300.0, 300.0).corners }
}

pub fn post(x: F64, y: F64) -> Obstacle { Obstacle { corners: [point(x, y)], is_low: false } }

pub fn fence(x1: F64, y1: F64, x2: F64, y2: F64) -> Obstacle {
  Obstacle { corners: [point(x1, y1), point(x2, y2)], is_low: false }
}

pub fn block(x1: F64, y1: F64, x2: F64, y2: F64) -> Obstacle {
  Obstacle { corners: [point(x1, y1), point(x2, y1), point(x2, y2), point(x1, y2)], is_low: false }
}
