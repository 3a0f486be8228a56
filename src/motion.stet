// How a rig rolls at low speed, where no tire slips sideways.

import ./geometry { Placement, Point, point, unit_vector }
import ./rig { Rig }

// Where a rig stands.
pub data Pose {
  // The middle of the tractor's rear axle.
  position: Point,
  // Where the tractor points, counterclockwise from the x axis. It isn't wrapped after a full turn.
  heading: F64,
  // For each trailer, the heading of the body that pulls it minus its own.
  hitch_angles: List<F64>,
}

// The tractor is at the pose, and each trailer hangs from the hitch before it at its angle.
pub spec fn is_placed(rig: Rig, pose: Pose, places: [Placement]) -> Bool {
  places.size == rig.trailers.size + 1
    and pose.hitch_angles.size == rig.trailers.size
    and identical(places[0].origin, pose.position)
    and places[0].faces(pose.heading)
    and every index in 0..rig.trailers.size {
      is_hitched(rig, pose, index, places[index], places[index + 1])
    }
}

spec fn is_hitched(rig: Rig, pose: Pose, index: Int, puller: Placement, place: Placement) -> Bool {
  trailer = rig.trailers.get(index) else return false
  angle = pose.hitch_angles.get(index) else return false
  hitch = puller.to_world(point(-rig.body(index).hitch_offset, 0.0))
  place.faces(puller.heading - angle)
    and identical(place.origin, hitch - place.forward * trailer.body.wheelbase)
}

// Returns the middle of each body's rear axle, and its heading. The tractor's is first.
pub fn place_bodies(rig: Rig, pose: Pose) -> List<Placement> {
  require pose.hitch_angles.size == rig.trailers.size

  claim result.size == rig.trailers.size + 1
  claim is_placed(rig, pose, result)

  var places = List.filled(rig.trailers.size + 1, Placement(pose.position, pose.heading))
  for index, trailer in rig.trailers {
    invariant every done in 0..index { is_hitched(rig, pose, done, places[done], places[done + 1]) }

    puller = places[index]
    hitch = puller.to_world(point(-rig.body(index).hitch_offset, 0.0))
    at_hitch = Placement(hitch, puller.heading - pose.hitch_angles[index])
    places[index + 1] = Placement {
      ..at_hitch,
      origin: hitch - at_hitch.forward * trailer.body.wheelbase,
    }
  }

  places
}

// How far an axle rolls and turns in one step, if it keeps its present rates.
data Rate { roll: F64, turn: F64 }

// Returns the pose after the tractor's rear axle has rolled `distance`, which is negative in
// reverse. The tractor's arc is exact. The trailers take one Runge-Kutta step, so keep the distance
// short.
pub fn roll(rig: Rig, from: Pose, distance: F64, steering: F64) -> Pose {
  require from.hitch_angles.size == rig.trailers.size

  claim result.hitch_angles.size == rig.trailers.size

  turn = distance * steering.tan() / rig.tractor.body.wheelbase
  half = turn / 2.0
  chord = if half == 0.0 { distance } else { distance * (half.sin() / half) }

  // A trailer depends only on the body that pulls it, so all four stages go down the chain
  // together.
  var puller = [Rate { roll: distance, turn }; 4], hitch_angles = copy from.hitch_angles
  for index, trailer in rig.trailers {
    hitch_offset = rig.body(index).hitch_offset
    var swing = 0.0, weighted_swings = 0.0
    for stage in 0..4 {
      angle = from.hitch_angles[index] + swing * stage_leads[stage]
      pulled = towed(puller[stage], hitch_offset, angle, trailer.body.wheelbase)
      swing = puller[stage].turn - pulled.turn
      weighted_swings += swing * stage_weights[stage]
      puller[stage] = pulled
    }

    hitch_angles[index] += weighted_swings / 6.0
  }

  Pose {
    position: from.position + unit_vector(from.heading + half) * chord,
    heading: from.heading + turn,
    hitch_angles,
  }
}

const stage_leads = [0.0, 0.5, 0.5, 1.0]
const stage_weights = [1.0, 2.0, 2.0, 1.0]

// The part of the hitch's movement that's along a trailer rolls it, and the rest turns it.
fn towed(puller: Rate, hitch_offset: F64, hitch_angle: F64, wheelbase: F64) -> Rate {
  hitch = point(puller.roll, -hitch_offset * puller.turn).rotate(unit_vector(hitch_angle))
  Rate { roll: hitch.x, turn: hitch.y / wheelbase }
}
