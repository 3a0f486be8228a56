// A part of a run that's all in one direction, for another rig to follow.

import math { pi }
import ../dock { Move }
import ./geometry { Placement, Point }
import ./motion { Pose, place_bodies }
import ./rig { Rig }
import ./scene { Direction }
import ./track { Track }

// A rig is level with a stretch's end if it's within this many meters of it.
pub const level_within = 0.01

// A stretch's last move aims this many meters short, so as not to be stopped where the original
// was.
pub const end_margin = 0.0005

// The middle of the last axle keeps to the track. The marker says when a stretch ends, and is the
// tail in reverse, or else the middle of the tractor's rear axle. Both face the way of travel.
pub data Landmarks { axle: Placement, marker: Placement }

pub fn Landmarks.new(rig: Rig, pose: Pose, direction: Direction) -> Landmarks {
  require pose.hitch_angles.size == rig.trailers.size

  places = place_bodies(rig, pose)
  last = places[rig.trailers.size]
  match direction {
    :forward => Landmarks { axle: last, marker: places[0] }
    :backward => {
      axle = Placement { origin: last.origin, heading: last.heading + pi, forward: -last.forward }
      tail = rig.body(rig.trailers.size).tail_at(last)
      Landmarks { axle, marker: Placement { ..axle, origin: tail } }
    }
  }
}

pub type Stretch {
  pub readonly direction: Direction,
  // The original's moves, as far as each was driven.
  pub readonly moves: List<Move>,
  pub readonly track: Track,
  pub readonly marker_path: Track,
  // A loop crosses the end's line too, so it only counts once the marker or the axle has passed
  // this many stations. The axle is for a rig that turns well inside the original tractor's path.
  pub readonly marker_approach: Size,
  pub readonly axle_approach: Size,
}

// `poses` has each frame of the stretch, beginning with the one that it starts from.
pub fn Stretch.new(
  rig: Rig,
  direction: Direction,
  poses: [Pose],
  take moves: List<Move>,
) -> Stretch {
  require poses.size > 0
  proved require every pose in poses { pose.hitch_angles.size == rig.trailers.size }

  claim result.direction == direction and identical(result.moves, old moves)

  landmarks = poses.map(pose => Landmarks(rig, pose, direction))
  track = Track { stations: landmarks.map(each => each.axle) }
  marker_path = Track { stations: landmarks.map(each => each.marker) }

  end = marker_path.end()
  marker_approach = marker_path.stations_before_facing(end.forward)
  axle_approach = max(marker_approach, track.stations_before_facing(end.forward))
  Stretch { direction, moves, track, marker_path, marker_approach, axle_approach }
}

// How far a rig's tail, in reverse, or else its tractor's rear axle, is short of the end's line.
pub spec fn Stretch.shortfall(self, rig: Rig, pose: Pose) -> F64 {
  opaque
  if pose.hitch_angles.size != rig.trailers.size { return F64.infinity() }
  -@marker_path.end().to_local(Landmarks(rig, pose, @direction).marker.origin).x
}

// Returns how far a marker is short of the end's line, which is negative if it's past it.
pub fn Stretch.remaining_from(self, marker: Point) -> F64 { -@marker_path.end().to_local(marker).x }
