// A part of a run that's all in one direction, and how far another rig has got along it.

import math { pi }
import ../dock { Move }
import ./geometry { Placement }
import ./motion { Pose, place_bodies }
import ./rig { Rig }
import ./scene { Direction }
import ./track { Track }

// A rig is level with a stretch's end if it's within this many meters of it.
pub const level_within = 0.01

// A stretch's last move aims this many meters short, so as not to be stopped where the original
// was.
pub const end_margin = 0.0005

// The middle of the last axle keeps to the track. The marker says when a stretch ends, and is the
// tail in reverse, or else the middle of the tractor's rear axle. Both face the way of travel.
data Landmarks { axle: Placement, marker: Placement }

fn Landmarks.new(rig: Rig, pose: Pose, direction: Direction) -> Landmarks {
  require pose.hitch_angles.size == rig.trailers.size

  places = place_bodies(rig, pose)
  last = places[rig.trailers.size]
  match direction {
    :forward => Landmarks { axle: last, marker: places[0] }
    :backward => {
      axle = Placement { origin: last.origin, heading: last.heading + pi, forward: -last.forward }
      tail = rig.body(rig.trailers.size).tail_at(last)
      Landmarks { axle, marker: Placement { ..axle, origin: tail } }
    }
  }
}

pub type Stretch {
  pub readonly direction: Direction,
  // The original's moves, as far as each was driven.
  pub readonly moves: List<Move>,
  pub readonly track: Track,
  marker_path: Track,
  // A loop crosses the end's line too, so it only counts once the marker or the axle has passed
  // this many stations. The axle is for a rig that turns well inside the original tractor's path.
  marker_approach: Size,
  axle_approach: Size,
}

// `poses` has each frame of the stretch, beginning with the one that it starts from.
pub fn Stretch.new(
  rig: Rig,
  direction: Direction,
  poses: [Pose],
  take moves: List<Move>,
) -> Stretch {
  require poses.size > 0
  proved require every pose in poses { pose.hitch_angles.size == rig.trailers.size }

  claim result.direction == direction and identical(result.moves, old moves)

  landmarks = poses.map(pose => Landmarks(rig, pose, direction))
  track = Track { stations: landmarks.map(each => each.axle) }
  marker_path = Track { stations: landmarks.map(each => each.marker) }

  end = marker_path.end()
  marker_approach = marker_path.stations_before_facing(end.forward)
  axle_approach = max(marker_approach, track.stations_before_facing(end.forward))
  Stretch { direction, moves, track, marker_path, marker_approach, axle_approach }
}

// Where a rig is on a stretch. The default is for one that hasn't been measured yet.
pub data Progress {
  axle_passed: Size = 0,
  marker_passed: Size = 0,
  // How far the last axle is from the track.
  stray: F64 = 0.0,
  // How far it's to the left of the track, and how far its body is turned to the left of it.
  sideways: F64 = 0.0,
  turned: F64 = 0.0,
  // How far the marker is from the original's path, and its body is turned from the original's.
  marker_stray: F64 = 0.0,
  marker_turned: F64 = 0.0,
  // How far the marker is short of the end's line. It's infinite before the last approach.
  remaining: F64 = F64.infinity(),
}

// The rig is level with the end, or past it.
pub fn Progress.has_reached_end(self) -> Bool { @remaining <= level_within }

// How far a rig's tail, in reverse, or else its tractor's rear axle, is short of the end's line.
pub spec fn Stretch.shortfall(self, rig: Rig, pose: Pose) -> F64 {
  opaque
  if pose.hitch_angles.size != rig.trailers.size { return F64.infinity() }
  -@marker_path.end().to_local(Landmarks(rig, pose, @direction).marker.origin).x
}

pub spec fn Progress.describes(self, stretch: Stretch, rig: Rig, pose: Pose) -> Bool {
  @remaining == F64.infinity() or identical(@remaining, stretch.shortfall(rig, pose))
}

// Measures a rig that was at `before` a moment ago.
pub fn Stretch.measure(self, rig: Rig, pose: Pose, before: Progress = Progress {}) -> Progress {
  require pose.hitch_angles.size == rig.trailers.size

  claim before.axle_passed <= result.axle_passed <= max(before.axle_passed, @track.stations.size)
  claim result.describes(self, rig, pose)

  Landmarks { axle, marker } = Landmarks(rig, pose, @direction)
  axle_passed = @track.advance(before.axle_passed, axle.origin)
  marker_passed = @marker_path.advance(before.marker_passed, marker.origin)
  beside = @track.beside(axle_passed, axle.origin)
  (offset, turned) = (beside.to_local(axle.origin), axle.heading - beside.heading)
  beside_marker = @marker_path.beside(marker_passed, marker.origin)
  remaining = if marker_passed >= @marker_approach or axle_passed >= @axle_approach {
    -@marker_path.end().to_local(marker.origin).x
  } else {
    F64.infinity()
  }

  Progress {
    axle_passed,
    marker_passed,
    stray: offset.length(),
    sideways: offset.y,
    turned,
    marker_stray: (marker.origin - beside_marker.origin).length(),
    marker_turned: marker.heading - beside_marker.heading,
    remaining,
  }
}

// How a rig that's making the original's moves has done on a stretch. It needs no steering, so
// unlike `Progress`, this holds on a track that doubles back.
pub data Trace {
  // How near to the track the last axle has to keep, and whether it ever hasn't.
  within: F64,
  has_strayed: Bool = false,
  axle_piece: Size = 0,
  // How many of the stretch's stations the marker has got past.
  passed: Size = 0,
  // How far the marker is short of the end's line. It's infinite before the last approach.
  remaining: F64 = F64.infinity(),
}

pub fn Trace.is_level(self) -> Bool { @remaining.abs() <= level_within }

pub spec fn Trace.describes(self, stretch: Stretch, rig: Rig, pose: Pose) -> Bool {
  @remaining == F64.infinity() or identical(@remaining, stretch.shortfall(rig, pose))
}

// Traces a rig that was at `before` a moment ago.
pub fn Stretch.trace(self, rig: Rig, pose: Pose, before: Trace) -> Trace {
  require pose.hitch_angles.size == rig.trailers.size

  claim result.describes(self, rig, pose)

  Landmarks { axle, marker } = Landmarks(rig, pose, @direction)
  found = if before.has_strayed {
    none
  } else {
    @track.piece_near(before.axle_piece, axle, before.within)
  }

  axle_piece = found else before.axle_piece

  // A tail's path doubles back with its axle's, but the tractor's never does.
  passed = match @direction {
    :forward => @marker_path.advance(before.passed, marker.origin)
    :backward => axle_piece
  }

  remaining = if passed >= @marker_approach {
    -@marker_path.end().to_local(marker.origin).x
  } else {
    F64.infinity()
  }

  Trace { within: before.within, has_strayed: found is none, axle_piece, passed, remaining }
}
