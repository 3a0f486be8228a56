// How far a rig has got along a stretch. There are two ways to find its place on the track, and the
// rest is the same for both.

import ./motion { Pose }
import ./rig { Rig }
import ./stretch { Landmarks, Stretch, level_within }

// Where a rig is on a stretch's track.
pub trait Place: Plain {
  // Returns the place of a rig that was at this one a moment ago.
  moved_to(self, stretch: Stretch, now: Landmarks) -> Self

  // Returns how many of the track's stations the last axle has passed.
  axle_passed(self) -> Size

  is_on_last_approach(self, stretch: Stretch) -> Bool
}

pub data Progress<P: Place> {
  place: P,
  // How far the marker is short of the end's line. It's infinite before the last approach.
  remaining: F64,
}

pub fn Progress.is_level(self) -> Bool { @remaining.abs() <= level_within }

// The rig is level with the end, or past it.
pub fn Progress.has_reached_end(self) -> Bool { @remaining <= level_within }

pub spec fn Progress.describes(self, stretch: Stretch, rig: Rig, pose: Pose) -> Bool {
  @remaining == F64.infinity() or identical(@remaining, stretch.shortfall(rig, pose))
}

// Measures a rig that was at `before` a moment ago.
pub fn measure<P: Place>(stretch: Stretch, rig: Rig, pose: Pose, before: P) -> Progress<P> {
  require pose.hitch_angles.size == rig.trailers.size

  claim result.describes(stretch, rig, pose)
  claim before.axle_passed()
    <= result.place.axle_passed()
    <= max(before.axle_passed(), stretch.track.stations.size)

  now = Landmarks(rig, pose, stretch.direction)
  place = before.moved_to(stretch, now)
  remaining = if place.is_on_last_approach(stretch) {
    stretch.remaining_from(now.marker.origin)
  } else {
    F64.infinity()
  }

  Progress { place, remaining }
}

// The place of a rig that's being steered. It goes by the stations that the rig is abreast of, so
// it says which way to steer from any distance, but can't follow a track that doubles back. The
// default is for a rig that hasn't been measured yet.
pub data Alignment {
  axle_stations: Size = 0,
  marker_stations: Size = 0,
  // How far the last axle is from the track.
  stray: F64 = 0.0,
  // How far it's to the left of the track, and how far its body is turned to the left of it.
  sideways: F64 = 0.0,
  turned: F64 = 0.0,
  // How far the marker is from the original's path, and its body is turned from the original's.
  marker_stray: F64 = 0.0,
  marker_turned: F64 = 0.0,
}

pub Alignment is Place {
  fn moved_to(self, stretch: Stretch, now: Landmarks) -> Alignment {
    Landmarks { axle, marker } = now
    axle_stations = stretch.track.advance(@axle_stations, axle.origin)
    marker_stations = stretch.marker_path.advance(@marker_stations, marker.origin)
    beside = stretch.track.beside(axle_stations, axle.origin)
    beside_marker = stretch.marker_path.beside(marker_stations, marker.origin)
    offset = beside.to_local(axle.origin)
    Alignment {
      axle_stations,
      marker_stations,
      stray: offset.length(),
      sideways: offset.y,
      turned: axle.heading - beside.heading,
      marker_stray: (marker.origin - beside_marker.origin).length(),
      marker_turned: marker.heading - beside_marker.heading,
    }
  }

  fn axle_passed(self) -> Size { @axle_stations }

  fn is_on_last_approach(self, stretch: Stretch) -> Bool {
    @marker_stations >= stretch.marker_approach or @axle_stations >= stretch.axle_approach
  }
}

// The place of a rig that has the original's steering. It goes by the piece of the track that the
// axle is near, so it follows a track that doubles back, but only until the rig strays.
pub data Trace {
  // How near to the track the last axle has to keep, and whether it ever hasn't.
  within: F64,
  has_strayed: Bool = false,
  axle_stations: Size = 0,
  marker_stations: Size = 0,
}

pub Trace is Place {
  fn moved_to(self, stretch: Stretch, now: Landmarks) -> Trace {
    piece = if @has_strayed {
      none
    } else {
      stretch.track.piece_near(@axle_stations, now.axle, @within)
    }

    axle_stations = piece else @axle_stations

    // A tail's path doubles back with its axle's, but the tractor's never does.
    marker_stations = match stretch.direction {
      :forward => stretch.marker_path.advance(@marker_stations, now.marker.origin)
      :backward => axle_stations
    }

    Trace { within: @within, has_strayed: piece is none, axle_stations, marker_stations }
  }

  fn axle_passed(self) -> Size { @axle_stations }

  fn is_on_last_approach(self, stretch: Stretch) -> Bool {
    @marker_stations >= stretch.marker_approach
  }
}
