// Judges how well a rig's last body is backed up to the dock.

import ./geometry { Placement, Segment }
import ./problem { Problem }
import ./rig { Body }

pub type Tolerance = gap | offset | skew

// The largest size of each measure that still counts as docked.
pub data Tolerances { gap: F64, offset: F64, skew: F64 }

// The tail is the middle of the last body's rear edge. "Out" is square to the dock's line, toward
// the middle of that body's outline.
pub data Docking {
  // How far out the tail is from the dock's line. It's negative if the tail is past it.
  gap: F64,
  // How far the tail is along that line from the dock's middle, to the left when facing out.
  offset: F64,
  // The angle from out to the last body's heading, counterclockwise, from -pi to pi.
  skew: F64,
  is_docked: Bool,
}

pub spec fn Tolerances.is_valid(self, which: Tolerance) -> Bool {
  value = match which {
    :gap => @gap
    :offset => @offset
    :skew => @skew
  }

  value.is_finite() and not value < 0.0
}

pub fn Tolerances.validate(self) fails Problem {
  if not 0.0 <= @gap < F64.infinity() { fail :bad_tolerance(:gap) }
  if not 0.0 <= @offset < F64.infinity() { fail :bad_tolerance(:offset) }
  if not 0.0 <= @skew < F64.infinity() { fail :bad_tolerance(:skew) }
}

pub fn judge_docking(dock: Segment, body: Body, place: Placement, within: Tolerances) -> Docking {
  outline = body.outline()
  out = dock.normal_toward(place.to_world(outline.low.mix(outline.high, 0.5)))
  tail = body.tail_at(place) - dock.at(0.5)
  (gap, offset) = (out.dot(tail), out.cross(tail))
  skew = out.cross(place.forward).atan2(out.dot(place.forward))
  is_docked =
    gap.abs() <= within.gap and offset.abs() <= within.offset and skew.abs() <= within.skew
  Docking { gap, offset, skew, is_docked }
}
