// Perspective from a point on the ground.

import ./geometry { Point, Segment }

// Clipping rounds, and can leave a crack beside an edge that really reaches a cone's side. So
// nothing is seen through a range of bearings that's no wider than this.
pub const narrowest_gap = 1e-6

// The triangle from an eye at its apex to a far edge, and the wedge beyond it. `first` and `last`
// lead from the apex to that edge's ends.
pub data Cone { apex: Point, first: Point, last: Point }

// Returns the point as a mix of `first` and `last`. Neither is negative if it's in the wedge, and
// their sum is its depth, which is 1 on the far edge.
pub fn Cone.to_local(self, world: Point) -> Point {
  offset = world - @apex
  Point { x: offset.cross(@last), y: @first.cross(offset) } / @first.cross(@last)
}

pub fn depth(local: Point) -> F64 { local.x + local.y }

// Returns the fraction of the way along the far edge at which the line to a point crosses it.
pub fn bearing(local: Point) -> F64 { local.y / depth(local) }

// Returns the part of an edge that's in the wedge, in the cone's coordinates.
pub fn Cone.clip(self, edge: Segment) -> Segment? {
  local = Segment { from: @to_local(edge.from), to: @to_local(edge.to) }
  inside = try keep_positive(try keep_positive(local, p => p.x), p => p.y)

  // An edge that ends at the eye is seen end on.
  if depth(inside.from) > 0.0 and depth(inside.to) > 0.0 { inside } else { none }
}

// Returns the part of a segment on which a linear function isn't negative. An end that stays isn't
// rounded, so no crack opens between two edges that share a corner.
pub fn keep_positive(segment: Segment, f: fn(Point) -> F64) -> Segment? {
  (start, end) = (f(segment.from), f(segment.to))
  if start < 0.0 and end < 0.0 { return none }
  if start < 0.0 {
    return Segment { ..segment, from: segment.at(start / (start - end)) }
  }

  if end < 0.0 {
    return Segment { ..segment, to: segment.at(start / (start - end)) }
  }

  segment
}

// Returns the point that has this bearing and depth.
pub fn Cone.point_at(self, fraction: F64, distance: F64) -> Point {
  @apex + @first.mix(@last, fraction) * distance
}
