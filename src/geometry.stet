// Shapes on the ground, seen from above. Lengths are in meters, and angles are in radians,
// counterclockwise from the x axis.

import vectors

pub type Point = vectors.Vec2<F64>

pub fn point(x: F64, y: F64) -> Point { Point { x, y } }

pub fn unit_vector(angle: F64) -> Point { point(angle.cos(), angle.sin()) }

// A straight line between two points, which may be the same.
pub data Segment { from: Point, to: Point }

pub fn Segment.length(self) -> F64 { (@to - @from).length() }

pub fn Segment.at(self, fraction: F64) -> Point { @from + (@to - @from) * fraction }

pub fn Segment.nearest_to(self, target: Point) -> Point {
  span = @to - @from
  along = (target - @from).dot(span)
  if along <= 0.0 { return @from }
  if along >= span.length_squared() { return @to }
  @at(along / span.length_squared())
}

// Returns the unit vector that's square to the segment, on the target's side of it. That's the left
// for a target that's on its line.
pub fn Segment.normal_toward(self, target: Point) -> Point {
  left = (@to - @from).perpendicular() / @length()
  if left.dot(target - @from) < 0.0 { -left } else { left }
}

// Where something stands and which way it faces. `forward` is `heading` as a unit vector.
pub data Placement { origin: Point, heading: F64, forward: Point }

pub spec fn Placement.faces(self, heading: F64) -> Bool {
  identical(@heading, heading) and points_along(@forward, heading)
}

spec fn points_along(forward: Point, heading: F64) -> Bool {
  opaque
  identical(forward, unit_vector(heading))
}

pub fn Placement.new(origin: Point, heading: F64) -> Placement {
  claim identical(result.origin, origin) and result.faces(heading)

  Placement { origin, heading, forward: unit_vector(heading) }
}

// In local coordinates, x is ahead of the origin and y is to its left.
pub fn Placement.to_world(self, local: Point) -> Point { @origin + local.rotate(@forward) }

pub fn Placement.to_local(self, world: Point) -> Point {
  offset = world - @origin
  point(@forward.dot(offset), @forward.cross(offset))
}

pub fn Placement.segment_to_local(self, world: Segment) -> Segment {
  Segment { from: @to_local(world.from), to: @to_local(world.to) }
}

// A solid rectangle that's square to the axes. It may have no width.
pub data Rectangle { low: Point, high: Point }

pub fn Rectangle.spanning(a: Point, b: Point) -> Rectangle {
  Rectangle { low: a.min(b), high: a.max(b) }
}

// Returns the corners counterclockwise, from the lowest.
pub fn Rectangle.corners(self) -> [Point; 4] {
  [@low, point(@high.x, @low.y), @high, point(@low.x, @high.y)]
}

pub fn Rectangle.corners_at(self, place: Placement) -> [Point; 4] {
  [a, b, c, d] = @corners()
  [place.to_world(a), place.to_world(b), place.to_world(c), place.to_world(d)]
}

pub fn Rectangle.nearest_to(self, target: Point) -> Point { target.max(@low).min(@high) }

pub fn Rectangle.has(self, target: Point) -> Bool {
  @low.x <= target.x <= @high.x and @low.y <= target.y <= @high.y
}

// Returns true if a line fits between the two. Such a line can always run along a side of the
// rectangle or along the segment, so only those directions are tried.
pub fn Rectangle.is_clear_of(self, segment: Segment) -> Bool {
  bounds = Rectangle.spanning(segment.from, segment.to)
  if bounds.high.x < @low.x or bounds.low.x > @high.x { return true }
  if bounds.high.y < @low.y or bounds.low.y > @high.y { return true }

  span = segment.to - segment.from
  half = (@high - @low) / 2.0
  span.cross(@low + half - segment.from).abs() > span.y.abs() * half.x + span.x.abs() * half.y
}

// Returns the shortest line from the rectangle to a segment that's clear of it.
pub fn Rectangle.link_to(self, segment: Segment) -> Segment {
  var link = shorter(
    Segment { from: @nearest_to(segment.from), to: segment.from },
    Segment { from: @nearest_to(segment.to), to: segment.to },
  )

  for corner in @corners() {
    link = shorter(link, Segment { from: corner, to: segment.nearest_to(corner) })
  }

  link
}

fn shorter(a: Segment, b: Segment) -> Segment {
  if (b.to - b.from).length_squared() < (a.to - a.from).length_squared() { b } else { a }
}

// Returns the distance to a segment, which is 0 if it touches the rectangle or lies inside it.
pub fn Rectangle.gap_to(self, segment: Segment) -> F64 {
  if @is_clear_of(segment) { @link_to(segment).length() } else { 0.0 }
}

// Returns a polygon's sides. Side i starts at corner i, and the last one closes the polygon.
pub fn sides_of(corners: [Point]) -> List<Segment> {
  List.filled_by(corners.size, i => Segment {
    from: corners[i],
    to: corners[(i + 1) % corners.size],
  })
}

// Returns true if the point is inside the polygon, whichever way around its corners go.
pub fn encloses(corners: [Point], target: Point) -> Bool {
  crossings = sides_of(corners).count(side => {
    (a, b) = (side.from - target, side.to - target)
    (a.y > 0.0) != (b.y > 0.0) and (a.cross(b) > 0.0) == (b.y > 0.0)
  })

  crossings % 2 == 1
}
