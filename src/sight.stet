// Finds what the driver can see in the mirrors. Every body is as tall as a mirror, and so is every
// wall that isn't low.

import ./geometry { Placement, Point, Segment, unit_vector }
import ./rig { Mirror }
import ./scene { PlacedBody, Scene }

// The dock is usually drawn on a wall, and never exactly. So that this wall doesn't hide it, walls
// don't count within this many meters of the dock's face. Bodies always do.
const dock_tolerance = 0.02

// The triangle from an eye to a far edge, and the wedge beyond it. `first` and `last` lead from the
// eye to that edge's ends.
data Cone { eye: Point, first: Point, last: Point }

// Returns the point as a mix of `first` and `last`. Neither is negative if it's in the wedge, and
// their sum is its depth, which is 1 on the far edge.
fn Cone.to_local(self, world: Point) -> Point {
  offset = world - @eye
  Point { x: offset.cross(@last), y: @first.cross(offset) } / @first.cross(@last)
}

fn depth(local: Point) -> F64 { local.x + local.y }

// Returns the fraction of the way along the far edge at which the line to a point crosses it.
fn bearing(local: Point) -> F64 { local.y / depth(local) }

// Returns the part of an edge that's in the wedge, in the cone's coordinates.
fn Cone.clip(self, edge: Segment) -> Segment? {
  local = Segment { from: @to_local(edge.from), to: @to_local(edge.to) }
  inside = try keep_positive(try keep_positive(local, p => p.x), p => p.y)

  // An edge that ends at the eye is seen end on.
  if depth(inside.from) > 0.0 and depth(inside.to) > 0.0 { inside } else { none }
}

// Returns the part of a segment on which a linear function isn't negative. An end that stays isn't
// rounded, so no crack opens between two edges that share a corner.
fn keep_positive(segment: Segment, f: fn(Point) -> F64) -> Segment? {
  (start, end) = (f(segment.from), f(segment.to))
  if start < 0.0 and end < 0.0 { return none }
  if start < 0.0 {
    return Segment { ..segment, from: segment.at(start / (start - end)) }
  }

  if end < 0.0 {
    return Segment { ..segment, to: segment.at(start / (start - end)) }
  }

  segment
}

fn mirror_cone(mirror: Mirror, tractor: Placement) -> Cone {
  aim = tractor.heading + mirror.aim
  Cone {
    eye: tractor.to_world(mirror.position),
    first: unit_vector(aim - mirror.field_of_view / 2.0),
    last: unit_vector(aim + mirror.field_of_view / 2.0),
  }
}

// A clear line from a mirror to a point on the dock.
pub data SightLine { mirror: Int, line: Segment }

// Returns a line for each mirror that shows any part of the dock.
pub fn sight_lines(scene: Scene, bodies: [PlacedBody]) -> List<SightLine> {
  var found = List<SightLine>()
  for index, mirror in scene.rig.tractor.mirrors {
    line = best_line_to_dock(scene, bodies, mirror_cone(mirror, bodies[0].place)) else continue

    // The search only proposes a line. It counts if it passes this plain test too.
    if clears_bodies(scene, bodies, line) { found.push(SightLine { mirror: index, line }) }
  }

  found
}

fn clears_bodies(scene: Scene, bodies: [PlacedBody], line: Segment) -> Bool {
  for index, body in bodies {
    if not scene.shapes[index].outline.is_clear_of(body.place.segment_to_local(line)) {
      return false
    }
  }

  true
}

// A range of bearings.
data Span { from: F64, to: F64 }

// Returns the line to the middle of the widest stretch of the dock that's in view.
fn best_line_to_dock(scene: Scene, bodies: [PlacedBody], view: Cone) -> Segment? {
  dock = scene.yard.dock
  distance = (dock.to - dock.from).cross(view.eye - dock.from).abs() / dock.length()
  if distance <= dock_tolerance { return none }  // It's edge on.

  right_of_last = try keep_positive(dock, p => view.to_local(p).x)
  target = try keep_positive(right_of_last, p => view.to_local(p).y)
  cone = Cone { eye: view.eye, first: target.from - view.eye, last: target.to - view.eye }
  if cone.first.cross(cone.last) == 0.0 { return none }

  var shadows = List<Span>()
  for body in bodies {
    for side in body.sides() {
      if cone.shadow(side, 1.0) is some(shadow) { shadows.push(shadow) }
    }
  }

  wall_depth = 1.0 - dock_tolerance / distance
  for wall in scene.walls {
    if not wall.is_low and cone.shadow(wall.edge, wall_depth) is some(shadow) {
      shadows.push(shadow)
    }
  }

  gap = try widest_gap(shadows)
  Segment { from: view.eye, to: target.at((gap.from + gap.to) / 2.0) }
}

// Returns the bearings that an edge hides, counting only what's no deeper than `max_depth`.
fn Cone.shadow(self, edge: Segment, max_depth: F64) -> Span? {
  near = try keep_positive(try @clip(edge), p => max_depth - depth(p))
  (a, b) = (bearing(near.from), bearing(near.to))
  Span { from: min(a, b), to: max(a, b) }
}

// Clipping rounds, and can leave a crack beside a shadow that really reaches the cone's side.
const narrowest_gap = 1e-6

// Returns the widest range of bearings from 0 to 1 that's in no shadow.
fn widest_gap(take shadows: List<Span>) -> Span? {
  shadows.sort_by(shadow => shadow.from)
  shadows.push(Span { from: 1.0, to: 1.0 })

  var widest = Span { from: 0.0, to: 0.0 }, covered = 0.0
  for shadow in shadows {
    if shadow.from - covered > widest.to - widest.from {
      widest = Span { from: covered, to: shadow.from }
    }

    covered = max(covered, shadow.to)
  }

  if widest.to - widest.from > narrowest_gap { widest } else { none }
}
