// Searches for a line from an eye to the dock, through the widest gap in the shadows that are cast
// on it.

import ./cone { Cone, bearing, depth, keep_positive, narrowest_gap }
import ./eye { Eye }
import ./geometry { Point, Segment }
import ./scene { PlacedBody, Scene }

// The dock is usually drawn on a wall, and never exactly. So that this wall doesn't hide it, a
// wall along the dock doesn't count within this many meters of its face. Bodies always do.
const dock_tolerance = 0.02

// A wall that slants away from the dock's face more steeply than this isn't along it.
const steepest_along = 0.1

// A dock that fills no more radians of the view than this isn't seen. In a narrower cone, rounding
// could put a wall on the wrong side of it.
const narrowest_target = 1e-8

// Returns the line to the middle of the widest stretch of the dock that's in view.
pub fn best_line_to_dock(scene: Scene, bodies: [PlacedBody], eye: Eye) -> Segment? {
  claim if result is some(line) { identical(line.from, eye.view.apex) }

  target = try target_in(eye.view, scene.yard.dock)

  var shadows = List<Span>()
  for index, body in bodies {
    if not eye.can_be_hidden_by(index) { continue }
    for side in body.sides() { target.cast(side, edit shadows) }
  }

  for wall in scene.walls {
    if not wall.is_low { target.cast_wall(wall.edge, edit shadows) }
  }

  gap = try widest_gap(shadows)
  Segment { from: eye.view.apex, to: target.part.at((gap.from + gap.to) / 2.0) }
}

// What an eye would see of the dock if nothing were in the way.
data Target {
  dock: Segment,
  // The part that's in view, and the cone from the eye that has it for a far edge.
  part: Segment,
  cone: Cone,
  // The unit vector that's square to the dock's face, on the eye's side of it.
  out: Point,
  // What's deeper than this in the cone is within the tolerance of the dock's line.
  tolerance_depth: F64,
}

// There's none if the dock is edge on, or if next to none of it is in the view.
fn target_in(view: Cone, dock: Segment) -> Target? {
  distance = (dock.to - dock.from).cross(view.apex - dock.from).abs() / dock.length()
  if distance <= dock_tolerance { return none }

  right_of_last = try keep_positive(dock, p => view.to_local(p).x)
  part = try keep_positive(right_of_last, p => view.to_local(p).y)
  cone = Cone { apex: view.apex, first: part.from - view.apex, last: part.to - view.apex }
  spread = cone.first.cross(cone.last).abs() / (cone.first.length() * cone.last.length())
  if not spread > narrowest_target { return none }

  out = dock.normal_toward(view.apex)
  Target { dock, part, cone, out, tolerance_depth: 1.0 - dock_tolerance / distance }
}

// A range of bearings.
data Span { from: F64, to: F64 }

// Adds the bearings that an edge hides, counting only what's no deeper than `max_depth`.
inline fn Target.cast(self, edge: Segment, edit shadows: List<Span>, max_depth: F64 = 1.0) {
  inside = @cone.clip(edge) else return
  near = keep_positive(inside, p => max_depth - depth(p)) else return
  (a, b) = (bearing(near.from), bearing(near.to))
  shadows.push(Span { from: min(a, b), to: max(a, b) })
}

// Adds the bearings that a wall hides, which it can do in three ways.
fn Target.cast_wall(self, edge: Segment, edit shadows: List<Span>) {
  // One that juts out from the dock's face hides it with all of its length, and its footing.
  if footing_of(edge, @dock, @out) is some(footing) {
    @cast(edge, edit shadows)
    @cast(footing, edit shadows)
    return
  }

  // Any other hides it with what's further out than the tolerance.
  if @cone.clip(edge) is none { return }
  @cast(edge, edit shadows, @tolerance_depth)

  // It also hides it with what's beyond either end, since a glancing line is within the tolerance
  // of the dock's wall long before it gets to the dock.
  for face in [@dock, Segment { from: @dock.to, to: @dock.from }] {
    if part_beyond(edge, face) is some(part) { @cast(part, edit shadows) }
  }
}

// A wall that juts out from the dock's face, such as the side of a bay, hides it right down to its
// foot. For such a wall, this returns the line that closes any gap between its foot and the face.
fn footing_of(edge: Segment, dock: Segment, out: Point) -> Segment? {
  (foot, tip) = if (edge.to - edge.from).dot(out) > 0.0 {
    (edge.from, edge.to)
  } else {
    (edge.to, edge.from)
  }

  (low, high) = ((foot - dock.from).dot(out), (tip - dock.from).dot(out))
  if not low <= dock_tolerance < high { return none }
  if high - low <= steepest_along * out.cross(tip - foot).abs() { return none }
  Segment { from: foot, to: foot - out * max(low, 0.0) }
}

// Returns the part of an edge that's further along than `dock.to`, by more than the tolerance.
fn part_beyond(edge: Segment, dock: Segment) -> Segment? {
  along = (dock.to - dock.from) / dock.length()
  keep_positive(edge, p => (p - dock.to).dot(along) - dock_tolerance)
}

// Returns the widest range of bearings from 0 to 1 that's in no shadow.
fn widest_gap(take shadows: List<Span>) -> Span? {
  shadows.sort_by(shadow => shadow.from)
  shadows.push(Span { from: 1.0, to: 1.0 })

  var widest = Span { from: 0.0, to: 0.0 }, covered = 0.0
  for shadow in shadows {
    if shadow.from - covered > widest.to - widest.from {
      widest = Span { from: covered, to: shadow.from }
    }

    covered = max(covered, shadow.to)
  }

  if widest.to - widest.from > narrowest_gap { widest } else { none }
}
