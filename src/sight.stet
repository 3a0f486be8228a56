// Finds which mirrors and cameras show the dock. Every body is as tall as they are, and so is every
// wall that isn't low.

import ./cone { Cone, bearing, depth, keep_positive, narrowest_gap }
import ./eye { Eye, camera_eye, mirror_eye }
import ./geometry { Point, Segment, point }
import ./scene { PlacedBody, Scene }

// The dock is usually drawn on a wall, and never exactly. So that this wall doesn't hide it, a
// wall along the dock doesn't count within this many meters of its face. Bodies always do.
const dock_tolerance = 0.02

// A wall that slants away from the dock's face more steeply than this isn't along it.
const steepest_along = 0.1

// A dock that fills no more radians of the view than this isn't seen. In a narrower cone, rounding
// could put a wall on the wrong side of it.
const narrowest_target = 1e-8

// A clear line from a mirror to a point on the dock.
pub data SightLine { mirror: Int, line: Segment }

// The line misses every trailer, and the tractor too.
pub spec fn is_unblocked(scene: Scene, bodies: [PlacedBody], line: Segment) -> Bool {
  bodies.size == scene.shapes.size and every index, body in bodies {
    scene.shapes[index].outline.is_clear_of(body.place.segment_to_local(line))
  }
}

// Returns a line for each mirror that shows any part of the dock.
pub fn sight_lines(scene: Scene, bodies: [PlacedBody]) -> List<SightLine> {
  require bodies.size == scene.shapes.size

  claim every sight in result { is_unblocked(scene, bodies, sight.line) }

  var found = List<SightLine>()
  for index, mirror in scene.rig.tractor.mirrors {
    line = best_line_to_dock(scene, bodies, mirror_eye(mirror, bodies[0].place)) else continue

    // The search only proposes a line. It counts if it passes this plain test too, which one from a
    // covered mirror doesn't.
    if clears_bodies(scene, bodies, line) { found.push(SightLine { mirror: index, line }) }
  }

  found
}

fn clears_bodies(scene: Scene, bodies: [PlacedBody], line: Segment) -> Bool {
  require bodies.size == scene.shapes.size

  claim result == is_unblocked(scene, bodies, line)

  for index, body in bodies {
    if not scene.shapes[index].outline.is_clear_of(body.place.segment_to_local(line)) {
      return false
    }
  }

  true
}

// A clear line from a camera to a point on the dock. The first trailer is 1, as it is among the
// bodies.
pub data CameraSightLine { trailer: Int, line: Segment }

// The line starts at a camera that's really fitted, and goes through no body.
pub spec fn CameraSightLine.is_honest(self, scene: Scene, bodies: [PlacedBody]) -> Bool {
  bodies.size == scene.shapes.size
    and 1 <= @trailer < bodies.size
    and scene.rig.trailers[@trailer - 1].camera is not none
    and identical(@line.from, scene.rig.body(@trailer).tail_at(bodies[@trailer].place))
    and @is_unblocked(scene, bodies)
}

// It ends behind its own trailer's rear edge, and misses every other body.
spec fn CameraSightLine.is_unblocked(self, scene: Scene, bodies: [PlacedBody]) -> Bool {
  bodies.size == scene.shapes.size
    and 1 <= @trailer < bodies.size
    and bodies[@trailer].place.to_local(@line.to).x < -scene.rig.body(@trailer).rear_overhang
    and every index, body in bodies {
      index == @trailer
        or scene.shapes[index].outline.is_clear_of(body.place.segment_to_local(@line))
    }
}

// They're in the trailers' order, and no camera has two.
pub spec fn are_in_order(sights: [CameraSightLine]) -> Bool {
  every i in 1..sights.size { sights[i - 1].trailer < sights[i].trailer }
}

// Returns a line for each camera that shows any part of the dock.
pub fn camera_sight_lines(scene: Scene, bodies: [PlacedBody]) -> List<CameraSightLine> {
  require bodies.size == scene.shapes.size

  claim every sight in result { sight.is_honest(scene, bodies) }
  claim are_in_order(result)

  var found = List<CameraSightLine>()
  for trailer in 1..bodies.size {
    eye = camera_eye(scene, bodies, trailer) else continue
    if eye.is_covered(scene, bodies) { continue }

    line = best_line_to_dock(scene, bodies, eye) else continue
    sight = CameraSightLine { trailer, line }
    if sight.clears_bodies(scene, bodies) { found.push(sight) }
  }

  found
}

// The line starts on its own trailer's rear edge, so it clears that one if it ends behind the edge.
fn CameraSightLine.clears_bodies(self, scene: Scene, bodies: [PlacedBody]) -> Bool {
  require bodies.size == scene.shapes.size, 1 <= @trailer < bodies.size

  claim result == @is_unblocked(scene, bodies)

  for index, body in bodies {
    (outline, local) = (scene.shapes[index].outline, body.place.segment_to_local(@line))
    is_clear = if index == @trailer {
      local.to.x < outline.low.x
    } else {
      outline.is_clear_of(local)
    }

    if not is_clear { return false }
  }

  true
}

// A range of bearings.
data Span { from: F64, to: F64 }

// Returns the line to the middle of the widest stretch of the dock that's in view.
fn best_line_to_dock(scene: Scene, bodies: [PlacedBody], eye: Eye) -> Segment? {
  claim if result is some(line) { identical(line.from, eye.view.apex) }

  view = eye.view
  dock = scene.yard.dock
  distance = (dock.to - dock.from).cross(view.apex - dock.from).abs() / dock.length()
  if distance <= dock_tolerance { return none }  // It's edge on.

  right_of_last = try keep_positive(dock, p => view.to_local(p).x)
  target = try keep_positive(right_of_last, p => view.to_local(p).y)
  cone = Cone { apex: view.apex, first: target.from - view.apex, last: target.to - view.apex }
  spread = cone.first.cross(cone.last).abs() / (cone.first.length() * cone.last.length())
  if not spread > narrowest_target { return none }

  var shadows = List<Span>()
  for index, body in bodies {
    if not eye.can_be_hidden_by(index) { continue }
    for side in body.sides() {
      if shadow_of(cone, side, 1.0) is some(shadow) { shadows.push(shadow) }
    }
  }

  wall_depth = 1.0 - dock_tolerance / distance
  out = toward_eye(dock, view.apex)
  for wall in scene.walls {
    if wall.is_low { continue }
    if footing_of(wall.edge, dock, out) is some(footing) {
      for part in [wall.edge, footing] {
        if shadow_of(cone, part, 1.0) is some(shadow) { shadows.push(shadow) }
      }

      continue
    }

    if cone.clip(wall.edge) is none { continue }
    if shadow_of(cone, wall.edge, wall_depth) is some(shadow) { shadows.push(shadow) }

    // A glancing line is within the tolerance of the dock's wall long before it gets to the dock.
    for face in [dock, Segment { from: dock.to, to: dock.from }] {
      if part_beyond(wall.edge, face) is some(part) and shadow_of(cone, part, 1.0) is some(shadow) {
        shadows.push(shadow)
      }
    }
  }

  gap = try widest_gap(shadows)
  Segment { from: view.apex, to: target.at((gap.from + gap.to) / 2.0) }
}

// Returns the unit vector that's square to the dock's face, on the eye's side of it.
fn toward_eye(dock: Segment, eye: Point) -> Point {
  along = (dock.to - dock.from) / dock.length()
  left = point(-along.y, along.x)
  if left.dot(eye - dock.from) > 0.0 { left } else { -left }
}

// A wall that juts out from the dock's face, such as the side of a bay, hides it right down to its
// foot. For such a wall, this returns the line that closes any gap between its foot and the face.
fn footing_of(edge: Segment, dock: Segment, out: Point) -> Segment? {
  (foot, tip) = if (edge.to - edge.from).dot(out) > 0.0 {
    (edge.from, edge.to)
  } else {
    (edge.to, edge.from)
  }

  (low, high) = ((foot - dock.from).dot(out), (tip - dock.from).dot(out))
  if not low <= dock_tolerance < high { return none }
  if high - low <= steepest_along * out.cross(tip - foot).abs() { return none }
  Segment { from: foot, to: foot - out * max(low, 0.0) }
}

// Returns the part of an edge that's further along than `dock.to`, by more than the tolerance.
fn part_beyond(edge: Segment, dock: Segment) -> Segment? {
  along = (dock.to - dock.from) / dock.length()
  keep_positive(edge, p => (p - dock.to).dot(along) - dock_tolerance)
}

// Returns the bearings that an edge hides, counting only what's no deeper than `max_depth`.
fn shadow_of(cone: Cone, edge: Segment, max_depth: F64) -> Span? {
  near = try keep_positive(try cone.clip(edge), p => max_depth - depth(p))
  (a, b) = (bearing(near.from), bearing(near.to))
  Span { from: min(a, b), to: max(a, b) }
}

// Returns the widest range of bearings from 0 to 1 that's in no shadow.
fn widest_gap(take shadows: List<Span>) -> Span? {
  shadows.sort_by(shadow => shadow.from)
  shadows.push(Span { from: 1.0, to: 1.0 })

  var widest = Span { from: 0.0, to: 0.0 }, covered = 0.0
  for shadow in shadows {
    if shadow.from - covered > widest.to - widest.from {
      widest = Span { from: covered, to: shadow.from }
    }

    covered = max(covered, shadow.to)
  }

  if widest.to - widest.from > narrowest_gap { widest } else { none }
}
