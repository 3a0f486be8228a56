// Finds which mirrors and cameras show the dock. Every body is as tall as they are, and so is every
// wall that isn't low.

import ./eye { camera_eye, mirror_eye }
import ./geometry { Segment }
import ./scene { PlacedBody, Scene }
import ./shadows { best_line_to_dock }

// A clear line from a mirror to a point on the dock.
pub data SightLine { mirror: Int, line: Segment }

// The line misses every trailer, and the tractor too.
pub spec fn is_unblocked(scene: Scene, bodies: [PlacedBody], line: Segment) -> Bool {
  bodies.size == scene.shapes.size and every index, body in bodies {
    scene.shapes[index].outline.is_clear_of(body.place.segment_to_local(line))
  }
}

// Returns a line for each mirror that shows any part of the dock.
pub fn sight_lines(scene: Scene, bodies: [PlacedBody]) -> List<SightLine> {
  require bodies.size == scene.shapes.size

  claim every sight in result { is_unblocked(scene, bodies, sight.line) }

  var found = List<SightLine>()
  for index, mirror in scene.rig.tractor.mirrors {
    line = best_line_to_dock(scene, bodies, mirror_eye(mirror, bodies[0].place)) else continue

    // The search only proposes a line. It counts if it passes this plain test too, which one from a
    // covered mirror doesn't.
    if clears_bodies(scene, bodies, line) { found.push(SightLine { mirror: index, line }) }
  }

  found
}

fn clears_bodies(scene: Scene, bodies: [PlacedBody], line: Segment) -> Bool {
  require bodies.size == scene.shapes.size

  claim result == is_unblocked(scene, bodies, line)

  for index, body in bodies {
    if not scene.shapes[index].outline.is_clear_of(body.place.segment_to_local(line)) {
      return false
    }
  }

  true
}

// A clear line from a camera to a point on the dock. The first trailer is 1, as it is among the
// bodies.
pub data CameraSightLine { trailer: Int, line: Segment }

// The line starts at a camera that's really fitted, and goes through no body.
pub spec fn CameraSightLine.is_honest(self, scene: Scene, bodies: [PlacedBody]) -> Bool {
  bodies.size == scene.shapes.size
    and 1 <= @trailer < bodies.size
    and scene.rig.trailers[@trailer - 1].camera is not none
    and identical(@line.from, scene.rig.body(@trailer).tail_at(bodies[@trailer].place))
    and @is_unblocked(scene, bodies)
}

// It ends behind its own trailer's rear edge, and misses every other body.
spec fn CameraSightLine.is_unblocked(self, scene: Scene, bodies: [PlacedBody]) -> Bool {
  bodies.size == scene.shapes.size
    and 1 <= @trailer < bodies.size
    and bodies[@trailer].place.to_local(@line.to).x < -scene.rig.body(@trailer).rear_overhang
    and every index, body in bodies {
      index == @trailer
        or scene.shapes[index].outline.is_clear_of(body.place.segment_to_local(@line))
    }
}

// They're in the trailers' order, and no camera has two.
pub spec fn are_in_order(sights: [CameraSightLine]) -> Bool {
  every i in 1..sights.size { sights[i - 1].trailer < sights[i].trailer }
}

// Returns a line for each camera that shows any part of the dock.
pub fn camera_sight_lines(scene: Scene, bodies: [PlacedBody]) -> List<CameraSightLine> {
  require bodies.size == scene.shapes.size

  claim every sight in result { sight.is_honest(scene, bodies) }
  claim are_in_order(result)

  var found = List<CameraSightLine>()
  for trailer in 1..bodies.size {
    eye = camera_eye(scene, bodies, trailer) else continue
    if eye.is_covered(scene, bodies) { continue }

    line = best_line_to_dock(scene, bodies, eye) else continue
    sight = CameraSightLine { trailer, line }
    if sight.clears_bodies(scene, bodies) { found.push(sight) }
  }

  found
}

// The line starts on its own trailer's rear edge, so it clears that one if it ends behind the edge.
fn CameraSightLine.clears_bodies(self, scene: Scene, bodies: [PlacedBody]) -> Bool {
  require bodies.size == scene.shapes.size, 1 <= @trailer < bodies.size

  claim result == @is_unblocked(scene, bodies)

  for index, body in bodies {
    (outline, local) = (scene.shapes[index].outline, body.place.segment_to_local(@line))
    is_clear = if index == @trailer {
      local.to.x < outline.low.x
    } else {
      outline.is_clear_of(local)
    }

    if not is_clear { return false }
  }

  true
}
