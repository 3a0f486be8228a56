// Works out which way a mirror or a camera looks, and which of the rig's bodies are in its way.

import math { pi }
import ./cone { Cone }
import ./geometry { Placement, unit_vector }
import ./rig { Mirror }
import ./scene { PlacedBody, Scene }

// A camera that's within this many meters of another body is covered by it. One on a hitch can be
// right on the next trailer's front edge, and rounding mustn't decide which side of that it's on.
const touching = 1e-6

// A view of no more radians than this may be nothing but rounding.
const narrowest_view = 1e-6

// A camera is on this trailer's rear edge. The first trailer is 1.
pub type Mount = mirror | camera(Int)

// A mirror or a camera at one moment.
pub data Eye { mount: Mount, view: Cone }

pub fn mirror_eye(mirror: Mirror, tractor: Placement) -> Eye {
  aim = tractor.heading + mirror.aim
  view = Cone {
    apex: tractor.to_world(mirror.position),
    first: unit_vector(aim - mirror.field_of_view / 2.0),
    last: unit_vector(aim + mirror.field_of_view / 2.0),
  }

  Eye { mount: :mirror, view }
}

// Its view is just the part that its own trailer doesn't hide. There's none if that's nothing, or
// if the trailer has no camera.
pub fn camera_eye(scene: Scene, bodies: [PlacedBody], trailer: Int) -> Eye? {
  require bodies.size == scene.shapes.size, 1 <= trailer < bodies.size

  claim if result is some(eye) {
    scene.rig.trailers[trailer - 1].camera is not none
      and identical(eye.view.apex, scene.rig.body(trailer).tail_at(bodies[trailer].place))
  }

  camera = try scene.rig.trailers[trailer - 1].camera

  // These angles are from straight back, so the rear edge is a right angle to each side.
  aim = if camera.aim >= 0.0 { camera.aim - pi } else { camera.aim + pi }
  first = max(aim - camera.field_of_view / 2.0, -pi / 2.0)
  last = min(aim + camera.field_of_view / 2.0, pi / 2.0)
  if last - first <= narrowest_view { return none }

  place = bodies[trailer].place
  view = Cone {
    apex: scene.rig.body(trailer).tail_at(place),
    first: unit_vector(first).rotate(-place.forward),
    last: unit_vector(last).rotate(-place.forward),
  }

  Eye { mount: :camera(trailer), view }
}

// Any body can be in an eye's way but a camera's own trailer, which its view already leaves out.
pub fn Eye.can_be_hidden_by(self, body: Int) -> Bool { @mount != :camera(body) }

// Returns true if a body is over the eye, which then shows nothing.
pub fn Eye.is_covered(self, scene: Scene, bodies: [PlacedBody]) -> Bool {
  require bodies.size == scene.shapes.size

  for index, body in bodies {
    (outline, local) = (scene.shapes[index].outline, body.place.to_local(@view.apex))
    is_over = match @mount {
      :mirror => outline.has(local)
      :camera(_) => (outline.nearest_to(local) - local).length() <= touching
    }

    if is_over and @can_be_hidden_by(index) { return true }
  }

  false
}
