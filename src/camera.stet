// Works out which way a trailer's camera can look.

import math { pi }
import ./cone { Cone }
import ./geometry { unit_vector }
import ./scene { PlacedBody, Scene }

// A camera that's within this many meters of another body is covered by it. One on a hitch can be
// right on the next trailer's front edge, and rounding mustn't decide which side of that it's on.
const touching = 1e-6

// A view of no more radians than this may be nothing but rounding.
const narrowest_view = 1e-6

// Returns the part of a camera's view that its own trailer doesn't hide. There's none if the
// trailer has no camera, or another body is over it. The first trailer is 1.
pub fn camera_cone(scene: Scene, bodies: [PlacedBody], trailer: Int) -> Cone? {
  require bodies.size == scene.shapes.size, 1 <= trailer < bodies.size

  claim if result is some(cone) {
    scene.rig.trailers[trailer - 1].camera is not none
      and identical(cone.eye, scene.rig.body(trailer).tail_at(bodies[trailer].place))
  }

  camera = try scene.rig.trailers[trailer - 1].camera
  place = bodies[trailer].place
  eye = scene.rig.body(trailer).tail_at(place)
  for index, body in bodies {
    local = body.place.to_local(eye)
    gap = (scene.shapes[index].outline.nearest_to(local) - local).length()
    if index != trailer and gap <= touching { return none }
  }

  // These angles are from straight back, so the rear edge is a right angle to each side.
  aim = if camera.aim >= 0.0 { camera.aim - pi } else { camera.aim + pi }
  first = max(aim - camera.field_of_view / 2.0, -pi / 2.0)
  last = min(aim + camera.field_of_view / 2.0, pi / 2.0)
  if last - first <= narrowest_view { return none }

  back = -place.forward
  Cone { eye, first: unit_vector(first).rotate(back), last: unit_vector(last).rotate(back) }
}
