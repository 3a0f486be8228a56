// Traces the ground that a mirror or a camera shows, for a viewer to draw.

import ./cone { Cone, bearing, depth, keep_positive, narrowest_gap }
import ./eye { Eye, camera_eye, mirror_eye }
import ./geometry { Point, Segment }
import ./scene { PlacedBody, Scene }

// A polygon that starts at the mirror and goes counterclockwise. It has no corners while a trailer
// is swung over the mirror.
pub data MirrorView { corners: List<Point> }

pub fn mirror_views(scene: Scene, bodies: [PlacedBody]) -> List<MirrorView> {
  require bodies.size == scene.shapes.size

  walls = tall_edges(scene)
  scene.rig.tractor.mirrors.map(mirror => MirrorView {
    corners: ground_shown(scene, bodies, walls, mirror_eye(mirror, bodies[0].place)),
  })
}

// A polygon that starts at this trailer's camera and goes counterclockwise. The first trailer is 1.
// It has no corners if the camera only faces its own trailer, or while another body is over it.
pub data CameraView { trailer: Int, corners: List<Point> }

pub fn camera_views(scene: Scene, bodies: [PlacedBody]) -> List<CameraView> {
  require bodies.size == scene.shapes.size

  var views = List<CameraView>()
  for trailer in 1..bodies.size {
    if scene.rig.trailers[trailer - 1].camera is none { continue }
    corners = match camera_eye(scene, bodies, trailer) {
      some(eye) => ground_shown(scene, bodies, tall_edges(scene), eye)
      none => []
    }

    views.push(CameraView { trailer, corners })
  }

  views
}

fn ground_shown(scene: Scene, bodies: [PlacedBody], walls: [Segment], eye: Eye) -> List<Point> {
  require bodies.size == scene.shapes.size

  if eye.is_covered(scene, bodies) { return [] }

  var sides = List<Segment>()
  for index, body in bodies {
    if eye.can_be_hidden_by(index) { sides.extend(body.sides()) }
  }

  // Either order shows the same ground, but changing it would round the corners differently.
  visible_ground(eye.view, if eye.mount is :mirror { sides + walls } else { walls + sides })
}

fn tall_edges(scene: Scene) -> List<Segment> {
  scene.walls.filter(wall => not wall.is_low).map(wall => wall.edge)
}

// An edge as the eye sees it. At each end, x is the bearing and y is the nearness, which is 1 over
// the depth. A straight edge is still straight in those terms.
data Image { start: Point, end: Point }

fn Image.of(local: Segment) -> Image {
  a = Point { x: bearing(local.from), y: 1.0 / depth(local.from) }
  b = Point { x: bearing(local.to), y: 1.0 / depth(local.to) }
  if a.x <= b.x { Image { start: a, end: b } } else { Image { start: b, end: a } }
}

fn Image.nearness_at(self, x: F64) -> F64 {
  @start.y + (@end.y - @start.y) * ((x - @start.x) / (@end.x - @start.x))
}

// It's infinitely far off. The yard's outline covers all of it, apart from cracks.
const horizon = Image { start: Point { x: 0.0, y: 0.0 }, end: Point { x: 1.0, y: 0.0 } }

// A range of bearings in which one edge is the nearest.
data Slat { from: F64, to: F64, image: Image }

fn visible_ground(cone: Cone, edges: [Segment]) -> List<Point> {
  var slats: List<Slat> = [Slat { from: 0.0, to: 1.0, image: horizon }]
  for edge in edges {
    if cone.clip(edge) is some(local) { slats = overlay(slats, Image.of(local)) }
  }

  var corners: List<Point> = [cone.apex]
  for slat in slats {
    if slat.to - slat.from <= narrowest_gap or slat.image == horizon { continue }
    for x in [slat.from, slat.to] {
      corners.push(cone.point_at(x, 1.0 / slat.image.nearness_at(x)))
    }
  }

  corners
}

// Returns the slats with `image` drawn over them wherever it's nearer.
fn overlay(slats: [Slat], image: Image) -> List<Slat> {
  var merged = List<Slat>()
  for slat in slats {
    nearer = nearer_part(image, slat) else {
      merged.push(slat)
      continue
    }

    if slat.from < nearer.from { merged.push(Slat { ..slat, to: nearer.from }) }
    if merged.last() is some(last) and last.image == image {
      merged[merged.size - 1].to = nearer.to
    } else {
      merged.push(nearer)
    }

    if nearer.to < slat.to { merged.push(Slat { ..slat, from: nearer.to }) }
  }

  merged
}

// Returns the part of a slat's range in which `image` is in front of it.
fn nearer_part(image: Image, slat: Slat) -> Slat? {
  (from, to) = (max(slat.from, image.start.x), min(slat.to, image.end.x))
  if from >= to { return none }

  // In this segment, y is how far in front the image is.
  lead = Segment {
    from: Point { x: from, y: image.nearness_at(from) - slat.image.nearness_at(from) },
    to: Point { x: to, y: image.nearness_at(to) - slat.image.nearness_at(to) },
  }

  front = try keep_positive(lead, p => p.y)
  if front.from.x < front.to.x { Slat { from: front.from.x, to: front.to.x, image } } else { none }
}
