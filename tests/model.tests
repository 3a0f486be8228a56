// Checks random runs in cluttered yards against a slow model. The model uses the library's types
// but none of its geometry or motion, and looks between the frames as well as at them.

import math { pi, tau }
import random { Rng }
import /dock { Frame, Move, Run }
import /src/geometry { Point, Segment }
import /src/motion { Pose }
import /src/rig { Body, Camera, Mirror, Rig, Tractor, Trailer }
import /src/samples { at, between }
import /src/scene { Direction }
import /src/yard { Barrier, Clearance, Obstacle, Yard }

// ---- Plain geometry ----

type Edge = (Point, Point)

fn polar(length: F64, angle: F64) -> Point {
  Point { x: length * angle.cos(), y: length * angle.sin() }
}

fn edges(corners: [Point]) -> List<Edge> {
  List.filled_by(corners.size, i => (corners[i], corners[(i + 1) % corners.size]))
}

fn crosses(one: Edge, other: Edge) -> Bool {
  (a, b, c, d) = (one.0, one.1, other.0, other.1)
  (b - a).cross(c - a) * (b - a).cross(d - a) < 0.0
    and (d - c).cross(a - c) * (d - c).cross(b - c) < 0.0
}

fn distance_to(p: Point, edge: Edge) -> F64 {
  (a, b) = edge
  t = if a == b { 0.0 } else { ((p - a).dot(b - a) / (b - a).dot(b - a)).clamp(0.0, 1.0) }
  (a + (b - a) * t - p).length()
}

fn is_inside(p: Point, boundary: [Edge]) -> Bool {
  boundary.count(edge => crosses((p, p + Point { x: 1000.0, y: 317.3 }), edge)) % 2 == 1
}

fn gap(polygon: [Point], wall: Edge) -> F64 {
  sides = edges(polygon)
  if is_inside(wall.0, sides) or sides.any(side => crosses(side, wall)) { return 0.0 }

  var least = F64.infinity()
  for side in sides {
    least = min(least, min(distance_to(side.0, wall), distance_to(wall.0, side)))
    least = min(least, distance_to(wall.1, side))
  }

  least
}

// ---- A plain rig ----

data Axle { at: Point, heading: F64 }

fn Axle.point(self, ahead: F64, left: F64) -> Point {
  @at + polar(ahead, @heading) + polar(left, @heading + pi / 2.0)
}

fn axles_in(frame: Frame) -> List<Axle> {
  frame.stance.bodies.map(body => Axle { at: body.place.origin, heading: body.place.heading })
}

fn bodies_of(rig: Rig) -> List<Body> {
  [rig.tractor.body] + rig.trailers.map(trailer => trailer.body)
}

// Rolls the tractor a little, and drags each trailer's axle straight toward its hitch.
fn nudge(rig: Rig, edit axles: List<Axle>, distance: F64, steering: F64) {
  bodies = bodies_of(rig)
  axles[0].at += polar(distance, axles[0].heading)
  axles[0].heading += distance * steering.tan() / bodies[0].wheelbase
  for i in 1..axles.size {
    hitch = axles[i - 1].point(-bodies[i - 1].hitch_offset, 0.0)
    (old_way, new_way) = (polar(1.0, axles[i].heading), hitch - axles[i].at)
    axles[i].heading += old_way.cross(new_way).atan2(old_way.dot(new_way))
    axles[i].at = hitch - polar(bodies[i].wheelbase, axles[i].heading)
  }
}

fn outlines(rig: Rig, axles: [Axle]) -> List<List<Point>> {
  bodies = bodies_of(rig)
  List.filled_by(axles.size, i => {
    (front, rear) = (bodies[i].wheelbase + bodies[i].front_overhang, -bodies[i].rear_overhang)
    side = bodies[i].width / 2.0
    [(rear, -side), (front, -side), (front, side), (rear, side)].map(
      ((x, y)) => axles[i].point(x, y)
    )
  })
}

// The outlines, and lines from each axle to its hitches. Higher up, there's also a line across to
// each mirror.
fn solids(rig: Rig, axles: [Axle], is_low: Bool) -> List<List<Point>> {
  var all = outlines(rig, axles)
  for i in 1..axles.size {
    hitch = axles[i].point(rig.trailers[i - 1].body.wheelbase, 0.0)
    all.extend([[axles[i - 1].at, hitch], [axles[i].at, hitch]])
  }

  if is_low { return all }
  for Mirror { position, .. } in rig.tractor.mirrors {
    all.push([axles[0].point(position.x, 0.0), axles[0].point(position.x, position.y)])
  }

  all
}

// ---- Random runs ----

data World { yard: Yard, rig: Rig, run: Run }

fn random_body(edit rng: Rng, least_front_overhang: F64) -> Body {
  Body {
    wheelbase: between(edit rng, 3.0, 7.0),
    front_overhang: between(edit rng, least_front_overhang, 1.5),
    rear_overhang: between(edit rng, 0.2, 3.0),
    width: between(edit rng, 1.8, 2.6),
    hitch_offset: between(edit rng, -0.8, 2.5),
  }
}

fn random_rig(edit rng: Rng) -> Rig {
  mirrors = [1.0, -1.0].map(side => Mirror {
    position: Point { x: 2.8, y: side * 1.6 },
    aim: pi - side * 0.2,
    field_of_view: between(edit rng, 0.3, 2.0),
  })

  tractor = Tractor { body: random_body(edit rng, 0.0), max_steering: 0.7, mirrors }
  trailers = List.filled_by(rng.below(4), _ => {
    camera = Camera {
      aim: between(edit rng, -tau, tau),
      field_of_view: between(edit rng, 0.01, 3.0),
    }

    Trailer {
      body: random_body(edit rng, -2.0),
      max_hitch_angle: between(edit rng, 0.2, 1.4),
      camera: if rng.chance(0.8) { camera } else { none },
    }
  })

  Rig { tractor, trailers }
}

fn random_yard(edit rng: Rng, center: Point) -> Yard {
  outline =
    List.filled_by(6, i => center + polar(between(edit rng, 22.0, 36.0), F64(i) * tau / 6.0))
  obstacles = List.filled_by(14, _ => {
    middle = center + polar(between(edit rng, 3.0, 22.0), between(edit rng, 0.0, tau))
    corners =
      List.filled_by(rng.between(1, 4), _ => middle + polar(1.5, between(edit rng, 0.0, tau)))
    Obstacle { corners, is_low: rng.chance(0.3) }
  })

  // The dock is on the side that's behind the rig.
  dock = Segment { from: outline[2].mix(outline[3], 0.3), to: outline[2].mix(outline[3], 0.9) }
  Yard { outline, obstacles, dock }
}

fn random_world(seed: u32) -> World {
  var rng = random.new(seed)
  center = if rng.chance(0.3) { Point { x: 500_000.0, y: 5_400_000.0 } } else { Point.zero() }
  loop {
    (yard, rig) = (random_yard(edit rng, center), random_rig(edit rng))
    start = Pose { position: center, heading: between(edit rng, -0.8, 0.0), hitch_angles: [] }
    var run = Run(yard, rig, start) catch :starts_blocked(_) { continue }
    for _ in 0..3 {
      direction: Direction = if rng.chance(0.5) { :forward } else { :backward }
      _ = run.drive(Move {
        direction,
        distance: between(edit rng, 0.0, 7.0),
        steering: between(edit rng, -0.7, 0.7),
      })
    }

    return World { yard, rig, run }
  }
}

// Returns either the low walls or all the others.
fn World.walls(self, is_low: Bool) -> List<Edge> {
  inner = @yard.obstacles.filter(o => o.is_low == is_low).flat_map(o => edges(o.corners))
  if is_low { inner } else { edges(@yard.outline) + inner }
}

fn World.least_gap(self, axles: [Axle]) -> F64 {
  gaps = [false, true].flat_map(is_low => {
    walls = @walls(is_low)
    solids(@rig, axles, is_low).flat_map(solid => walls.map(wall => gap(solid, wall)))
  })

  gaps.min() else panic("there are walls")
}

// Returns where the model's rig is midway through each step, and expects it to reach the next
// frame.
fn World.midpoints(self) -> List<List<Axle>> {
  var found = List<List<Axle>>(), leg = 0, leg_end = @run.legs()[0].driven
  frames = @run.frames()
  for i in 1..frames.size {
    while frames[i].distance > leg_end + 1e-9 {
      leg += 1
      leg_end += @run.legs()[leg].driven
    }

    move = @run.legs()[leg].move
    distance = (frames[i].distance - frames[i - 1].distance)
      * if move.direction == :forward { 1.0 } else { -1.0 }
    var axles = axles_in(frames[i - 1])
    for part in 0..16 {
      if part == 8 { found.push(axles) }
      nudge(@rig, edit axles, distance / 16.0, move.steering)
    }

    for body, axle in axles_in(frames[i]) {
      expect (axle.at - axles[body].at).length() < 5e-5
        and axle.heading.is_near(axles[body].heading, 5e-5)
    }
  }

  found
}

// ---- The rules ----

test "nothing is touched and no hitch passes its limit, at the frames or between them" (seed: u32) {
  set_time_limit(120s)
  world = random_world(seed)
  var least = F64.infinity()
  for axles in world.midpoints() + world.run.frames().map(frame => axles_in(frame)) {
    least = min(least, world.least_gap(axles))
    for i, trailer in world.rig.trailers {
      expect (axles[i].heading - axles[i + 1].heading).abs() <= trailer.max_hitch_angle + 1e-5
    }
  }

  expect least > 0.005
  for calls in [world.run.closest_by_body(), world.run.closest_by_barrier()] {
    expect calls.map(call => call.clearance.gap).min() is some(reported)
      and reported.is_near(least, 0.003)
  }
}

fn World.edges_of(self, barrier: Barrier) -> List<Edge> {
  match barrier {
    :outline_side(side) => [edges(@yard.outline)[side]]
    :obstacle(index) => edges(@yard.obstacles[index].corners)
  }
}

fn World.solids_against(self, barrier: Barrier, frame: Frame) -> List<List<Point>> {
  solids(@rig, axles_in(frame), barrier is :obstacle(index) and @yard.obstacles[index].is_low)
}

fn World.gap_to(self, barrier: Barrier, frame: Frame) -> F64 {
  walls = @edges_of(barrier)
  @solids_against(barrier, frame).flat_map(solid => walls.map(wall => gap(solid, wall))).min()
    else panic("a barrier has an edge")
}

test "each barrier has one closest call, with a line from the rig to it" (seed: u32) {
  set_time_limit(120s)
  world = random_world(seed)
  (calls, frames) = (world.run.closest_by_barrier(), world.run.frames())
  expect calls.size == world.yard.outline.size + world.yard.obstacles.size
  expect calls.map(call => call.clearance.gap).is_sorted()

  for call in calls {
    Clearance { gap: least, barrier, link } = call.clearance
    expect calls.count(other => other.clearance.barrier == barrier) == 1
    expect world.gap_to(barrier, frames[call.frame]).is_near(least, 1e-6)
    for at in 0..frames.size by 25 { expect world.gap_to(barrier, frames[at]) > least - 1e-6 }

    expect (link.to - link.from).length().is_near(least, 1e-6)
    expect world.edges_of(barrier).any(edge => distance_to(link.to, edge) < 1e-6)
    expect world.solids_against(barrier, frames[call.frame])
      .any(solid => gap(solid, (link.from, link.from)) < 1e-6)
  }
}

// Rolls on for a millimeter, or until the rig is too near to something or swung too far.
fn World.creep_to_limit(self, take axles: List<Axle>, move: Move) -> List<Axle> {
  for _ in 0..1000 {
    nudge(@rig, edit axles, if move.direction == :forward { 1e-6 } else { -1e-6 }, move.steering)
    if @least_gap(axles) < 0.01 { return axles }
    for i, trailer in @rig.trailers {
      if (axles[i].heading - axles[i + 1].heading).abs() > trailer.max_hitch_angle { return axles }
    }
  }

  axles
}

test "a move is driven in full unless the rig is really at a limit" (seed: u32) {
  world = random_world(seed)
  var driven = 0.0
  for leg in world.run.legs() {
    driven += leg.driven
    frame = world.run.frames()[world.run.frame_at(driven + 1e-9)]
    var axles = axles_in(frame)

    // A change of direction that went nowhere may have been up to a millimeter from its limit.
    if leg.stop is not none and frame.direction is some(way) and way != leg.move.direction {
      axles = world.creep_to_limit(axles, leg.move)
    }

    match leg.stop {
      none => expect leg.driven.is_near(leg.move.distance, 1e-6)
      some(:too_near(_)) => expect world.least_gap(axles).is_near(0.01, 1e-5)
      some(:too_sudden) => panic("only a very odd rig is too sudden")
      some(:hitch_limit(body)) => {
        angle = (axles[body - 1].heading - axles[body].heading).abs()
        expect angle.is_near(world.rig.trailers[body - 1].max_hitch_angle, 1e-5)
      }
    }
  }
}

fn band_of(y: F64) -> Int { (y * 20.0).floor().to_int() else panic("it's in the yard") }

// Files a boundary's edges under each band of 5 cm that they reach, so that many points can be
// tried.
fn into_bands(boundary: [Edge]) -> Map<Int, List<Edge>> {
  var bands = Map<Int, List<Edge>>()
  for (a, b) in boundary {
    for band in band_of(min(a.y, b.y))..=band_of(max(a.y, b.y)) {
      bands.get_or_insert(band, []).push((a, b))
    }
  }

  bands
}

fn is_inside_bands(p: Point, bands: Map<Int, List<Edge>>) -> Bool {
  nearby = bands.get(band_of(p.y)) else return false
  nearby.count(
    ((a, b)) => (a.y > p.y) != (b.y > p.y) and a.mix(b, (p.y - a.y) / (b.y - a.y)).x > p.x
  ) % 2 == 1
}

test "the swept ground has all that was passed over, and little else" (seed: u32) {
  set_time_limit(120s)
  world = random_world(seed)
  boundary = world.run.swept_ground().rings.flat_map(ring => edges(ring.corners))
  moments = world.midpoints() + world.run.frames().map(frame => axles_in(frame))

  var rng = random.new(seed)
  for _ in 0..60 {
    axles = moments[rng.below(moments.size)]
    (a, b) = edges(outlines(world.rig, axles)[rng.below(axles.size)])[rng.below(4)]
    expect is_inside(a, boundary) and is_inside(a.mix(b, rng.float()), boundary)
  }

  covered = moments.flat_map(axles => solids(world.rig, axles, is_low: true))
  bands = into_bands(boundary)
  for solid in covered {
    for (a, b) in edges(solid) {
      expect is_inside_bands(a, bands) and is_inside_bands(a.mix(b, rng.float()), bands)
    }

    expect is_inside_bands(solid[0].mix(solid[solid.size / 2], rng.float()), bands)
  }

  for _ in 0..10 {
    (corner, _) = boundary[rng.below(boundary.size)]
    expect covered.any(solid => gap(solid, (corner, corner)) < 0.05)
  }
}

// A mirror or a camera in one frame, and the sight line that the library gives it.
data Eye { at: Point, facing: F64, field_of_view: F64, line: Segment? }

// The mirrors are first. A camera is put a hair behind its trailer, which then hides things from it
// just as any other body does.
fn World.eyes(self, frame: Frame) -> List<Eye> {
  axles = axles_in(frame)
  var eyes = List<Eye>()
  for index, mirror in @rig.tractor.mirrors {
    eyes.push(Eye {
      at: axles[0].point(mirror.position.x, mirror.position.y),
      facing: axles[0].heading + mirror.aim,
      field_of_view: mirror.field_of_view,
      line: frame.sight_lines.first_where(sight => sight.mirror == index)?.line,
    })
  }

  for index, trailer in @rig.trailers {
    camera = trailer.camera else continue
    eyes.push(Eye {
      at: axles[index + 1].point(-trailer.body.rear_overhang - 1e-7, 0.0),
      facing: axles[index + 1].heading + camera.aim,
      field_of_view: camera.field_of_view,
      line: frame.camera_sight_lines.first_where(sight => sight.trailer == index + 1)?.line,
    })
  }

  expect eyes.count(eye => eye.line is not none)
    == frame.sight_lines.size + frame.camera_sight_lines.size
  eyes
}

// Walls within `slack` of the target don't count.
fn World.sees(self, axles: [Axle], eye: Eye, target: Point, slack: F64) -> Bool {
  way = (target - eye.at) / (target - eye.at).length()
  way.dot(polar(1.0, eye.facing)) >= (eye.field_of_view / 2.0).cos()
    and outlines(@rig, axles).all(outline => gap(outline, (eye.at, target)) > 0.0)
    and not @walls(is_low: false).any(wall => crosses(wall, (eye.at, target - way * slack)))
}

test "a mirror or a camera is said to show the dock just when a clear line reaches it" (seed: u32) {
  world = random_world(seed)
  dock = world.yard.dock
  along = (dock.to - dock.from) / (dock.to - dock.from).length()
  frames = world.run.frames()
  for at in 0..frames.size by 60 {
    axles = axles_in(frames[at])
    for eye in world.eyes(frames[at]) {
      is_edge_on = along.cross(eye.at - dock.from).abs() <= 0.02
      if eye.line is some(line) {
        expect not is_edge_on
        expect (line.from - eye.at).length() < 1e-6
        expect distance_to(line.to, (dock.from, dock.to)) < 1e-6
        expect world.sees(axles, eye, line.to, 0.1)
      } else if not is_edge_on {
        for i in 0..50 {
          expect not world.sees(axles, eye, dock.from.mix(dock.to, (F64(i) + 0.5) / 50.0), 1e-6)
        }
      }
    }
  }
}

test "a mirror's or a camera's view has just the points that a clear line reaches" (seed: u32) {
  world = random_world(seed)
  last = world.run.frames().size - 1
  axles = axles_in(world.run.frames()[last])

  var rng = random.new(seed)
  eyes = world.eyes(world.run.frames()[last])
  views = world.run.mirror_views(last).map(view => view.corners)
    + world.run.camera_views(last).map(view => view.corners)
  expect views.size == eyes.size

  for index, corners in views {
    for _ in 0..100 {
      target = axles[0].point(between(edit rng, -35.0, 3.0), between(edit rng, -15.0, 15.0))
      expect is_inside(target, edges(corners)) == world.sees(axles, eyes[index], target, 0.0)
    }
  }
}

// A platform has a dock on its front, and a fence leaves each end of the dock at any angle. From
// the dock's first end, x is along the platform's front and y is out from it.
data Bay { origin: Axle, width: F64, world: World }

// The rig is parked anywhere around the platform, and the dock may be drawn a little inside it.
fn random_bay(edit rng: Rng) -> Bay {
  at = if rng.chance(0.3) { Point { x: 500_000.0, y: 5_400_000.0 } } else { Point.zero() }
  origin = Axle { at, heading: between(edit rng, 0.0, tau) }
  width = between(edit rng, 2.0, 5.0)
  spare = if rng.chance(0.5) { 0.0 } else { between(edit rng, 0.0, 3.0) }
  inset = if rng.chance(0.5) { 0.0 } else { between(edit rng, 0.0, 0.019) }
  platform = [(-spare, 0.0), (width + spare, 0.0), (width + spare, -4.0), (-spare, -4.0)].map(
    ((x, y)) => origin.point(x, y)
  )

  fences = [0.0, width].map(x => {
    tip = polar(between(edit rng, 0.5, 9.0), between(edit rng, 0.11, pi - 0.11))
    ends: List<Point> = [origin.point(x, 0.0), origin.point(x + tip.x, tip.y)]
    Obstacle { corners: ends, is_low: false }
  })

  yard = Yard {
    outline: List.filled_by(4, i => at + polar(99.0, F64(i) * tau / 4.0)),
    obstacles: fences + [Obstacle { corners: platform, is_low: false }],
    dock: Segment { from: origin.point(0.0, -inset), to: origin.point(width, -inset) },
  }

  loop {
    (rig, way) = (random_rig(edit rng), between(edit rng, 0.0, tau))
    position = at + polar(between(edit rng, 5.0, 30.0), way)
    start = Pose { position, heading: way + between(edit rng, -0.8, 0.8), hitch_angles: [] }
    run = Run(yard, rig, start) catch :starts_blocked(_) { continue }
    return Bay { origin, width, world: World { yard, rig, run } }
  }
}

// How far a point is in front of the platform.
fn Bay.height_of(self, p: Point) -> F64 { polar(1.0, @origin.heading).cross(p - @origin.at) }

// The line to a point of the dock is clear all the way to the platform's front, and meets it
// between the fences.
fn Bay.sees(self, axles: [Axle], eye: Eye, target: Point) -> Bool {
  entry = eye.at.mix(target, @height_of(eye.at) / (@height_of(eye.at) - @height_of(target)))
  @height_of(eye.at) > 0.0
    and 0.0 <= polar(1.0, @origin.heading).dot(entry - @origin.at) <= @width
    and @world.sees(axles, eye, entry, 1e-6)
}

test "a dock in a bay shows just when a clear line reaches its front" (seed: u32) {
  var rng = random.new(seed)
  for _ in 0..40 {
    bay = random_bay(edit rng)
    (frame, dock) = (bay.world.run.frames()[0], bay.world.yard.dock)
    axles = axles_in(frame)
    for eye in bay.world.eyes(frame) {
      if eye.line is some(line) {
        expect bay.sees(axles, eye, line.to)
      } else if bay.height_of(eye.at) > 0.02 {
        for i in 0..20 {
          expect not bay.sees(axles, eye, dock.from.mix(dock.to, (F64(i) + 0.5) / 20.0))
        }
      }
    }
  }
}

test "however little of the dock is in view, a wall in front hides it" (seed: u32) {
  var rng = random.new(seed)
  for _ in 0..200 {
    rig = Rig { ..random_rig(edit rng), trailers: [] }
    mirror = rig.tractor.mirrors[0]

    // This much of the dock is within the outer edge of the left mirror's view.
    sliver = 10.0.pow(between(edit rng, -16.0, 0.0))
    edge = mirror.aim - mirror.field_of_view / 2.0
    way = polar(1.0, edge + between(edit rng, 0.5, 2.5))
    middle = mirror.position + polar(between(edit rng, 10.0, 40.0), edge)
    rest = if rng.chance(0.5) { 3.0 } else { 0.0 }
    dock = Segment { from: middle - way * rest, to: middle + way * sliver }
    if dock.from == dock.to { continue }

    screen = mirror.position.mix(middle, between(edit rng, 0.6, 0.9))
    wall = Obstacle { corners: [screen - way * 2.0, screen + way * 2.0], is_low: rng.chance(0.5) }
    outline = List.filled_by(4, i => polar(99.0, F64(i) * tau / 4.0))
    start = at(0.0, 0.0)
    run = Run(Yard { outline, obstacles: [wall], dock }, rig, start)
    is_seen = run.frames()[0].sight_lines.any(sight => sight.mirror == 0)
    if not wall.is_low { expect not is_seen }
    if wall.is_low and sliver > 1e-5 { expect is_seen }
  }
}
