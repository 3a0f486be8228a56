// Describes a tractor and its trailers. Each body is measured from the middle of its rear axle,
// with x ahead and y to the left.

import ./geometry { Placement, Point, Rectangle, point }
import ./problem { Problem, check_point, check_range, is_in_range, is_point_in_range }

// The dimensions of a tractor or a trailer, in meters. A group of axles counts as one, at its
// middle.
pub data Body {
  // From the rear axle to a tractor's front axle, or to the hitch that pulls a trailer.
  wheelbase: F64,
  // How far the body reaches ahead of that axle or hitch. It's negative for a trailer on a drawbar.
  front_overhang: F64,
  // How far the body reaches behind the rear axle.
  rear_overhang: F64,
  width: F64,
  // How far the next trailer's hitch is behind the rear axle. It's negative for a fifth wheel
  // that's ahead of the axle. The last body's isn't used, but still has to be in range.
  hitch_offset: F64,
}

pub data Mirror {
  // Measured from the middle of the tractor's rear axle, with x ahead and y to the left.
  position: Point,
  // The direction of the middle of the view, counterclockwise from straight ahead. Pi is straight
  // back.
  aim: F64,
  // The whole angle that the driver sees in it.
  field_of_view: F64,
}

pub data Tractor {
  body: Body,
  // The furthest that the front wheels turn to either side.
  max_steering: F64,
  mirrors: List<Mirror>,
}

// It's at the middle of its trailer's rear edge, and takes up no room.
pub data Camera {
  // The direction of the middle of the view, counterclockwise from its trailer's heading. Pi is
  // straight back.
  aim: F64,
  // The whole angle that the driver sees in it.
  field_of_view: F64,
}

pub data Trailer {
  body: Body,
  // The furthest that it may swing to either side of the body that pulls it.
  max_hitch_angle: F64,
  camera: Camera? = none,
}

// The first trailer is hitched to the tractor, and each of the others to the one before it.
pub data Rig { tractor: Tractor, trailers: List<Trailer> }

pub fn Body.outline(self) -> Rectangle {
  Rectangle {
    low: point(-@rear_overhang, -@width / 2.0),
    high: point(@wheelbase + @front_overhang, @width / 2.0),
  }
}

// Returns the middle of its rear edge.
pub fn Body.tail_at(self, place: Placement) -> Point { place.to_world(point(-@rear_overhang, 0.0)) }

// What one body takes up, in its own coordinates.
pub type Shape {
  pub readonly outline: Rectangle,
  // The outline, and the bars that reach out to its hitches. Only these can hit a low obstacle.
  pub readonly footprint: List<Rectangle>,
  // Everything that can hit something: the footprint, and the arms that reach out to its mirrors.
  pub readonly parts: List<Rectangle>,
  // No part is further than this from the middle of the axle.
  pub readonly reach: F64,
} where parts.size > 0
  // **No contact** between frames rests on this, since it limits how far a turn carries any point.
  claim every part in @parts { is_within_reach(part, @reach) }
  // The outline is swept, and all that's swept can hit something.
  claim @footprint.size > 0 and identical(@footprint[0], @outline)
  claim @footprint.size <= @parts.size and identical(@parts[..@footprint.size], @footprint[..])

// No corner is further than this from the middle of the axle, apart from rounding.
spec fn is_within_reach(part: Rectangle, reach: F64) -> Bool {
  is_within(part.low.x, part.low.y, reach)
    and is_within(part.low.x, part.high.y, reach)
    and is_within(part.high.x, part.low.y, reach)
    and is_within(part.high.x, part.high.y, reach)
}

spec fn is_within(x: F64, y: F64, reach: F64) -> Bool {
  reach >= 0.0 and x * x + y * y <= reach * reach + 1e-9
}

// No coordinate is further from zero than the limit's.
spec fn is_bounded(corner: Point, limit: Point) -> Bool {
  corner.x.abs() <= limit.x and corner.y.abs() <= limit.y
}

// The ranges of a body's dimensions keep all of it within this.
const largest = Point { x: 200.0, y: 200.0 }

proof fn nearer_is_within(x: F64, y: F64, furthest: Point) {
  require x.abs() <= furthest.x <= 200.0, y.abs() <= furthest.y <= 200.0

  claim is_within(x, y, furthest.length())
}

// The body is there at its full size, with its overhangs.
pub spec fn Shape.covers(self, body: Body) -> Bool {
  identical(@outline.low, point(-body.rear_overhang, -body.width / 2.0))
    and identical(@outline.high, point(body.wheelbase + body.front_overhang, body.width / 2.0))
    and any part in @parts { identical(part, @outline) }
}

// It's this body of the rig, with a bar out to each of its hitches and an arm to each mirror.
pub spec fn Shape.is_whole(self, rig: Rig, index: Int) -> Bool {
  0 <= index <= rig.trailers.size
    and @covers(rig.body(index))
    and if index > 0 { has_point(@footprint, point(rig.body(index).wheelbase, 0.0)) }
    and if index < rig.trailers.size {
      has_point(@footprint, point(-rig.body(index).hitch_offset, 0.0))
    }
    and if index == 0 {
      every mirror in rig.tractor.mirrors { has_point(@parts, mirror.position) }
    }
}

spec fn has_point(parts: [Rectangle], tip: Point) -> Bool {
  any part in parts {
    part.low.x <= tip.x <= part.high.x and part.low.y <= tip.y <= part.high.y
  }
}

fn Shape.new(outline: Rectangle, hitches: [Point], mirrors: [Point]) -> Shape {
  proved require is_bounded(outline.low, largest) and is_bounded(outline.high, largest)
  proved require every tip in hitches { is_bounded(tip, largest) }
  proved require every tip in mirrors { is_bounded(tip, largest) }

  claim identical(result.outline, outline)
  claim every tip in hitches { has_point(result.footprint, tip) }
  claim every tip in mirrors { has_point(result.parts, tip) }

  footprint = [outline] + reaching_to(hitches, outline)
  parts = footprint + reaching_to(mirrors, outline)

  var furthest = point(0.0, 0.0)
  prove every part in parts {
    is_bounded(part.low, largest) and is_bounded(part.high, largest)
  }

  for done, part in parts {
    invariant 0.0 <= furthest.x <= 200.0 and 0.0 <= furthest.y <= 200.0
    invariant every seen in parts[..done] {
      is_bounded(seen.low, furthest) and is_bounded(seen.high, furthest)
    }

    furthest = furthest.max(part.low.abs()).max(part.high.abs())
  }

  prove every part in parts { is_within_reach(part, furthest.length()) } by {
    nearer_is_within(part.low.x, part.low.y, furthest)
    nearer_is_within(part.low.x, part.high.y, furthest)
    nearer_is_within(part.high.x, part.low.y, furthest)
    nearer_is_within(part.high.x, part.high.y, furthest)
  }

  Shape { outline, footprint, parts, reach: furthest.length() }
}

// Returns each body's shape, with the tractor's first.
pub fn Rig.shapes(self) -> List<Shape> {
  proved require @makes_sense()

  claim result.size == @trailers.size + 1
  claim every index, shape in result { shape.is_whole(self, index) }

  List.filled_by(@trailers.size + 1, index => {
    body = @body(index)
    var hitches = List<Point>()
    if index > 0 { hitches.push(point(body.wheelbase, 0.0)) }
    if index < @trailers.size { hitches.push(point(-body.hitch_offset, 0.0)) }

    mirrors = if index == 0 { @tractor.mirrors.map(mirror => mirror.position) } else { [] }
    Shape(body.outline(), hitches, mirrors)
  })
}

fn reaching_to(tips: [Point], outline: Rectangle) -> List<Rectangle> {
  proved require is_bounded(outline.low, largest) and is_bounded(outline.high, largest)
  proved require every tip in tips { is_bounded(tip, largest) }

  claim every tip in tips { outline.has(tip) or has_point(result, tip) }
  claim every part in result {
    is_bounded(part.low, largest) and is_bounded(part.high, largest)
  }

  tips
    .filter(tip => not outline.has(tip))
    .map(tip => Rectangle.spanning(outline.nearest_to(tip), tip))
}

// The tractor is body 0.
pub fn Rig.body(self, index: Int) -> Body {
  require 0 <= index <= @trailers.size

  if index == 0 { @tractor.body } else { @trailers[index - 1].body }
}

// Returns true if these are the rig's own trailers, whatever cameras either have.
pub fn Rig.has_trailers_like(self, others: [Trailer]) -> Bool {
  claim result
    == (others.size == @trailers.size and every index, trailer in @trailers {
      others[index].body == trailer.body
        and others[index].max_hitch_angle == trailer.max_hitch_angle
    })

  if others.size != @trailers.size { return false }
  for index, trailer in @trailers {
    if (Trailer { ..trailer, camera: none }) != (Trailer { ..others[index], camera: none }) {
      return false
    }
  }

  true
}

// Returns true if the same tractor and moves would give both rigs' axles and tails the same paths.
pub fn Rig.rolls_like(self, other: Rig) -> Bool {
  last = @trailers.size
  if other.trailers.size != last { return false }
  for index in 1..=last {
    (ours, theirs) = (@body(index), other.body(index))
    if ours.wheelbase != theirs.wheelbase { return false }
    if index < last and ours.hitch_offset != theirs.hitch_offset { return false }
  }

  @body(last).rear_overhang == other.body(last).rear_overhang
}

// The two rigs differ in nothing but their cameras.
pub spec fn Rig.is_refit_of(self, original: Rig) -> Bool {
  identical(@tractor, original.tractor)
    and @trailers.size == original.trailers.size
    and every index, trailer in @trailers {
      identical(trailer, Trailer { ..original.trailers[index], camera: trailer.camera })
    }
}

// Returns this rig with the cameras of these trailers in place of its own.
pub fn Rig.with_cameras_of(self, others: [Trailer]) -> Rig {
  require others.size == @trailers.size

  trailers = List.filled_by(others.size, index => Trailer {
    ..@trailers[index],
    camera: others[index].camera,
  })

  Rig { tractor: @tractor, trailers }
}

// Returns the length of the chain from the tractor's front axle, by each hitch, to the tail.
pub fn Rig.chain_length(self) -> F64 {
  var length = @tractor.body.wheelbase + @body(@trailers.size).rear_overhang
  for index, trailer in @trailers {
    length += @body(index).hitch_offset.abs() + trailer.body.wheelbase
  }

  length
}

// Every number is in its range, so none is NaN, and each mirror sticks out.
pub spec fn Rig.makes_sense(self) -> Bool {
  @tractor.body.makes_sense()
    and is_in_range(:max_steering, @tractor.max_steering)
    and every trailer in @trailers {
      trailer.body.makes_sense() and is_in_range(:max_hitch_angle, trailer.max_hitch_angle)
    }
    and every trailer in @trailers {
      if trailer.camera is some(camera) { camera.makes_sense() }
    }
    and every mirror in @tractor.mirrors {
      is_point_in_range(:mirror_position, mirror.position)
        and is_in_range(:mirror_aim, mirror.aim)
        and is_in_range(:field_of_view, mirror.field_of_view)
        and not @tractor.body.outline().has(mirror.position)
    }
}

// Its numbers have a mirror's ranges.
spec fn Camera.makes_sense(self) -> Bool {
  is_in_range(:mirror_aim, @aim) and is_in_range(:field_of_view, @field_of_view)
}

spec fn Body.makes_sense(self) -> Bool {
  is_in_range(:wheelbase, @wheelbase)
    and is_in_range(:front_overhang, @front_overhang)
    and is_in_range(:rear_overhang, @rear_overhang)
    and is_in_range(:width, @width)
    and is_in_range(:hitch_offset, @hitch_offset)
    and @wheelbase + @front_overhang >= 0.0
}

pub fn Rig.validate(self) fails Problem {
  claim succeeds == @makes_sense()

  @tractor.body.validate(0)
  for index, trailer in @trailers { trailer.body.validate(index + 1) }
  for index, trailer in @trailers {
    check_range(:max_hitch_angle, index + 1, trailer.max_hitch_angle)
  }

  check_range(:max_steering, 0, @tractor.max_steering)

  for index, mirror in @tractor.mirrors {
    check_point(:mirror_position, index, mirror.position)
    check_range(:mirror_aim, index, mirror.aim)
    check_range(:field_of_view, index, mirror.field_of_view)
    if @tractor.body.outline().has(mirror.position) { fail :mirror_inside_tractor(index) }
  }

  for index, trailer in @trailers {
    camera = trailer.camera else continue
    check_range(:camera_aim, index + 1, camera.aim)
    check_range(:camera_field_of_view, index + 1, camera.field_of_view)
  }
}

fn Body.validate(self, index: Int) fails Problem {
  claim succeeds == @makes_sense()

  check_range(:wheelbase, index, @wheelbase)
  check_range(:front_overhang, index, @front_overhang)
  check_range(:rear_overhang, index, @rear_overhang)
  check_range(:width, index, @width)
  check_range(:hitch_offset, index, @hitch_offset)
  if @wheelbase + @front_overhang < 0.0 { fail :front_behind_axle(index) }
}
