// Describes a yard, and measures how near a body is to what's in it.

import ./geometry { Placement, Point, Segment, encloses, sides_of }
import ./problem { Problem, check_point, is_point_in_range }
import ./rig { Shape }

pub data Obstacle {
  // One corner is a thin post, two are a fence, and more are a solid polygon.
  corners: List<Point>,
  // A low obstacle, such as a curb, stops the rig, but the mirrors pass over it, and the driver can
  // see over it.
  is_low: Bool,
}

pub data Yard {
  // The polygon that the rig has to stay in, in either order. Nothing beyond it can be seen.
  outline: List<Point>,
  obstacles: List<Obstacle>,
  // The dock's face, usually along a wall. It's only a thing to look for, and stops nothing itself.
  dock: Segment,
}

// Something that a rig can hit. Side i of the outline starts at its corner i.
pub type Barrier = outline_side(Int) | obstacle(Int)

pub Barrier is Shown {
  fn text(self) -> Text {
    match self {
      :outline_side(side) => "side {side} of the yard"
      :obstacle(index) => "obstacle {index}"
    }
  }
}

// Names the barrier in English.
export fn Barrier.name(self) -> Text { "{self}" }

// One straight edge of a barrier.
pub data Wall { edge: Segment, barrier: Barrier, is_low: Bool }

// No side of the yard or of an obstacle is left out.
pub spec fn Yard.is_covered_by(self, walls: [Wall]) -> Bool {
  has_sides(walls, @outline) and every obstacle in @obstacles { has_sides(walls, obstacle.corners) }
}

spec fn has_sides(walls: [Wall], corners: [Point]) -> Bool {
  every i, from in corners {
    any wall in walls {
      identical(wall.edge, Segment { from, to: corners[(i + 1) % corners.size] })
    }
  }
}

// The wall really is a side of the barrier that it names, and is as tall.
pub spec fn Yard.has_wall(self, wall: Wall) -> Bool {
  match wall.barrier {
    :outline_side(side) => is_side(wall.edge, @outline, side) and not wall.is_low
    :obstacle(index) => @obstacles.get(index) is some(obstacle)
      and wall.is_low == obstacle.is_low
      and any side in 0..obstacle.corners.size { is_side(wall.edge, obstacle.corners, side) }
  }
}

spec fn is_side(edge: Segment, corners: [Point], side: Int) -> Bool {
  0 <= side < corners.size
    and identical(edge, Segment { from: corners[side], to: corners[(side + 1) % corners.size] })
}

// Returns every edge in the yard, with those of each barrier together.
pub fn Yard.walls(self) -> List<Wall> {
  claim @is_covered_by(result)
  claim every wall in result { @has_wall(wall) }

  var walls = List<Wall>()
  for side, edge in sides_of(@outline) {
    walls.push(Wall { edge, barrier: :outline_side(side), is_low: false })
  }

  for index, obstacle in @obstacles {
    for edge in sides_of(obstacle.corners) {
      walls.push(Wall { edge, barrier: :obstacle(index), is_low: obstacle.is_low })
    }
  }

  walls
}

// The point is inside the yard, and outside every obstacle that has an inside, however low.
pub spec fn Yard.is_open_at(self, target: Point) -> Bool {
  encloses(@outline, target) and every obstacle in @obstacles { not obstacle.covers(target) }
}

spec fn Obstacle.covers(self, target: Point) -> Bool {
  @corners.size > 2 and encloses(@corners, target)
}

// Returns the first solid obstacle that covers the point.
pub fn Yard.obstacle_at(self, target: Point) -> Int? {
  claim match result {
    some(index) => 0 <= index < @obstacles.size and @obstacles[index].covers(target)
    none => every obstacle in @obstacles { not obstacle.covers(target) }
  }

  @obstacles.find_where(
    obstacle => obstacle.corners.size >= 3 and encloses(obstacle.corners, target)
  )
}

pub spec fn Yard.makes_sense(self) -> Bool {
  @outline.size >= 3
    and every corner in @outline { is_point_in_range(:outline_corner, corner) }
    and every obstacle in @obstacles {
      obstacle.corners.size >= 1
        and every corner in obstacle.corners { is_point_in_range(:obstacle_corner, corner) }
    }
    and is_point_in_range(:dock_end, @dock.from)
    and is_point_in_range(:dock_end, @dock.to)
    and @dock.length() != 0.0
}

pub fn Yard.validate(self) fails Problem {
  claim succeeds == @makes_sense()

  if @outline.size < 3 { fail :outline_too_short }
  for index, corner in @outline { check_point(:outline_corner, index, corner) }

  for index, obstacle in @obstacles {
    if obstacle.corners.is_empty() { fail :empty_obstacle(index) }
    for corner in obstacle.corners { check_point(:obstacle_corner, index, corner) }
  }

  check_point(:dock_end, 0, @dock.from)
  check_point(:dock_end, 1, @dock.to)
  if @dock.length() == 0.0 { fail :dock_has_no_width }
}

// How near a body is to a barrier.
pub data Clearance {
  gap: F64,
  barrier: Barrier,
  // The shortest line from the body to the barrier.
  link: Segment,
}

// A mirror and its arm pass over a low wall. Nothing else passes over anything.
spec fn Wall.is_in_way_of(self, shape: Shape, part: Int) -> Bool {
  not @is_low or part < shape.footprint.size
}

pub spec fn keeps_away(shape: Shape, place: Placement, walls: [Wall], distance: F64) -> Bool {
  every wall in walls {
    every index, part in shape.parts {
      if wall.is_in_way_of(shape, index) {
        part.gap_to(place.segment_to_local(wall.edge)) >= distance
      }
    }
  }
}

// Some part is just that far from a wall that's in its way, of the barrier that's named.
pub spec fn Clearance.is_real(self, shape: Shape, place: Placement, walls: [Wall]) -> Bool {
  opaque
  any wall in walls {
    wall.barrier == @barrier and any index, part in shape.parts {
      wall.is_in_way_of(shape, index)
        and identical(part.gap_to(place.segment_to_local(wall.edge)), @gap)
    }
  }
}

// Measures from a body's parts to the nearest wall that they could hit. If they touch, the link
// means nothing.
pub fn measure_clearance(shape: Shape, place: Placement, walls: [Wall]) -> Clearance {
  require walls.size > 0

  claim result.gap.is_nan() or keeps_away(shape, place, walls, result.gap)
  claim result.is_real(shape, place, walls)

  var nearest_wall = walls[0], nearest_part = shape.outline
  var least = nearest_part.gap_to(place.segment_to_local(nearest_wall.edge))
  for done, wall in walls {
    invariant least.is_nan() or keeps_away(shape, place, walls[..done], least)
    invariant any other in walls { identical(other, nearest_wall) }
    invariant any index, other in shape.parts {
      nearest_wall.is_in_way_of(shape, index) and identical(other, nearest_part)
    }

    invariant identical(least, nearest_part.gap_to(place.segment_to_local(nearest_wall.edge)))

    edge = place.segment_to_local(wall.edge)
    parts = if wall.is_low { shape.footprint[..] } else { shape.parts[..] }
    for part in parts {
      invariant least.is_nan() or keeps_away(shape, place, walls[..done], least)

      gap = part.gap_to(edge)
      if gap < least or gap.is_nan() { (least, nearest_wall, nearest_part) = (gap, wall, part) }
    }
  }

  link = nearest_part.link_to(place.segment_to_local(nearest_wall.edge))
  Clearance {
    gap: least,
    barrier: nearest_wall.barrier,
    link: Segment { from: place.to_world(link.from), to: place.to_world(link.to) },
  }
}
