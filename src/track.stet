// The path that a point of a rig took, and where another point is along it. Progress is the number
// of its stations that have been passed, in order, so a path may cross itself or go around twice.

import math { pi }
import ./geometry { Placement, Point, Segment, point }

// Each station faces the way that the rig was driven. The path goes on straight past both ends.
pub data Track { stations: List<Placement> } where stations.size > 0

pub fn Track.end(self) -> Placement { @stations[@stations.size - 1] }

// Returns how many stations a point has passed, given those that it had passed a moment ago.
pub fn Track.advance(self, passed: Size, target: Point) -> Size {
  claim passed <= result <= max(passed, @stations.size)

  var count = passed
  while count < @stations.size and @stations[count].to_local(target).x >= 0.0 { count += 1 }
  count
}

// Returns the place on the path that's beside a point which has passed this many stations.
pub fn Track.beside(self, passed: Size, target: Point) -> Placement {
  if passed == 0 { return slide(@stations[0], target) }
  if passed >= @stations.size { return slide(@end(), target) }

  (behind, next) = (@stations[passed - 1], @stations[passed])
  (gone, left) = (behind.to_local(target).x, -next.to_local(target).x)
  if gone <= 0.0 { return behind }
  if left <= 0.0 { return next }

  fraction = gone / (gone + left)
  heading = behind.heading + (next.heading - behind.heading) * fraction
  Placement(behind.origin.mix(next.origin, fraction), heading)
}

// Moves a station straight ahead or back, until it's level with the target.
fn slide(station: Placement, target: Point) -> Placement {
  Placement { ..station, origin: station.to_world(point(station.to_local(target).x, 0.0)) }
}

// Returns the first piece of the path, from this one on, that an axle is within this far of. Piece
// i leads up to station i. Unlike `advance`, this follows a path that doubles back.
pub fn Track.piece_near(self, from: Size, axle: Placement, within: F64) -> Size? {
  var first: Size? = none
  for piece in from..=@stations.size {
    // Headings aren't wrapped, so whatever is half a turn further on is another lap.
    turned = (axle.heading - @stations[min(piece, @stations.size - 1)].heading).abs()
    if turned > pi { break }
    if not @distance_to(piece, axle.origin) <= within { continue }

    // A trailer can pivot on its axle, and then only its heading shows how far it has got.
    if turned < pi / 4.0 { return piece }
    if first is none { first = piece }
  }

  first
}

fn Track.distance_to(self, piece: Size, target: Point) -> F64 {
  if 0 < piece < @stations.size {
    line = Segment { from: @stations[piece - 1].origin, to: @stations[piece].origin }
    return (line.nearest_to(target) - target).length()
  }

  offset = if piece == 0 { @stations[0].to_local(target) } else { -@end().to_local(target) }
  point(max(offset.x, 0.0), offset.y).length()
}

// Returns how many stations there are before all the rest face within a right angle of `way`.
pub fn Track.stations_before_facing(self, way: Point) -> Size {
  last = @stations.find_last_where(station => station.forward.dot(way) <= 0.0) else return 0
  last + 1
}
