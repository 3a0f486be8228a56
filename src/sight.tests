import math { pi }
import ./geometry { point }
import ./rig { Mirror, Rig }
import ./samples { at, block, fence, road_train, semi, yard_with }
import ./yard { Obstacle, Yard }

// The tractor is at the origin, with its back to the dock.
fn look(yard: Yard, rig: Rig, hitch_angles: [F64]) -> List<SightLine> {
  scene = Scene(yard, rig)
  stance = scene.start_at(at(0.0, 0.0, hitch_angles))
  sight_lines(scene, stance.bodies)
}

fn mirrors_showing(yard: Yard, rig: Rig, hitch_angles: [F64]) -> List<Int> {
  look(yard, rig, hitch_angles).map(sight => sight.mirror)
}

fn dock_from(low: F64, high: F64) -> Yard {
  Yard { ..yard_with([]), dock: Segment { from: point(-30.0, low), to: point(-30.0, high) } }
}

test "on a straight approach each mirror shows its own edge of the dock" {
  // The line past the trailer's tail comes in by 0.25 m in 17, so it meets the wall at y = 1.
  [left, right] = look(yard_with([]), semi(), []) else panic("both mirrors should show it")
  expect left.mirror == 0 and left.line.from == point(4.0, 1.5)
  expect (left.line.to - point(-30.0, 1.5)).length() < 1e-9
  expect right.mirror == 1 and (right.line.to - point(-30.0, -1.5)).length() < 1e-9
}

test "a narrow dock is hidden behind the trailer, until an edge shows" {
  expect mirrors_showing(dock_from(-0.99, 0.99), semi(), []) == []
  expect mirrors_showing(dock_from(-0.99, 1.01), semi(), []) == [0]
  expect mirrors_showing(dock_from(0.99, -1.01), semi(), []) == [1]
}

test "a trailer that swings to one side blinds that mirror" {
  expect mirrors_showing(yard_with([]), semi(), [0.1]) == [1]
  expect mirrors_showing(yard_with([]), semi(), [-0.1]) == [0]
}

test "the second trailer hides the dock too" {
  expect mirrors_showing(yard_with([]), road_train(), [0.0, 0.0]) == [0, 1]
  expect mirrors_showing(yard_with([]), road_train(), [0.0, 0.3]) == [1]
}

test "a fence hides the dock, and a curb doesn't" {
  tall = fence(-20.0, 0.0, -20.0, 9.0)
  expect mirrors_showing(yard_with([tall]), semi(), []) == [1]
  expect mirrors_showing(yard_with([Obstacle { ..tall, is_low: true }]), semi(), []) == [0, 1]
}

test "the dock has to be in a mirror's field of view" {
  // The left mirror's view ends 0.5 radians out, which is at y = 20.07 on the wall.
  expect mirrors_showing(dock_from(20.0, 24.0), semi(), []) == [0]
  expect mirrors_showing(dock_from(20.1, 24.0), semi(), []) == []

  ahead = Segment { from: point(60.0, -20.0), to: point(60.0, 20.0) }
  expect mirrors_showing(Yard { ..yard_with([]), dock: ahead }, semi(), []) == []
}

test "a dock may be drawn a little inside its wall, but not well behind it" {
  (x, mirrors) = each((-30.01, 2), (-30.03, 0))
  dock = Segment { from: point(x, -2.0), to: point(x, 2.0) }
  expect look(Yard { ..yard_with([]), dock }, semi(), []).size == mirrors
}

test "a long wall that's a little askew to its dock doesn't hide it" {
  // The wall is 0.5 to 1.5 cm in front of the dock, and 11 cm in front at its far end.
  wall = fence(-30.09, -40.0, -29.89, 40.0)
  expect look(yard_with([wall]), semi(), []) == look(yard_with([]), semi(), [])
}

test "a dock that's edge on to a mirror doesn't show in it" {
  dock = Segment { from: point(-20.0, 1.5), to: point(-25.0, 1.5) }
  expect mirrors_showing(Yard { ..yard_with([]), dock }, semi(), []) == []
}

test "a pillar beside the dock hides it from a glancing line" {
  // The line comes in by 0.5 m in 29, so for its last meter it's within 2 cm of the dock's wall.
  (near, far) = (point(-25.0, 2.0), point(-29.0, 2.0))
  dock = each(Segment { from: near, to: far }, Segment { from: far, to: near })
  wall = fence(-20.0, 2.0, -30.0, 2.0)
  pillar = block(-24.8, 1.7, -24.5, 2.0)
  expect mirrors_showing(Yard { ..yard_with([wall]), dock }, semi(), []) == [0]
  expect mirrors_showing(Yard { ..yard_with([wall, pillar]), dock }, semi(), []) == []
}

test "a dock within 2 cm of being edge on doesn't show either" {
  (y, mirrors) = each((1.51, 0), (1.53, 1))
  dock = Segment { from: point(-20.0, y), to: point(-25.0, y) }
  expect look(Yard { ..yard_with([]), dock }, semi(), []).size == mirrors
}

test "a trailer that's beyond the dock doesn't hide it" {
  dock = Segment { from: point(0.0, 1.3), to: point(0.0, 1.4) }
  expect mirrors_showing(Yard { ..yard_with([]), dock }, semi(), []) == [0]
}

test "a sliver of the dock shows past a trailer that's up against it" {
  dock = Segment { from: point(-13.01, -1.0), to: point(-13.01, 1.252) }
  expect mirrors_showing(Yard { ..yard_with([]), dock }, semi(), []) == [0]
}

test "a thin wall at the very end of the dock hides all of it" {
  // The dock is drawn on its wall, or a centimeter to either side of it.
  x = each(-30.0, -30.01, -29.99)
  dock = Segment { from: point(x, 6.0), to: point(x, 9.0) }
  expect mirrors_showing(Yard { ..yard_with([]), dock }, semi(), []) == [0]
  expect mirrors_showing(Yard { ..yard_with([fence(-30.0, 6.0, -15.0, 6.0)]), dock }, semi(), [])
    == []
}

test "a dock that's as wide as its platform doesn't show from behind" {
  (x, mirrors) = each((-10.0, 1), (-25.0, 0))
  dock = Segment { from: point(x, 6.0), to: point(x, 9.0) }
  expect look(Yard { ..yard_with([block(-25.0, 6.0, -10.0, 9.0)]), dock }, semi(), []).size
    == mirrors
}

test "a wall hides a dock whose end is on the very edge of a mirror's view" {
  // The view runs from 135 to 225 degrees, and its first edge meets the dock's end.
  var rig = semi()
  rig.tractor.mirrors = [Mirror { position: point(4.0, 2.0), aim: pi, field_of_view: pi / 2.0 }]
  reach = F64(each(5..30))
  end = point(4.0 - reach, 2.0 + reach)
  wall = fence(end.x - 1.0, end.y - 1.0, end.x + 4.0, end.y - 1.0)
  dock = Segment { from: end, to: end + point(4.0, 0.0) }
  expect mirrors_showing(Yard { ..yard_with([wall]), dock }, rig, []) == []
}
