import math { pi }

const box = Rectangle.spanning(point(0.0, 0.0), point(4.0, 2.0))

fn gap(x1: F64, y1: F64, x2: F64, y2: F64) -> F64 {
  box.gap_to(Segment { from: point(x1, y1), to: point(x2, y2) })
}

test "gaps that can be worked out by hand" {
  expect gap(-9.0, 3.0, 9.0, 3.0) == 1.0  // Along a side.
  expect gap(2.0, 5.0, 2.0, 9.0) == 3.0   // End on.
  expect gap(7.0, 6.0, 7.0, 6.0) == 5.0   // A point, off a corner.
  expect gap(-9.0, 1.0, 9.0, 1.0) == 0.0  // Right through.
  expect gap(1.0, 1.0, 2.0, 1.0) == 0.0   // Wholly inside.
  expect gap(3.0, 3.0, 5.0, 1.0) == 0.0   // Grazing a corner.
}

test "a line that only touches a side isn't clear, and one a hair further out is" {
  out = each(0.0, 1e-9)
  for side in sides_of(
    Rectangle.spanning(point(-out, -out), point(4.0 + out, 2.0 + out)).corners()
  ) {
    expect box.is_clear_of(side) == (out > 0.0)
  }
}

type Coordinate = Int where -6 <= it <= 8

test "a gap is the least distance of any point on the segment" (
  a: (Coordinate, Coordinate),
  b: (Coordinate, Coordinate),
) {
  (x1, y1, x2, y2) = (F64(a.0), F64(a.1), F64(b.0), F64(b.1))
  var least = F64.infinity()
  for i in 0..=2000 {
    (x, y) = (x1 + (x2 - x1) * F64(i) / 2000.0, y1 + (y2 - y1) * F64(i) / 2000.0)
    least = min(least, max(max(-x, x - 4.0), 0.0).hypot(max(max(-y, y - 2.0), 0.0)))
  }

  // The samples are under a centimeter apart.
  expect least - 0.005 <= gap(x1, y1, x2, y2) <= least + 1e-12
}

test "local coordinates are ahead and to the left" {
  place = Placement(point(10.0, 20.0), pi / 2.0)
  expect (place.to_world(point(3.0, 1.0)) - point(9.0, 23.0)).length() < 1e-12
  expect (place.to_local(point(9.0, 23.0)) - point(3.0, 1.0)).length() < 1e-12
}

test "an L encloses its arms and not its notch, in either order" {
  corners = [(0.0, 0.0), (4.0, 0.0), (4.0, 2.0), (2.0, 2.0), (2.0, 4.0), (0.0, 4.0)].map(
    ((x, y)) => point(x, y)
  )
  shape = if each(true, false) { corners.reversed() } else { corners }
  expect encloses(shape, point(3.0, 1.0)) and encloses(shape, point(1.0, 2.0))
  expect not encloses(shape, point(3.0, 3.0)) and not encloses(shape, point(-1.0, 2.0))
}

test "a segment's normal is on the target's side, or on the left for one that's on its line" {
  (y, normal) = each((5.0, 1.0), (1.0, 1.0), (-5.0, -1.0))
  expect Segment { from: point(0.0, 1.0), to: point(3.0, 1.0) }.normal_toward(point(9.0, y))
    == point(0.0, normal)
}
