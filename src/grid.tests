import ./geometry { encloses, sides_of }

fn signed_area(ring: Ring) -> F64 {
  sides_of(ring.corners).sum(side => side.from.cross(side.to)) / 2.0
}

fn middle_of(x: Int, y: Int) -> Point { point(F64(x) + 0.5, F64(y) + 0.5) / 50.0 }

fn fill_cells(edit grid: Grid, y: Int, first: Int, last: Int) {
  grid.fill([Segment { from: middle_of(first, y), to: middle_of(last, y) }], 0.0)
}

test "a rectangle has four corners, counterclockwise" {
  var grid = Grid()
  grid.fill(
    sides_of([point(0.01, 0.01), point(0.99, 0.01), point(0.99, 1.99), point(0.01, 1.99)]),
    0.001,
  )
  [ring] = grid.rings() else panic("it's all one piece")
  expect grid.area() == 2.0 and signed_area(ring) == 2.0 and ring.corners.size == 4
}

test "a slanted shape is covered, with a fringe of about a cell" {
  var grid = Grid()
  grid.fill(
    sides_of([point(0.0, -5.0), point(4.0, -2.0), point(1.0, 2.0), point(-3.0, -1.0)]),
    0.001,
  )
  expect 25.0 < grid.area() < 25.0 + 20.0 * 0.02
}

test "a hole goes clockwise" {
  var grid = Grid()
  for (y, first, last) in [(0, 0, 2), (1, 0, 0), (1, 2, 2), (2, 0, 2)] {
    fill_cells(edit grid, y, first, last)
  }

  expect grid.rings().map(ring => (signed_area(ring) * 2500.0).round()).sorted() == [-1.0, 9.0]
}

type Place = Int where -3 <= it <= 3

test "the rings enclose just the cells that were filled" (strokes: List<(Place, Place, Place)>) {
  var grid = Grid(), cells = Set<(Int, Int)>()
  for (y, a, b) in strokes {
    fill_cells(edit grid, y, a, b)
    for x in min(a, b)..=max(a, b) { cells.add((x, y)) }
  }

  rings = grid.rings()
  expect grid.area() == F64(cells.size) / 2500.0
  expect rings.sum(ring => signed_area(ring)).is_near(grid.area(), 1e-12)
  for x in -4..=4 {
    for y in -4..=4 {
      expect rings.count(ring => encloses(ring.corners, middle_of(x, y))) % 2
        == Int(cells.has((x, y)))
    }
  }
}

test "an edge that just reaches a row adds only its tip there" {
  var grid = Grid()
  grid.fill([Segment { from: point(0.01, 0.01), to: point(1.01, 0.5) }], 0.0)
  expect grid.rows.get(25) is some([tip]) and tip == Span { from: 50, to: 51 }
}

test "rows that no edge reaches stay empty" {
  var grid = Grid()
  grid.fill([0, 9].map(y => Segment { from: middle_of(0, y), to: middle_of(4, y) }), 0.001)
  expect grid.rows.keys() == [0, 9]
}

// Sides are only linked between neighboring rows, so this has each way that a few can meet.
test "every pattern of 3 rows of 4 cells is outlined exactly" {
  for pattern in 0..1 << 12 {
    var grid = Grid()
    is_filled = List.filled_by(12, cell => ((pattern >> cell) & 1) == 1)
    for cell in 0..12 {
      if is_filled[cell] { fill_cells(edit grid, cell / 4, cell % 4, cell % 4) }
    }

    rings = grid.rings()
    expect rings
      .sum(ring => signed_area(ring))
      .is_near(F64(is_filled.count(filled => filled)) / 2500.0, 1e-12)
    for cell in 0..12 {
      expect rings.count(ring => encloses(ring.corners, middle_of(cell % 4, cell / 4))) % 2
        == Int(is_filled[cell])
    }
  }
}

test "the margin takes in all of a shallow edge that's near a row" {
  // All of each edge is within 1 mm of row 1, which is from 2 cm to 4 cm.
  (left, right) = each((0.0191, 0.0199), (0.0401, 0.0409))
  var grid = Grid()
  grid.fill([Segment { from: point(0.0005, left), to: point(0.9995, right) }], 0.001)
  expect grid.rows.get(1) is some([span]) and span == Span { from: -1, to: 51 }
}
