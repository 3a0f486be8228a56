// A region of ground, kept as runs of small square cells, which can be added to and outlined.

part proofs/grid

import ./geometry { Point, Segment, point }

// A cell is 2 cm across.
const cells_per_meter = 50.0

// A row's or a column's number. This is 2,000 times as far out as a yard can be.
const furthest_cell = 1 << 40
type Cell = Int where -furthest_cell <= it <= furthest_cell

// The cells of one row from `from` up to, but not including, `to`.
data Span { from: Cell, to: Int } where from < to <= furthest_cell + 1

pub type Grid { rows: Map<Cell, List<Span>> }
  claim every _, spans in @rows { are_apart(spans) }

// The spans are in order, and never touch.
spec fn are_apart(spans: [Span]) -> Bool {
  every j in 0..spans.size {
    every i in 0..j { spans[i].to < spans[j].from }
  }
}

spec fn has_cell(spans: [Span], x: Int) -> Bool {
  any span in spans { span.from <= x < span.to }
}

pub fn Grid.new() -> Grid { Grid { rows: Map() } }

spec fn cell_at(meters: F64) -> Int? {
  (meters * 50.0).floor().to_int(-furthest_cell, furthest_cell)
}

spec fn is_in(meters: F64, cell: Int) -> Bool { cell_at(meters) is some(found) and found == cell }

fn cell_of(meters: F64) -> Cell {
  claim is_in(meters, result) and not meters.is_nan()

  (meters * cells_per_meter).floor().to_int(-furthest_cell, furthest_cell)
    else panic("nothing is outside the yard")
}

// How far left and right some edges reach in one row.
data Extent { low: F64, high: F64 }

// In each row, adds every cell from the leftmost to the rightmost that's within `margin` of an
// edge. So the edges of a convex shape fill it.
pub fn Grid.fill(edit self, edges: [Segment], margin: F64) {
  require edges.size > 0, not margin < 0.0

  var bottom = F64.infinity(), top = -F64.infinity()
  for done, edge in edges {
    invariant bottom.is_nan()
      or every seen in edges[..done] { bottom <= seen.from.y and bottom <= seen.to.y }
    invariant top.is_nan()
      or every seen in edges[..done] { top >= seen.from.y and top >= seen.to.y }

    bottom = min(bottom, min(edge.from.y, edge.to.y))
    top = max(top, max(edge.from.y, edge.to.y))
  }

  (first_row, last_row) = (cell_of(bottom - margin), cell_of(top + margin))
  prove bottom <= edges[0].from.y <= top
  proof cells_keep_order(bottom, top, margin, first_row, last_row)
  nothing = Extent { low: F64.infinity(), high: -F64.infinity() }
  var extents = List.filled(last_row - first_row + 1, nothing)
  for edge in edges {
    proof rows_are_between(bottom, top, margin, first_row, last_row, edge.from.y)
    proof rows_are_between(bottom, top, margin, first_row, last_row, edge.to.y)
    widen(edit extents, first_row, edge, margin)
  }

  for index, extent in extents {
    if extent.low > extent.high { continue }  // No edge reaches this row.
    (first, last) = (cell_of(extent.low - margin), cell_of(extent.high + margin))
    proof cells_keep_order(extent.low, extent.high, margin, first, last)
    span = Span { from: first, to: last + 1 }
    add_span(edit @rows.get_or_insert(first_row + index, []), span)
  }
}

// Every row that's within `margin` of this height has an extent.
spec fn has_rows(first_row: Int, count: Int, y: F64, margin: F64) -> Bool {
  every row: Int {
    if is_in(y - margin, row) { row >= first_row }
      and if is_in(y + margin, row) { row < first_row + count }
  }
}

fn widen(edit extents: [Extent], first_row: Cell, edge: Segment, margin: F64) {
  proved require has_rows(first_row, extents.size, edge.from.y, margin)
  proved require has_rows(first_row, extents.size, edge.to.y, margin)

  (lower, upper) = if edge.from.y <= edge.to.y {
    (edge.from, edge.to)
  } else {
    (edge.to, edge.from)
  }

  for row in cell_of(lower.y - margin)..=cell_of(upper.y + margin) {
    (bottom, top) = (F64(row) / cells_per_meter - margin, F64(row + 1) / cells_per_meter + margin)
    enters = if bottom <= lower.y { lower.x } else { x_at(lower, upper, bottom) }
    leaves = if top >= upper.y { upper.x } else { x_at(lower, upper, top) }

    edit extent = extents[row - first_row]
    extent.low = min(extent.low, min(enters, leaves))
    extent.high = max(extent.high, max(enters, leaves))
  }
}

// Returns where an edge is at height y, or its nearer end if it doesn't get there.
fn x_at(lower: Point, upper: Point, y: F64) -> F64 {
  if y <= lower.y { return lower.x }
  if y >= upper.y { return upper.x }
  lower.x + (upper.x - lower.x) * ((y - lower.y) / (upper.y - lower.y))
}

fn add_span(edit spans: List<Span>, span: Span) {
  proved require are_apart(spans)

  claim are_apart(spans)

  // **Whole sweep.** No cell is lost, and none is added but the new span's.
  claim every x: Int {
    has_cell(spans, x) == (has_cell(old spans, x) or span.from <= x < span.to)
  }

  claim never panics

  first = spans.partition_point(other => other.to < span.from)
  end = spans.partition_point(other => other.from <= span.to)
  if first == end {
    spans.insert(first, span)
    return
  }

  spans[first] = Span {
    from: min(span.from, spans[first].from),
    to: max(span.to, spans[end - 1].to),
  }

  spans.remove_range(first + 1, end)
}

// In square meters.
pub fn Grid.area(self) -> F64 {
  var cells = 0.0
  for _, spans in @rows {
    for span in spans { cells += F64(span.to - span.from) }
  }

  cells / (cells_per_meter * cells_per_meter)
}

// A closed outline. It goes counterclockwise around ground that's covered, and clockwise around a
// hole.
pub data Ring { corners: List<Point> }

// One end of a span. An outline goes up a right side, and down a left one.
data Side { x: Int, row: Cell, is_right: Bool }

fn Side.end_y(self) -> Int {
  if @is_right { @row + 1 } else { @row }
}

pub fn Grid.rings(self) -> List<Ring> {
  next = @link_sides()
  var rings = List<Ring>(), visited = Set<Side>()
  for first, _ in next {
    var corners = List<Point>(), side = first
    while visited.add(side) {
      following = next.get(side) else panic("every side leads to another")
      if following.x != side.x {
        for x in [side.x, following.x] {
          corners.push(point(F64(x), F64(side.end_y())) / cells_per_meter)
        }
      }

      side = following
    }

    if not corners.is_empty() { rings.push(Ring { corners }) }
  }

  rings
}

// Returns the side that follows each side. Along a grid line, the sides that meet it pair off from
// left to right, and one of each pair arrives as the other leaves.
fn Grid.link_sides(self) -> Map<Side, Side> {
  claim never panics

  var meeting = Map<Int, List<Side>>()
  for row, spans in @rows {
    invariant every _, met in meeting { met.size % 2 == 0 }

    for span in spans {
      sides = [
        Side { x: span.from, row, is_right: false },
        Side { x: span.to, row, is_right: true },
      ]
      for y in [row + 1, row] { meeting.get_or_insert(y, []).extend(sides) }
    }
  }

  var next = Map<Side, Side>()
  for y, sides in meeting {
    // Right sides go first, so that cells which only share a corner aren't joined.
    sorted = sides.sorted_by(side => (side.x, not side.is_right))
    prove sorted.size % 2 == 0  // A span has two sides, so none is left over.
    for pair in 0..sorted.size / 2 {
      (a, b) = (sorted[2 * pair], sorted[2 * pair + 1])
      if a.end_y() == y { next[a] = b } else { next[b] = a }
    }
  }

  next
}
