// Rounding to cells keeps numbers in order, so no row or span is out of range.

part of grid

proof fn floor_keeps_order(low: F64, high: F64) {
  require low <= high

  claim if cell_at(low) is some(a) and cell_at(high) is some(b) { a <= b }

  prove low * 50.0 <= high * 50.0
  prove (low * 50.0).floor() <= (high * 50.0).floor()
}

proof fn lower_is_in_lower(low: F64, high: F64, a: Int, b: Int) {
  require not low > high

  claim if is_in(low, a) and is_in(high, b) { a <= b }

  if low <= high { floor_keeps_order(low, high) }
}

proof fn cells_keep_order(low: F64, high: F64, margin: F64, a: Int, b: Int) {
  require not low > high, not margin < 0.0

  claim if is_in(low - margin, a) and is_in(high - margin, b) { a <= b }
  claim if is_in(low - margin, a) and is_in(high + margin, b) { a <= b }
  claim if is_in(low + margin, a) and is_in(high + margin, b) { a <= b }

  lower_is_in_lower(low - margin, high - margin, a, b)
  lower_is_in_lower(low - margin, high + margin, a, b)
  lower_is_in_lower(low + margin, high + margin, a, b)
}

proof fn rows_are_between(bottom: F64, top: F64, margin: F64, first: Int, last: Int, y: F64) {
  require bottom <= y <= top, not margin < 0.0
  require is_in(bottom - margin, first), is_in(top + margin, last)

  claim has_rows(first, last - first + 1, y, margin)

  prove every row: Int {
    if is_in(y - margin, row) { row >= first }
  } by {
    cells_keep_order(bottom, y, margin, first, row)
  }

  prove every row: Int {
    if is_in(y + margin, row) { row <= last }
  } by {
    cells_keep_order(y, top, margin, row, last)
  }
}
