part of shrinker

// The lemmas that tie the shrinker's arithmetic to the overlaps in ideal.stet.

// How much of a picture pixel the first `pixels` source pixels cover, along one axis.
spec fn covered(axis: Axis, index: Int, pixels: Int) -> Int {
  min(max((pixels - axis.start) * axis.count - index * axis.length, 0), axis.length)
}

proof fn overlaps_add_up(axis: Axis, index: Int, source: Int) {
  claim covered(axis, index, source + 1)
    == covered(axis, index, source) + overlap(axis, index, source)
}

proof fn row_area(row: [u8], format: Format, columns: Int, across: Axis, x: Int) {
  require x >= 0, columns >= 0
  decreases columns
  claim row_total(row, format, columns, across, x, :area) == covered(across, x, columns)

  if columns > 0 { row_area(row, format, columns - 1, across, x) }
}

proof fn total_area(rows: [List<u8>], format: Format, plan: Plan, x: Int, y: Int) {
  require 0 <= x < plan.across.count, y >= 0
  decreases rows.size
  claim total(rows, format, plan, x, y, :area)
    == plan.across.length * covered(plan.down, y, rows.size)

  if rows.last() is some(row) {
    total_area(rows[..rows.size - 1], format, plan, x, y)
    row_area(row, format, plan.source.width, plan.across, x)
    overlaps_add_up(plan.down, y, rows.size - 1)
  }
}

// Adding a row's share of its strip brings a pixel's totals up to date, and they stay small enough.
proof fn adding_a_strip(
  totals: Totals,
  under: Sums,
  share: Int,
  earlier: [List<u8>],
  row: [u8],
  format: Format,
  plan: Plan,
  x: Int,
  y: Int,
) {
  require 0 <= x < plan.across.count, y >= 0, share == overlap(plan.down, y, earlier.size)
  require holds_totals(totals, earlier, format, plan, x, y),
    holds_row_totals(under, row, format, plan, x)
  claim every quantity: Quantity {
    if totals.keeps(quantity) {
      totals.get(quantity) + share * under.get(quantity)
        == total(earlier + [row], format, plan, x, y, quantity)
    }
  }

  claim totals.area + under.area * share
    == plan.across.length * covered(plan.down, y, earlier.size + 1)
  claim totals.area + under.area * share <= max_side * max_side

  total_area(earlier + [row], format, plan, x, y)
}

proof fn a_new_row_is_empty(rows: [List<u8>], format: Format, plan: Plan, x: Int, y: Int) {
  require (rows.size - plan.down.start) * plan.down.count <= y * plan.down.length
  claim every quantity: Quantity { total(rows, format, plan, x, y, quantity) == 0 }
}
