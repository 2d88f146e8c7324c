part of shrinker

// The lemmas that tie the shrinker's arithmetic to the overlaps in ideal.stet.

spec fn run_total(row: [u8], from: Int, to: Int, quantity: Quantity) -> Int {
  decreases to - from

  if to <= from {
    0
  } else {
    run_total(row, from, to - 1, quantity) + amount(row, to - 1, quantity)
  }
}

// An output pixel covers the end of one source pixel, some whole ones, and the start of another.
proof fn overlap_in_pieces(axis: Axis, output: Int, source: Int, edges: Edges) {
  require are_edges(edges, axis, output)
  claim overlap(axis, output, source)
    == if source == edges.first {
      edges.first_share
    } else if source == edges.last {
      edges.last_share
    } else if edges.first < source < edges.last {
      axis.count
    } else {
      0
    }
}

proof fn row_total_in_pieces(
  row: [u8],
  columns: Int,
  across: Axis,
  x: Int,
  edges: Edges,
  quantity: Quantity,
) {
  require are_edges(edges, across, x)
  decreases columns
  claim row_total(row, columns, across, x, quantity)
    == (if columns > edges.first {
      edges.first_share * amount(row, edges.first, quantity)
    } else {
      0
    })
      + across.count * run_total(row, edges.first + 1, min(columns, edges.last), quantity)
      + (if columns > edges.last {
        edges.last_share * amount(row, edges.last, quantity)
      } else {
        0
      })

  if columns > 0 {
    row_total_in_pieces(row, columns - 1, across, x, edges, quantity)
    overlap_in_pieces(across, x, columns - 1, edges)
  }
}

// How much of an output pixel the first `pixels` source pixels cover, along one axis.
spec fn covered(axis: Axis, output: Int, pixels: Int) -> Int {
  min(max((pixels - axis.start) * axis.count - output * axis.length, 0), axis.length)
}

proof fn overlaps_add_up(axis: Axis, output: Int, source: Int) {
  claim covered(axis, output, source + 1)
    == covered(axis, output, source) + overlap(axis, output, source)
}

proof fn row_area(row: [u8], columns: Int, across: Axis, x: Int) {
  require x >= 0, columns >= 0
  decreases columns
  claim row_total(row, columns, across, x, :area) == covered(across, x, columns)

  if columns > 0 {
    row_area(row, columns - 1, across, x)
    overlaps_add_up(across, x, columns - 1)
  }
}

proof fn total_area(rows: [List<u8>], plan: Plan, x: Int, y: Int) {
  require 0 <= x < plan.across.count, y >= 0
  decreases rows.size
  claim total(rows, plan, x, y, :area) == plan.across.length * covered(plan.down, y, rows.size)

  if rows.last() is some(row) {
    total_area(rows[..rows.size - 1], plan, x, y)
    row_area(row, plan.source.width, plan.across, x)
    overlaps_add_up(plan.down, y, rows.size - 1)
    prove covered(plan.across, x, plan.source.width) == plan.across.length
  }
}

proof fn nothing_before_its_top(rows: [List<u8>], plan: Plan, x: Int, y: Int, quantity: Quantity) {
  require (rows.size - plan.down.start) * plan.down.count <= y * plan.down.length
  decreases rows.size
  claim total(rows, plan, x, y, quantity) == 0

  if rows.size > 0 {
    nothing_before_its_top(rows[..rows.size - 1], plan, x, y, quantity)
    prove overlap(plan.down, y, rows.size - 1) == 0
  }
}

proof fn one_more_row(rows: [List<u8>], row: [u8], plan: Plan, x: Int, y: Int, quantity: Quantity) {
  claim total(rows + [row], plan, x, y, quantity)
    == total(rows, plan, x, y, quantity)
      + overlap(plan.down, y, rows.size) * row_total(
        row, plan.source.width, plan.across, x, quantity,
      )
}
