part of strip

// The lemmas that tie a strip's three pieces to the overlaps in ideal.stet.

spec fn run_total(row: [u8], format: Format, from: Int, to: Int, quantity: Quantity) -> Int {
  decreases to - from

  if to <= from {
    0
  } else {
    run_total(row, format, from, to - 1, quantity) + amount(row, format, to - 1, quantity)
  }
}

// A picture pixel covers the end of one source pixel, some whole ones, and the start of another.
proof fn overlap_in_pieces(axis: Axis, index: Int, source: Int, edges: Edges) {
  require are_edges(edges, axis, index)
  claim overlap(axis, index, source)
    == if source == edges.first {
      edges.first_share
    } else if source == edges.last {
      edges.last_share
    } else if edges.first < source < edges.last {
      axis.count
    } else {
      0
    }
}

proof fn row_total_in_pieces(
  row: [u8],
  format: Format,
  columns: Int,
  across: Axis,
  x: Int,
  edges: Edges,
  quantity: Quantity,
) {
  require are_edges(edges, across, x)
  decreases columns
  claim row_total(row, format, columns, across, x, quantity)
    == (if columns > edges.first {
      edges.first_share * amount(row, format, edges.first, quantity)
    } else {
      0
    })
      + across.count * run_total(row, format, edges.first + 1, min(columns, edges.last), quantity)
      + (if columns > edges.last {
        edges.last_share * amount(row, format, edges.last, quantity)
      } else {
        0
      })

  if columns > 0 {
    row_total_in_pieces(row, format, columns - 1, across, x, edges, quantity)
    overlap_in_pieces(across, x, columns - 1, edges)
  }
}
