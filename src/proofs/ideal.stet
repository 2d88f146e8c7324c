part of ideal

// The inductions behind the two promises about color.

proof fn rounding_is_exact(value: Int, weight: Int) {
  claim if value >= 0 and weight > 0 { rounded(value * weight, weight) == value }
}

proof fn solid_row_total(
  row: [u8],
  columns: Int,
  across: Axis,
  x: Int,
  sample: [u8],
  quantity: Quantity,
) {
  require every column in 0..columns { is_same_pixel(row, column, sample, 0) }
  decreases columns
  claim row_total(row, columns, across, x, quantity)
    == amount(sample, 0, quantity) * row_total(row, columns, across, x, :area)

  if columns > 0 {
    solid_row_total(row, columns - 1, across, x, sample, quantity)
  }
}

proof fn solid_total(
  rows: [List<u8>],
  plan: Plan,
  x: Int,
  y: Int,
  sample: [u8],
  quantity: Quantity,
) {
  require is_solid(rows, plan.source.width, sample)
  decreases rows.size
  claim total(rows, plan, x, y, quantity)
    == amount(sample, 0, quantity) * total(rows, plan, x, y, :area)

  if rows.last() is some(row) {
    solid_total(rows[..rows.size - 1], plan, x, y, sample, quantity)
    solid_row_total(row, plan.source.width, plan.across, x, sample, quantity)
  }
}

proof fn visible_row_total(
  a: [u8],
  b: [u8],
  columns: Int,
  across: Axis,
  x: Int,
  quantity: Quantity,
) {
  require quantity is not :plain(_), every column in 0..columns { looks_same(a, b, column) }
  decreases columns
  claim row_total(a, columns, across, x, quantity) == row_total(b, columns, across, x, quantity)

  if columns > 0 {
    visible_row_total(a, b, columns - 1, across, x, quantity)
    prove amount(a, columns - 1, quantity) == amount(b, columns - 1, quantity)
  }
}

proof fn visible_total(
  a: [List<u8>],
  b: [List<u8>],
  plan: Plan,
  x: Int,
  y: Int,
  quantity: Quantity,
) {
  require quantity is not :plain(_), differ_only_in_hidden_colors(a, b, plan.source.width)
  decreases a.size
  claim total(a, plan, x, y, quantity) == total(b, plan, x, y, quantity)

  if a.size > 0 {
    last = a.size - 1
    visible_total(a[..last], b[..last], plan, x, y, quantity)
    visible_row_total(a[last], b[last], plan.source.width, plan.across, x, quantity)
  }
}
