// Defines what each pixel of a version should be. Only claims use this, and it calls none of the
// code that it judges.
part proofs/ideal

import ./geometry { Axis, Plan }

// Where each color is among a pixel's four bytes.
pub table Color | offset: Int {
  red           | 0
  green         | 1
  blue          | 2
}

pub spec fn color_at(row: [u8], column: Int, color: Color) -> Int {
  row.get(4 * column + color.offset) else 0
}

pub spec fn alpha_at(row: [u8], column: Int) -> Int { row.get(4 * column + 3) else 0 }

// What is added up over the area under an output pixel.
pub type Quantity = area | alpha | weighted(Color) | plain(Color)

pub spec fn amount(row: [u8], column: Int, quantity: Quantity) -> Int {
  match quantity {
    :area => 1
    :alpha => alpha_at(row, column)
    :weighted(color) => color_at(row, column, color) * alpha_at(row, column)
    :plain(color) => color_at(row, column, color)
  }
}

// How much of a source pixel lies under an output pixel, along one axis. A source pixel is `count`
// units long, and an output pixel is `length` units long.
pub spec fn overlap(axis: Axis, output: Int, source: Int) -> Int {
  from = max((source - axis.start) * axis.count, output * axis.length)
  to = min((source - axis.start + 1) * axis.count, (output + 1) * axis.length)
  max(to - from, 0)
}

// What a row's first `columns` pixels give to output column `x`.
pub spec fn row_total(row: [u8], columns: Int, across: Axis, x: Int, quantity: Quantity) -> Int {
  if columns <= 0 { return 0 }
  row_total(row, columns - 1, across, x, quantity)
    + overlap(across, x, columns - 1) * amount(row, columns - 1, quantity)
}

// What the source's first rows give to the output pixel at `x` and `y`.
pub spec fn total(rows: [List<u8>], plan: Plan, x: Int, y: Int, quantity: Quantity) -> Int {
  row = rows.last() else return 0
  total(rows[..rows.size - 1], plan, x, y, quantity)
    + overlap(plan.down, y, rows.size - 1) * row_total(
      row, plan.source.width, plan.across, x, quantity,
    )
}

// The nearest whole number, with a half going up.
pub spec fn rounded(numerator: Int, denominator: Int) -> Int {
  if denominator <= 0 { return 0 }
  (2 * numerator + denominator) / (2 * denominator)
}

pub spec fn ideal_alpha(rows: [List<u8>], plan: Plan, x: Int, y: Int) -> Int {
  rounded(total(rows, plan, x, y, :alpha), total(rows, plan, x, y, :area))
}

pub spec fn ideal_color(rows: [List<u8>], plan: Plan, x: Int, y: Int, color: Color) -> Int {
  alpha = total(rows, plan, x, y, :alpha)
  if alpha != 0 {
    return rounded(total(rows, plan, x, y, :weighted(color)), alpha)
  }

  rounded(total(rows, plan, x, y, :plain(color)), total(rows, plan, x, y, :area))
}

// Every pixel of `output` is the average of the area under it, and all of that area is in `rows`.
pub spec fn is_ideal_row(output: [u8], rows: [List<u8>], plan: Plan, y: Int) -> Bool {
  every x in 0..plan.across.count { is_ideal_pixel(output, rows, plan, x, y) }
}

pub spec fn is_ideal_pixel(output: [u8], rows: [List<u8>], plan: Plan, x: Int, y: Int) -> Bool {
  total(rows, plan, x, y, :area) == plan.across.length * plan.down.length
    and alpha_at(output, x) == ideal_alpha(rows, plan, x, y)
    and every color: Color {
      color_at(output, x, color) == ideal_color(rows, plan, x, y, color)
    }
}

// The two promises about color follow from that definition.

pub spec fn is_solid(rows: [List<u8>], width: Int, sample: [u8]) -> Bool {
  every row in rows {
    every column in 0..width { is_same_pixel(row, column, sample, 0) }
  }
}

pub spec fn is_same_pixel(a: [u8], a_column: Int, b: [u8], b_column: Int) -> Bool {
  alpha_at(a, a_column) == alpha_at(b, b_column)
    and every color: Color { color_at(a, a_column, color) == color_at(b, b_column, color) }
}

// If every source pixel is `sample`, so is every output pixel, even if it's fully transparent.
pub proof fn a_solid_color_stays(
  output: [u8],
  rows: [List<u8>],
  plan: Plan,
  x: Int,
  y: Int,
  sample: [u8],
) {
  require is_ideal_pixel(output, rows, plan, x, y), is_solid(rows, plan.source.width, sample)
  claim is_same_pixel(output, x, sample, 0)

  area = total(rows, plan, x, y, :area)
  alpha = alpha_at(sample, 0)
  solid_total(rows, plan, x, y, sample, :alpha)
  prove every color: Color {
    ideal_color(rows, plan, x, y, color) == color_at(sample, 0, color)
  } by {
    solid_total(rows, plan, x, y, sample, :weighted(color))
    solid_total(rows, plan, x, y, sample, :plain(color))
    rounding_is_exact(color_at(sample, 0, color), area)
    rounding_is_exact(color_at(sample, 0, color), alpha * area)
  }
}

// The pixels are the same, or both are fully transparent.
pub spec fn looks_same(a: [u8], b: [u8], column: Int) -> Bool {
  is_same_pixel(a, column, b, column) or (alpha_at(a, column) == 0 and alpha_at(b, column) == 0)
}

pub spec fn differ_only_in_hidden_colors(a: [List<u8>], b: [List<u8>], width: Int) -> Bool {
  a.size == b.size and every y in 0..a.size {
    every column in 0..width { looks_same(a[y], b[y], column) }
  }
}

// Whatever the hidden colors are changed to, every visible output pixel stays the same.
pub proof fn hidden_colors_never_show(
  a_output: [u8],
  a: [List<u8>],
  b_output: [u8],
  b: [List<u8>],
  plan: Plan,
  x: Int,
  y: Int,
) {
  require is_ideal_pixel(a_output, a, plan, x, y), is_ideal_pixel(b_output, b, plan, x, y)
  require differ_only_in_hidden_colors(a, b, plan.source.width)
  claim looks_same(a_output, b_output, x)

  visible_total(a, b, plan, x, y, :alpha)
  prove every color: Color {
    total(a, plan, x, y, :weighted(color)) == total(b, plan, x, y, :weighted(color))
  } by {
    visible_total(a, b, plan, x, y, :weighted(color))
  }
}
