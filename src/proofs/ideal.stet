part of ideal

// The inductions behind the promises about color.

proof fn solid_average(rows: [List<u8>], format: Format, plan: Plan, x: Int, y: Int, sample: [u8]) {
  require is_solid(rows, format, plan.source.width, sample),
    total(rows, format, plan, x, y, :area) > 0
  claim average(rows, format, plan, x, y).equals(exact_value(sample, format))

  solid_total(rows, format, plan, x, y, sample, :alpha)
  prove every color: Color {
    average_color(rows, format, plan, x, y, color)
      .equals(mean(color_at(sample, format, 0, color), 1))
  } by {
    solid_total(rows, format, plan, x, y, sample, :weighted(color))
    solid_total(rows, format, plan, x, y, sample, :plain(color))
  }
}

pub proof fn equals_are_rounded_alike(
  output: [u8],
  format: Format,
  x: Int,
  a: ExactPixel,
  b: ExactPixel,
) {
  require a.equals(b), is_rounded(output, format, x, a)
  claim is_rounded(output, format, x, b)

  equals_have_the_same_samples(a, b, format)
}

pub proof fn equals_have_the_same_samples(a: ExactPixel, b: ExactPixel, format: Format) {
  require a.equals(b)
  claim at_depth(a.red, format) == at_depth(b.red, format)
  claim at_depth(a.green, format) == at_depth(b.green, format)
  claim at_depth(a.blue, format) == at_depth(b.blue, format)
  claim at_depth(a.alpha, format) == at_depth(b.alpha, format)

  top = if is_16_bit(format) { 65_535 } else { 255 }
  equals_round_alike(a.red, b.red, top)
  equals_round_alike(a.green, b.green, top)
  equals_round_alike(a.blue, b.blue, top)
  equals_round_alike(a.alpha, b.alpha, top)
}

pub proof fn its_own_format_keeps_a_pixel(sample: [u8], format: Format) {
  spec kept = converted(exact_value(sample, format), Conversion { from: format, to: format })
  claim is_rounded(sample, format, 0, kept)

  if format is :gray8 | :gray16 {
    gray = mean(color_at(sample, format, 0, :red), 1)
    equals_round_alike(kept.red, gray, if is_16_bit(format) { 65_535 } else { 255 })
  }
}

proof fn solid_row_total(
  row: [u8],
  format: Format,
  columns: Int,
  across: Axis,
  x: Int,
  sample: [u8],
  quantity: Quantity,
) {
  require every column in 0..columns { is_same_pixel(format, row, column, sample, 0) }
  decreases columns
  claim row_total(row, format, columns, across, x, quantity)
    == amount(sample, format, 0, quantity) * row_total(row, format, columns, across, x, :area)

  if columns > 0 {
    solid_row_total(row, format, columns - 1, across, x, sample, quantity)
  }
}

proof fn solid_total(
  rows: [List<u8>],
  format: Format,
  plan: Plan,
  x: Int,
  y: Int,
  sample: [u8],
  quantity: Quantity,
) {
  require is_solid(rows, format, plan.source.width, sample)
  decreases rows.size
  claim total(rows, format, plan, x, y, quantity)
    == amount(sample, format, 0, quantity) * total(rows, format, plan, x, y, :area)

  if rows.last() is some(row) {
    solid_total(rows[..rows.size - 1], format, plan, x, y, sample, quantity)
    solid_row_total(row, format, plan.source.width, plan.across, x, sample, quantity)
  }
}

proof fn visible_row_total(
  a: [u8],
  b: [u8],
  format: Format,
  columns: Int,
  across: Axis,
  x: Int,
  quantity: Quantity,
) {
  require quantity is not :plain(_), every column in 0..columns { looks_same(a, b, format, column) }
  decreases columns
  claim row_total(a, format, columns, across, x, quantity)
    == row_total(b, format, columns, across, x, quantity)

  if columns > 0 {
    visible_row_total(a, b, format, columns - 1, across, x, quantity)
    prove amount(a, format, columns - 1, quantity) == amount(b, format, columns - 1, quantity)
  }
}

proof fn visible_total(
  a: [List<u8>],
  b: [List<u8>],
  format: Format,
  plan: Plan,
  x: Int,
  y: Int,
  quantity: Quantity,
) {
  require quantity is not :plain(_), differ_only_in_hidden_colors(a, b, format, plan.source.width)
  decreases a.size
  claim total(a, format, plan, x, y, quantity) == total(b, format, plan, x, y, quantity)

  if a.size > 0 {
    last = a.size - 1
    visible_total(a[..last], b[..last], format, plan, x, y, quantity)
    visible_row_total(a[last], b[last], format, plan.source.width, plan.across, x, quantity)
  }
}

proof fn transparent_row_total(row: [u8], format: Format, columns: Int, across: Axis, x: Int) {
  require every column in 0..columns {
    if overlap(across, x, column) > 0 { alpha_at(row, format, column) == 0 }
  }

  decreases columns
  claim row_total(row, format, columns, across, x, :alpha) == 0

  if columns > 0 { transparent_row_total(row, format, columns - 1, across, x) }
}

proof fn transparent_total(rows: [List<u8>], format: Format, plan: Plan, x: Int, y: Int) {
  require is_transparent_under(rows, format, plan, x, y)
  decreases rows.size
  claim total(rows, format, plan, x, y, :alpha) == 0

  if rows.last() is some(row) {
    transparent_total(rows[..rows.size - 1], format, plan, x, y)
    if overlap(plan.down, y, rows.size - 1) > 0 {
      transparent_row_total(row, format, plan.source.width, plan.across, x)
    }
  }
}
