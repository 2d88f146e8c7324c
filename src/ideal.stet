// Defines what each pixel of a version should be. Only claims use this, and it calls none of the
// code that it judges.
part proofs/ideal

import ./formats { Background, Conversion, Format }
import ./geometry { Axis, Plan }
import ./ideal_color {
  ExactPixel, Fraction, background_of, background_in, converted, equals_convert_alike,
  equals_round_alike, mean, only_the_background_shows, rounded,
}

// Where each color is among a pixel's samples, unless it's gray.
pub table Color | offset: Int {
  red           | 0
  green         | 1
  blue          | 2
}

pub spec fn bytes_per_pixel(format: Format) -> Int {
  match format {
    :gray8 => 1
    :gray16 => 2
    :rgb8 => 3
    :rgb16 => 6
    :rgba8 => 4
    :rgba16 => 8
  }
}

spec fn is_16_bit(format: Format) -> Bool { format is :gray16 | :rgb16 | :rgba16 }

spec fn byte_at(row: [u8], at: Int) -> Int { row.get(at) else 0 }

// One of a pixel's samples, out of 65,535.
spec fn sample_at(row: [u8], format: Format, column: Int, sample: Int) -> Int {
  at = column * bytes_per_pixel(format)
  if is_16_bit(format) {
    256 * byte_at(row, at + 2 * sample) + byte_at(row, at + 2 * sample + 1)
  } else {
    257 * byte_at(row, at + sample)
  }
}

pub spec fn color_at(row: [u8], format: Format, column: Int, color: Color) -> Int {
  sample_at(row, format, column, if format is :gray8 | :gray16 { 0 } else { color.offset })
}

pub spec fn alpha_at(row: [u8], format: Format, column: Int) -> Int {
  if format is :rgba8 | :rgba16 { sample_at(row, format, column, 3) } else { 65_535 }
}

// What is added up over the area under a picture pixel.
pub type Quantity = area | alpha | weighted(Color) | plain(Color)

pub spec fn amount(row: [u8], format: Format, column: Int, quantity: Quantity) -> Int {
  match quantity {
    :area => 1
    :alpha => alpha_at(row, format, column)
    :weighted(color) => color_at(row, format, column, color) * alpha_at(row, format, column)
    :plain(color) => color_at(row, format, column, color)
  }
}

// How much of a source pixel lies under a picture pixel, along one axis. A source pixel is `count`
// units long, and a picture pixel is `length` units long.
pub spec fn overlap(axis: Axis, index: Int, source: Int) -> Int {
  from = max((source - axis.start) * axis.count, index * axis.length)
  to = min((source - axis.start + 1) * axis.count, (index + 1) * axis.length)
  max(to - from, 0)
}

// What a row's first `columns` pixels give to picture column `x`.
pub spec fn row_total(
  row: [u8],
  format: Format,
  columns: Int,
  across: Axis,
  x: Int,
  quantity: Quantity,
) -> Int {
  if columns <= 0 { return 0 }
  row_total(row, format, columns - 1, across, x, quantity)
    + overlap(across, x, columns - 1) * amount(row, format, columns - 1, quantity)
}

// What the source's first rows give to the picture pixel at `x` and `y`.
pub spec fn total(
  rows: [List<u8>],
  format: Format,
  plan: Plan,
  x: Int,
  y: Int,
  quantity: Quantity,
) -> Int {
  row = rows.last() else return 0
  total(rows[..rows.size - 1], format, plan, x, y, quantity)
    + overlap(plan.down, y, rows.size - 1) * row_total(
      row, format, plan.source.width, plan.across, x, quantity,
    )
}

// The average of the area under a picture pixel.
pub spec fn average(rows: [List<u8>], format: Format, plan: Plan, x: Int, y: Int) -> ExactPixel {
  ExactPixel {
    red: average_color(rows, format, plan, x, y, :red),
    green: average_color(rows, format, plan, x, y, :green),
    blue: average_color(rows, format, plan, x, y, :blue),
    alpha: mean(total(rows, format, plan, x, y, :alpha), total(rows, format, plan, x, y, :area)),
  }
}

spec fn average_color(
  rows: [List<u8>],
  format: Format,
  plan: Plan,
  x: Int,
  y: Int,
  color: Color,
) -> Fraction {
  alpha = total(rows, format, plan, x, y, :alpha)
  if alpha != 0 {
    return mean(total(rows, format, plan, x, y, :weighted(color)), alpha)
  }

  mean(total(rows, format, plan, x, y, :plain(color)), total(rows, format, plan, x, y, :area))
}

// The nearest value at the format's depth, out of 65,535.
pub spec fn at_depth(value: Fraction, format: Format) -> Int {
  if is_16_bit(format) {
    rounded(65_535 * value.numerator, value.denominator)
  } else {
    257 * rounded(255 * value.numerator, value.denominator)
  }
}

pub spec fn is_rounded(output: [u8], format: Format, x: Int, exact: ExactPixel) -> Bool {
  color_at(output, format, x, :red) == at_depth(exact.red, format)
    and color_at(output, format, x, :green) == at_depth(exact.green, format)
    and color_at(output, format, x, :blue) == at_depth(exact.blue, format)
    and alpha_at(output, format, x) == at_depth(exact.alpha, format)
}

// Every pixel of `output` is the average of the area under it, converted and then rounded, and all
// of that area is in `rows`.
pub spec fn is_ideal_row(
  output: [u8],
  rows: [List<u8>],
  conversion: Conversion,
  plan: Plan,
  y: Int,
) -> Bool {
  every x in 0..plan.across.count { is_ideal_pixel(output, rows, conversion, plan, x, y) }
}

pub spec fn is_ideal_pixel(
  output: [u8],
  rows: [List<u8>],
  conversion: Conversion,
  plan: Plan,
  x: Int,
  y: Int,
) -> Bool {
  exact = converted(average(rows, conversion.from, plan, x, y), conversion)
  total(rows, conversion.from, plan, x, y, :area) == plan.across.length * plan.down.length
    and is_rounded(output, conversion.to, x, exact)
}

// The promises about color follow from that definition.

pub spec fn is_solid(rows: [List<u8>], format: Format, width: Int, sample: [u8]) -> Bool {
  every row in rows {
    every column in 0..width { is_same_pixel(format, row, column, sample, 0) }
  }
}

pub spec fn is_same_pixel(format: Format, a: [u8], a_column: Int, b: [u8], b_column: Int) -> Bool {
  alpha_at(a, format, a_column) == alpha_at(b, format, b_column) and every color: Color {
    color_at(a, format, a_column, color) == color_at(b, format, b_column, color)
  }
}

// If every source pixel is `sample`, so is every picture pixel, even if it's fully transparent.
pub proof fn a_solid_color_stays(
  output: [u8],
  rows: [List<u8>],
  format: Format,
  plan: Plan,
  x: Int,
  y: Int,
  sample: [u8],
) {
  require is_ideal_pixel(output, rows, Conversion { from: format, to: format }, plan, x, y),
    is_solid(rows, format, plan.source.width, sample)
  claim is_same_pixel(format, output, x, sample, 0)

  unchanged = Conversion { from: format, to: format }
  a_solid_color_becomes_one_color(output, rows, unchanged, plan, x, y, sample)
  its_own_format_keeps_a_pixel(sample, format)
}

// The first pixel of `sample`.
pub spec fn exact_value(sample: [u8], format: Format) -> ExactPixel {
  ExactPixel {
    red: mean(color_at(sample, format, 0, :red), 1),
    green: mean(color_at(sample, format, 0, :green), 1),
    blue: mean(color_at(sample, format, 0, :blue), 1),
    alpha: mean(alpha_at(sample, format, 0), 1),
  }
}

// What a solid color is converted to doesn't depend on the version's size, or on the place in it.
pub proof fn a_solid_color_becomes_one_color(
  output: [u8],
  rows: [List<u8>],
  conversion: Conversion,
  plan: Plan,
  x: Int,
  y: Int,
  sample: [u8],
) {
  require is_ideal_pixel(output, rows, conversion, plan, x, y)
  require is_solid(rows, conversion.from, plan.source.width, sample)
  claim is_rounded(
    output,
    conversion.to,
    x,
    converted(exact_value(sample, conversion.from), conversion),
  )

  averaged = average(rows, conversion.from, plan, x, y)
  solid = exact_value(sample, conversion.from)
  solid_average(rows, conversion.from, plan, x, y, sample)
  equals_convert_alike(averaged, solid, conversion)
  equals_are_rounded_alike(
    output,
    conversion.to,
    x,
    converted(averaged, conversion),
    converted(solid, conversion),
  )
}

// The pixels are the same, or both are fully transparent.
pub spec fn looks_same(a: [u8], b: [u8], format: Format, column: Int) -> Bool {
  is_same_pixel(format, a, column, b, column)
    or (alpha_at(a, format, column) == 0 and alpha_at(b, format, column) == 0)
}

pub spec fn differ_only_in_hidden_colors(
  a: [List<u8>],
  b: [List<u8>],
  format: Format,
  width: Int,
) -> Bool {
  a.size == b.size and every y in 0..a.size {
    every column in 0..width { looks_same(a[y], b[y], format, column) }
  }
}

// Whatever the hidden colors are changed to, every visible picture pixel stays the same.
pub proof fn hidden_colors_never_show(
  a_output: [u8],
  a: [List<u8>],
  b_output: [u8],
  b: [List<u8>],
  conversion: Conversion,
  plan: Plan,
  x: Int,
  y: Int,
) {
  require is_ideal_pixel(a_output, a, conversion, plan, x, y),
    is_ideal_pixel(b_output, b, conversion, plan, x, y)
  require differ_only_in_hidden_colors(a, b, conversion.from, plan.source.width)
  claim looks_same(a_output, b_output, conversion.to, x)

  visible_total(a, b, conversion.from, plan, x, y, :alpha)
  prove every color: Color {
    total(a, conversion.from, plan, x, y, :weighted(color))
      == total(b, conversion.from, plan, x, y, :weighted(color))
  } by {
    visible_total(a, b, conversion.from, plan, x, y, :weighted(color))
  }
}

// Every source pixel that lies under that picture pixel, even in part, is fully transparent.
pub spec fn is_transparent_under(
  rows: [List<u8>],
  format: Format,
  plan: Plan,
  x: Int,
  y: Int,
) -> Bool {
  every source_y in 0..rows.size {
    if overlap(plan.down, y, source_y) > 0 {
      every column in 0..plan.source.width {
        if overlap(plan.across, x, column) > 0 { alpha_at(rows[source_y], format, column) == 0 }
      }
    }
  }
}

// Such a pixel is what an opaque one of the background's color would be, whatever colors it hides.
pub proof fn a_transparent_area_is_the_background(
  output: [u8],
  rows: [List<u8>],
  conversion: Conversion,
  plan: Plan,
  x: Int,
  y: Int,
  background: Background,
) {
  require is_ideal_pixel(output, rows, conversion, plan, x, y)
  require is_transparent_under(rows, conversion.from, plan, x, y)
  require background_of(conversion) == some(background)

  spec to = conversion.to
  spec gray = 299 * background.red + 587 * background.green + 114 * background.blue
  claim alpha_at(output, to, x) == 65_535
  claim if to is :gray8 | :gray16 {
    color_at(output, to, x, :red) == at_depth(mean(257 * gray, 1000), to)
  } else {
    color_at(output, to, x, :red) == 257 * background.red
      and color_at(output, to, x, :green) == 257 * background.green
      and color_at(output, to, x, :blue) == 257 * background.blue
  }

  transparent_total(rows, conversion.from, plan, x, y)
  averaged = average(rows, conversion.from, plan, x, y)
  only_the_background_shows(averaged, conversion, background)
  equals_are_rounded_alike(
    output,
    to,
    x,
    converted(averaged, conversion),
    background_in(background, to),
  )
}
