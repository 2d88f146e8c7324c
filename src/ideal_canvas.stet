// Defines a version's rows, as its picture within any margins. Only claims use this, and it calls
// none of the code that it judges.
part proofs/ideal_canvas

import ./formats { Background, Conversion, Format }
import ./geometry { Plan }
import ./ideal {
  alpha_at, average, bytes_per_pixel, differ_only_in_hidden_colors, equals_are_rounded_alike,
  exact_value, is_ideal_row, is_rounded, is_same_pixel, is_solid, its_own_format_keeps_a_pixel,
  looks_same,
}
import ./ideal_color {
  ExactPixel, background_in, background_of, converted, only_the_background_shows,
}

// It's the background that was asked for, or else the source's top left pixel.
pub spec fn ideal_margin(first_row: [u8], conversion: Conversion) -> ExactPixel {
  if conversion.on is some(background) { return background_in(background, conversion.to) }
  converted(exact_value(first_row, conversion.from), conversion)
}

// `bytes` is `width` pixels of margin, for an image that begins with these source rows.
pub spec fn is_margin(bytes: [u8], width: Int, rows: [List<u8>], conversion: Conversion) -> Bool {
  bytes.size == width * bytes_per_pixel(conversion.to) and every x in 0..width {
    rows.first() is some(first_row)
      and is_rounded(bytes, conversion.to, x, ideal_margin(first_row, conversion))
  }
}

// Where the picture begins. Rounding down leaves any odd pixel to the right or the bottom.
pub spec fn left_of(plan: Plan) -> Int { (plan.output.width - plan.across.count) / 2 }

pub spec fn top_of(plan: Plan) -> Int { (plan.output.height - plan.down.count) / 2 }

pub spec fn is_version_row(
  output: [u8],
  rows: [List<u8>],
  conversion: Conversion,
  plan: Plan,
  y: Int,
) -> Bool {
  if y < top_of(plan) or y >= top_of(plan) + plan.down.count {
    return is_margin(output, plan.output.width, rows, conversion)
  }

  size = bytes_per_pixel(conversion.to)
  from = left_of(plan)
  to = from + plan.across.count
  output.size == plan.output.width * size
    and is_margin(output[..from * size], from, rows, conversion)
    and is_ideal_row(output[from * size..to * size], rows, conversion, plan, y - top_of(plan))
    and is_margin(output[to * size..], plan.output.width - to, rows, conversion)
}

// The promises about a pad follow from that definition.

// Within its margins, each row of a pad is the fit's row, byte for byte.
pub proof fn a_pads_picture_is_the_fit(
  pad_row: [u8],
  fit_row: [u8],
  rows: [List<u8>],
  conversion: Conversion,
  pad: Plan,
  fit: Plan,
  y: Int,
) {
  require fit.output.width == fit.across.count, fit.output.height == fit.down.count
  require pad == Plan { ..fit, output: pad.output }, 0 <= y < fit.output.height
  require is_version_row(fit_row, rows, conversion, fit, y)
  require is_version_row(pad_row, rows, conversion, pad, top_of(pad) + y)

  spec size = bytes_per_pixel(conversion.to)
  spec picture = pad_row[left_of(pad) * size..(left_of(pad) + fit.output.width) * size]
  claim picture == fit_row

  prove every x in 0..fit.output.width { is_same_pixel(conversion.to, picture, x, fit_row, x) } by {
    margins_change_no_average(rows, conversion.from, pad, fit, x, y)
  }

  same_pixels_are_same_bytes(picture, fit_row, conversion.to, fit.output.width)
}

// Without `on`, a solid color's margins are the one color that its picture is.
pub proof fn a_solid_color_fills_the_margins(
  margin: [u8],
  width: Int,
  rows: [List<u8>],
  conversion: Conversion,
  source_width: Int,
  x: Int,
  sample: [u8],
) {
  require is_margin(margin, width, rows, conversion), 0 <= x < width, conversion.on is none
  require is_solid(rows, conversion.from, source_width, sample), source_width > 0

  spec solid = exact_value(sample, conversion.from)
  claim is_rounded(margin, conversion.to, x, converted(solid, conversion))
  claim if conversion.to == conversion.from { is_same_pixel(conversion.to, margin, x, sample, 0) }

  its_own_format_keeps_a_pixel(sample, conversion.from)
}

// Whatever the hidden colors are changed to, a visible margin stays the same.
pub proof fn hidden_colors_never_show_in_margins(
  a_margin: [u8],
  a: [List<u8>],
  b_margin: [u8],
  b: [List<u8>],
  width: Int,
  conversion: Conversion,
  source_width: Int,
  x: Int,
) {
  require is_margin(a_margin, width, a, conversion), is_margin(b_margin, width, b, conversion)
  require differ_only_in_hidden_colors(a, b, conversion.from, source_width)
  require 0 <= x < width, source_width > 0
  claim looks_same(a_margin, b_margin, conversion.to, x)

  if background_of(conversion) is some(background) and alpha_at(a[0], conversion.from, 0) == 0 {
    a_transparent_corner_gives_the_background(a_margin, width, a, conversion, x, background)
    a_transparent_corner_gives_the_background(b_margin, width, b, conversion, x, background)
  }
}

// Where there's a background, as there always is without alpha, a hidden corner's margins are that.
pub proof fn a_transparent_corner_gives_the_background(
  margin: [u8],
  width: Int,
  rows: [List<u8>],
  conversion: Conversion,
  x: Int,
  background: Background,
) {
  require is_margin(margin, width, rows, conversion), 0 <= x < width
  require rows.first() is some(first_row) and alpha_at(first_row, conversion.from, 0) == 0
  require background_of(conversion) == some(background)

  spec expected = background_in(background, conversion.to)
  claim is_rounded(margin, conversion.to, x, expected)

  if conversion.on is none {
    corner = exact_value(rows[0], conversion.from)

    // With no alpha, the corner's own color counts for nothing in the blend.
    only_the_background_shows(corner, conversion, background)
    equals_are_rounded_alike(margin, conversion.to, x, converted(corner, conversion), expected)
  }
}
