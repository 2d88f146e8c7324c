// Defines a version's rows, as its picture within any margins. Only claims use this, and it calls
// none of the code that it judges.
part proofs/ideal_canvas

import ./formats { Conversion, Format }
import ./geometry { Plan }
import ./ideal {
  Quantity, average, bytes_per_pixel, exact_value, is_ideal_row, is_rounded, is_same_pixel, total,
}
import ./ideal_color { ExactPixel, background_in, converted }

// It's the background that was asked for, or else the source's top left pixel.
pub spec fn ideal_margin(first_row: [u8], conversion: Conversion) -> ExactPixel {
  if conversion.on is some(background) { return background_in(background, conversion.to) }
  converted(exact_value(first_row, conversion.from), conversion)
}

// `bytes` is `width` pixels of margin, for an image that begins with these source rows.
pub spec fn is_margin(bytes: [u8], width: Int, rows: [List<u8>], conversion: Conversion) -> Bool {
  bytes.size == width * bytes_per_pixel(conversion.to) and every x in 0..width {
    rows.first() is some(first_row)
      and is_rounded(bytes, conversion.to, x, ideal_margin(first_row, conversion))
  }
}

// Where the picture begins. Rounding down leaves any odd pixel to the right or the bottom.
pub spec fn left_of(plan: Plan) -> Int { (plan.output.width - plan.across.count) / 2 }

pub spec fn top_of(plan: Plan) -> Int { (plan.output.height - plan.down.count) / 2 }

pub spec fn is_version_row(
  output: [u8],
  rows: [List<u8>],
  conversion: Conversion,
  plan: Plan,
  y: Int,
) -> Bool {
  if y < top_of(plan) or y >= top_of(plan) + plan.down.count {
    return is_margin(output, plan.output.width, rows, conversion)
  }

  size = bytes_per_pixel(conversion.to)
  from = left_of(plan)
  to = from + plan.across.count
  output.size == plan.output.width * size
    and is_margin(output[..from * size], from, rows, conversion)
    and is_ideal_row(output[from * size..to * size], rows, conversion, plan, y - top_of(plan))
    and is_margin(output[to * size..], plan.output.width - to, rows, conversion)
}

// The promises about a pad follow from that definition.

// Within its margins, each row of a pad is the fit's row, byte for byte.
pub proof fn a_pads_picture_is_the_fit(
  pad_row: [u8],
  fit_row: [u8],
  rows: [List<u8>],
  conversion: Conversion,
  pad: Plan,
  fit: Plan,
  y: Int,
) {
  require fit.output.width == fit.across.count, fit.output.height == fit.down.count
  require pad == Plan { ..fit, output: pad.output }, 0 <= y < fit.output.height
  require is_version_row(fit_row, rows, conversion, fit, y)
  require is_version_row(pad_row, rows, conversion, pad, top_of(pad) + y)

  spec size = bytes_per_pixel(conversion.to)
  spec picture = pad_row[left_of(pad) * size..(left_of(pad) + fit.output.width) * size]
  claim picture == fit_row

  prove every x in 0..fit.output.width { is_same_pixel(conversion.to, picture, x, fit_row, x) } by {
    margins_change_no_average(rows, conversion.from, pad, fit, x, y)
  }

  same_pixels_are_same_bytes(picture, fit_row, conversion.to, fit.output.width)
}
