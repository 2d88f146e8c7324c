part of ideal_canvas

// The lemmas behind the promises about a pad.

proof fn margins_change_no_average(
  rows: [List<u8>],
  format: Format,
  pad: Plan,
  fit: Plan,
  x: Int,
  y: Int,
) {
  require pad.source == fit.source, pad.across == fit.across, pad.down == fit.down
  claim average(rows, format, pad, x, y) == average(rows, format, fit, x, y)
}

proof fn same_pixels_are_same_bytes(a: [u8], b: [u8], format: Format, width: Int) {
  require a.size == width * bytes_per_pixel(format), b.size == a.size
  require every x in 0..width { is_same_pixel(format, a, x, b, x) }
  claim a == b

  prove every at in 0..a.size { a[at] == b[at] } by {
    a_pixel_decides_its_bytes(a, b, format, at / bytes_per_pixel(format), at)
  }
}

proof fn a_pixel_decides_its_bytes(a: [u8], b: [u8], format: Format, x: Int, at: Int) {
  require 0 <= at < a.size, b.size == a.size, is_same_pixel(format, a, x, b, x)
  require x * bytes_per_pixel(format) <= at < (x + 1) * bytes_per_pixel(format)
  claim a[at] == b[at]
}
