// Chooses the color of a version's margins, and paints them.
import ./formats { Conversion, Format }
import ./geometry { Position }
import ./ideal { bytes_per_pixel, equals_have_the_same_samples, exact_value }
import ./ideal_canvas { ideal_margin }
import ./ideal_color { converted, equals_convert_alike }
import ./pixel { Pixel, Sums, pixel_at }
import ./totals { Totals }

pub fn color_for(first_row: [u8], conversion: Conversion) -> Pixel {
  proved require first_row.size >= conversion.from.pixel_size
  claim result.is_of(conversion.to)
  claim result.is_nearest_to(ideal_margin(first_row, conversion), conversion.to)

  on = conversion.on else return first_pixel(first_row, conversion)
  first_pixel([on.red, on.green, on.blue], Conversion { from: :rgb8, to: conversion.to })
}

// This is converted as the picture's pixels are, so that dropping alpha can't show a hidden color.
fn first_pixel(row: [u8], conversion: Conversion) -> Pixel {
  proved require row.size >= conversion.from.pixel_size
  claim result.is_of(conversion.to)
  claim result.is_nearest_to(
    converted(exact_value(row, conversion.from), conversion),
    conversion.to,
  )

  var totals = Totals()
  totals.add(Sums.of(pixel_at(row, conversion.from, 0)).in_levels(conversion.from), 1)
  spec exact = exact_value(row, conversion.from)
  prove totals.average().equals(exact)
  proof equals_convert_alike(totals.average(), exact, conversion)
  proof equals_have_the_same_samples(
    converted(totals.average(), conversion),
    converted(exact, conversion),
    conversion.to,
  )
  totals.pixel(conversion)
}

pub fn painted(color: Pixel, format: Format, width: Position) -> List<u8> {
  proved require color.is_of(format)
  claim result.size == width * bytes_per_pixel(format)
  claim every x in 0..width { color.is_at(result, format, x) }

  var bytes = List<u8>()
  bytes.reserve(width * format.pixel_size)
  for x in 0..width {
    invariant bytes.size == x * bytes_per_pixel(format)
    invariant every done in 0..x { color.is_at(bytes, format, done) }

    color.append_to(format, edit bytes)
  }

  bytes
}
