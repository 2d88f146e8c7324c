part of totals

// The lemmas that tie the rounding of totals to that of the fractions in ideal_color.stet.

spec fn Totals.rounds_to(self, pixel: Pixel, format: Format) -> Bool {
  weight = weight_of(@area, @alpha) * format.step()
  (not format.has_alpha or pixel.alpha == rounded(@alpha, @area * format.step()))
    and if format.colors == 1 {
      pixel.red == rounded(299 * @red + 587 * @green + 114 * @blue, 1000 * weight)
    } else {
      pixel.red == rounded(@red, weight)
        and pixel.green == rounded(@green, weight)
        and pixel.blue == rounded(@blue, weight)
    }
}

spec fn is_rounded_as(value: Fraction, total: Int, weight: Int, format: Format) -> Bool {
  at_depth(value, format) == rounded(total, weight * format.step()) * format.step()
}

proof fn rounding_a_mean(value: Fraction, total: Int, weight: Int, format: Format) {
  require value.equals(mean(total, weight)), total >= 0
  claim is_rounded_as(value, total, weight, format)

  top = if format.sample_size == 1 { 255 } else { 65_535 }
  equals_round_alike(
    Fraction { numerator: top * value.numerator, denominator: value.denominator },
    Fraction { numerator: total, denominator: weight * format.step() },
    1,
  )
}

proof fn rounding_the_average(totals: Totals, exact: ExactPixel, format: Format) {
  require exact.equals(totals.average())

  spec weight = weight_of(totals.area, totals.alpha)
  spec gray = 299 * totals.red + 587 * totals.green + 114 * totals.blue
  claim is_rounded_as(exact.red, totals.red, weight, format)
  claim is_rounded_as(exact.green, totals.green, weight, format)
  claim is_rounded_as(exact.blue, totals.blue, weight, format)
  claim is_rounded_as(exact.alpha, totals.alpha, totals.area, format)
  claim is_rounded_as(grayed(exact).red, gray, 1000 * weight, format)
  claim if totals.alpha == full * totals.area { at_depth(exact.alpha, format) == full }

  // Each sample is a mean of the totals, and so is the gray.
  rounding_a_mean(exact.red, totals.red, weight, format)
  rounding_a_mean(exact.green, totals.green, weight, format)
  rounding_a_mean(exact.blue, totals.blue, weight, format)
  rounding_a_mean(exact.alpha, totals.alpha, totals.area, format)
  grayed_mean(exact, totals.red, totals.green, totals.blue, weight)
  rounding_a_mean(grayed(exact).red, gray, 1000 * weight, format)
}
