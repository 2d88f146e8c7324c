part of ideal_color

// The algebra that brings a converted pixel's fractions over small denominators.

pub spec fn Fraction.equals(self, other: Fraction) -> Bool {
  @denominator > 0
    and other.denominator > 0
    and @numerator * other.denominator == other.numerator * @denominator
}

pub spec fn ExactPixel.equals(self, other: ExactPixel) -> Bool {
  @red.equals(other.red)
    and @green.equals(other.green)
    and @blue.equals(other.blue)
    and @alpha.equals(other.alpha)
}

pub proof fn equals_round_alike(a: Fraction, b: Fraction, top: Int) {
  require a.equals(b), top > 0
  claim rounded(top * a.numerator, a.denominator) == rounded(top * b.numerator, b.denominator)

  a_above = 2 * top * a.numerator + a.denominator
  b_above = 2 * top * b.numerator + b.denominator
  if b_above >= 0 {
    equal_quotients(a_above, 2 * a.denominator, b_above, 2 * b.denominator)
  } else {
    equal_quotients(-a_above, 2 * a.denominator, -b_above, 2 * b.denominator)
  }
}

proof fn equal_quotients(a: Int, b: Int, c: Int, d: Int) {
  require b > 0, c >= 0, d > 0, a * d == c * b
  claim a / b == c / d

  whole = c / d
  prove whole * d * b <= c * b < (whole + 1) * d * b
}

pub proof fn blended_mean(color: Int, alpha: Int, area: Int, background: Int) {
  require area > 0, alpha >= 0
  claim if alpha == 0 {
    blended(mean(color, area), mean(0, area), background)
      .equals(mean(257 * background * 65_535 * area, 65_535 * area))
  } else {
    blended(mean(color, alpha), mean(alpha, area), background)
      .equals(mean(color + 257 * background * (65_535 * area - alpha), 65_535 * area))
  }
}

pub proof fn grayed_mean(pixel: ExactPixel, red: Int, green: Int, blue: Int, weight: Int) {
  require pixel.red.equals(mean(red, weight)),
    pixel.green.equals(mean(green, weight)),
    pixel.blue.equals(mean(blue, weight))
  claim grayed(pixel).red.equals(mean(299 * red + 587 * green + 114 * blue, 1000 * weight))
}

pub proof fn equals_convert_alike(a: ExactPixel, b: ExactPixel, conversion: Conversion) {
  require a.equals(b)
  claim converted(a, conversion).equals(converted(b, conversion))

  // Each step of a conversion only adds and multiplies, which keeps equal fractions equal.
  equals_gray_alike(a, b)
  if background_of(conversion) is some(background) {
    equals_blend_alike(a.red, b.red, a.alpha, b.alpha, background.red)
    equals_blend_alike(a.green, b.green, a.alpha, b.alpha, background.green)
    equals_blend_alike(a.blue, b.blue, a.alpha, b.alpha, background.blue)
    equals_gray_alike(on_background(a, background), on_background(b, background))
  }
}

proof fn equals_blend_alike(
  a: Fraction,
  b: Fraction,
  a_alpha: Fraction,
  b_alpha: Fraction,
  background: Int,
) {
  require a.equals(b), a_alpha.equals(b_alpha)
  claim blended(a, a_alpha, background).equals(blended(b, b_alpha, background))

  behind = fraction(background, 255)
  equals_combine_alike(a, b, a_alpha, b_alpha)
  equals_combine_alike(behind, behind, one_minus(a_alpha), one_minus(b_alpha))
  equals_combine_alike(
    a.times(a_alpha),
    b.times(b_alpha),
    behind.times(one_minus(a_alpha)),
    behind.times(one_minus(b_alpha)),
  )
}

proof fn equals_gray_alike(a: ExactPixel, b: ExactPixel) {
  require a.equals(b)
  claim grayed(a).equals(grayed(b))

  (red, green, blue) = (fraction(299, 1000), fraction(587, 1000), fraction(114, 1000))
  equals_combine_alike(
    a.red.times(red),
    b.red.times(red),
    a.green.times(green),
    b.green.times(green),
  )
  equals_combine_alike(
    a.red.times(red).plus(a.green.times(green)),
    b.red.times(red).plus(b.green.times(green)),
    a.blue.times(blue),
    b.blue.times(blue),
  )
}

proof fn equals_combine_alike(a: Fraction, b: Fraction, c: Fraction, d: Fraction) {
  require a.equals(b), c.equals(d)
  claim a.times(c).equals(b.times(d)) and a.plus(c).equals(b.plus(d))
}

spec fn ExactPixel.has_positive_denominators(self) -> Bool {
  @red.denominator > 0
    and @green.denominator > 0
    and @blue.denominator > 0
    and @alpha.denominator > 0
}

// A color with no alpha counts for nothing in the blend. Its denominators still end up in the
// blend's, and a fraction only `equals` another if those are positive.
pub proof fn only_the_background_shows(
  pixel: ExactPixel,
  conversion: Conversion,
  background: Background,
) {
  require pixel.has_positive_denominators(),
    pixel.alpha.numerator == 0,
    background_of(conversion) == some(background)
  claim converted(pixel, conversion).equals(background_in(background, conversion.to))

  shown = on_background(pixel, background)
  prove shown.equals(background_in(background, :rgb16))
  grayed_mean(shown, 257 * background.red, 257 * background.green, 257 * background.blue, 1)
}
