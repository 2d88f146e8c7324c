// Defines how an exact pixel is converted and rounded. Only claims use this, and it calls none of
// the code that it judges.
part proofs/ideal_color

import ./formats { Background, Conversion, Format }

pub spec data Fraction { numerator: Int, denominator: Int }

spec fn fraction(numerator: Int, denominator: Int) -> Fraction {
  Fraction { numerator, denominator }
}

spec fn Fraction.times(self, other: Fraction) -> Fraction {
  fraction(@numerator * other.numerator, @denominator * other.denominator)
}

spec fn Fraction.plus(self, other: Fraction) -> Fraction {
  fraction(
    @numerator * other.denominator + other.numerator * @denominator,
    @denominator * other.denominator,
  )
}

spec fn one_minus(value: Fraction) -> Fraction {
  fraction(value.denominator - value.numerator, value.denominator)
}

// Each of these is from 0 to 1.
pub spec data ExactPixel { red: Fraction, green: Fraction, blue: Fraction, alpha: Fraction }

// The weighted mean of samples that are out of 65,535.
pub spec fn mean(total: Int, weight: Int) -> Fraction { fraction(total, 65_535 * weight) }

pub spec fn converted(pixel: ExactPixel, conversion: Conversion) -> ExactPixel {
  shown = if background_of(conversion) is some(background) {
    on_background(pixel, background)
  } else {
    pixel
  }

  if conversion.to is :gray8 | :gray16 { grayed(shown) } else { shown }
}

pub spec fn background_of(conversion: Conversion) -> Background? {
  if conversion.on is none and conversion.to is :gray8 | :gray16 | :rgb8 | :rgb16 {
    return Background { red: 255, green: 255, blue: 255 }
  }

  conversion.on
}

// The background by itself, which is opaque.
pub spec fn background_in(background: Background, format: Format) -> ExactPixel {
  (red, green, blue) = (257 * background.red, 257 * background.green, 257 * background.blue)
  gray = mean(299 * red + 587 * green + 114 * blue, 1000)
  alpha = fraction(1, 1)
  if format is :gray8 | :gray16 {
    return ExactPixel { red: gray, green: gray, blue: gray, alpha }
  }

  ExactPixel { red: mean(red, 1), green: mean(green, 1), blue: mean(blue, 1), alpha }
}

pub spec fn on_background(pixel: ExactPixel, background: Background) -> ExactPixel {
  ExactPixel {
    red: blended(pixel.red, pixel.alpha, background.red),
    green: blended(pixel.green, pixel.alpha, background.green),
    blue: blended(pixel.blue, pixel.alpha, background.blue),
    alpha: fraction(1, 1),
  }
}

pub spec fn blended(color: Fraction, alpha: Fraction, background: Int) -> Fraction {
  color.times(alpha).plus(fraction(background, 255).times(one_minus(alpha)))
}

pub spec fn grayed(pixel: ExactPixel) -> ExactPixel {
  gray = pixel.red.times(fraction(299, 1000))
    .plus(pixel.green.times(fraction(587, 1000)))
    .plus(pixel.blue.times(fraction(114, 1000)))
  ExactPixel { red: gray, green: gray, blue: gray, alpha: pixel.alpha }
}

// The nearest whole number, with a half going up.
pub spec fn rounded(numerator: Int, denominator: Int) -> Int {
  if denominator <= 0 { return 0 }
  (2 * numerator + denominator) / (2 * denominator)
}
