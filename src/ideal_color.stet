// Defines a pixel's exact value, and how it's rounded. Only claims use this, and it calls none of
// the code that it judges.

pub spec data Fraction { numerator: Int, denominator: Int }

// Each of these is from 0 to 1.
pub spec data ExactPixel { red: Fraction, green: Fraction, blue: Fraction, alpha: Fraction }

// The weighted mean of samples that are out of 65,535.
pub spec fn mean(total: Int, weight: Int) -> Fraction {
  Fraction { numerator: total, denominator: 65_535 * weight }
}

// The nearest whole number, with a half going up.
pub spec fn rounded(numerator: Int, denominator: Int) -> Int {
  if denominator <= 0 { return 0 }
  (2 * numerator + denominator) / (2 * denominator)
}
