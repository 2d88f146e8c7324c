// Averages pixels, with each one's color counting for as much as it's opaque.

// The color isn't premultiplied. Where alpha is 0, it's the pixel's hidden color.
pub data Pixel { red: u8, green: u8, blue: u8, alpha: u8 }

pub const pixel_size = 4

pub fn pixel_at(row: [u8], column: Size) -> Pixel {
  at = column * pixel_size
  Pixel { red: row[at], green: row[at + 1], blue: row[at + 2], alpha: row[at + 3] }
}

pub fn Pixel.bytes(self) -> [u8; 4] { [@red, @green, @blue, @alpha] }

// Exact totals over some area. The largest, for a white image of the largest dimensions, is
// 255 * 255 * 10^12, which is under a hundredth of what an Int holds.
pub data Sums {
  area: Int = 0,
  alpha: Int = 0,

  // Each color times its alpha, so that a hidden color adds nothing.
  red: Int = 0,
  green: Int = 0,
  blue: Int = 0,

  // The colors as they are, which are only used if the whole area is fully transparent.
  plain_red: Int = 0,
  plain_green: Int = 0,
  plain_blue: Int = 0,
}

pub fn Sums.of(pixel: Pixel) -> Sums {
  alpha = Int(pixel.alpha)
  Sums {
    area: 1,
    alpha,
    red: pixel.red * alpha,
    green: pixel.green * alpha,
    blue: pixel.blue * alpha,
    plain_red: pixel.red,
    plain_green: pixel.green,
    plain_blue: pixel.blue,
  }
}

pub inline fn Sums.add(edit self, other: Sums, weight: Int) {
  @area += other.area * weight
  @alpha += other.alpha * weight
  @red += other.red * weight
  @green += other.green * weight
  @blue += other.blue * weight
  @plain_red += other.plain_red * weight
  @plain_green += other.plain_green * weight
  @plain_blue += other.plain_blue * weight
}

pub fn Sums.average(self) -> Pixel {
  // There's nothing visible to bleed into here, and a solid color has to stay the same even if
  // it's fully transparent.
  if @alpha == 0 {
    return Pixel {
      red: nearest(@plain_red, @area),
      green: nearest(@plain_green, @area),
      blue: nearest(@plain_blue, @area),
      alpha: 0,
    }
  }

  Pixel {
    red: nearest(@red, @alpha),
    green: nearest(@green, @alpha),
    blue: nearest(@blue, @alpha),
    alpha: nearest(@alpha, @area),
  }
}

// A half is rounded up.
fn nearest(total: Int, weight: Int) -> u8 { u8((2 * total + weight) / (2 * weight)) }
