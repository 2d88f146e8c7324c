// Averages pixels, with each one's color counting for as much as it's opaque.
import ./geometry { max_side }
import ./ideal { Color, Quantity, color_at, rounded }

// The color isn't premultiplied. Where alpha is 0, it's the pixel's hidden color.
pub data Pixel { red: u8, green: u8, blue: u8, alpha: u8 }

pub const pixel_size = 4

pub fn pixel_at(row: [u8], column: Size) -> Pixel {
  proved require (column + 1) * pixel_size <= row.size

  at = column * pixel_size
  Pixel { red: row[at], green: row[at + 1], blue: row[at + 2], alpha: row[at + 3] }
}

pub fn Pixel.append_to(self, edit row: List<u8>) {
  claim row == old row + [@red, @green, @blue, @alpha]
  claim if (old row).size % 4 == 0 {
    every color: Color { color_at(row, (old row).size / 4, color) == @color(color) }
  }

  row.extend([@red, @green, @blue, @alpha])
}

pub spec fn Pixel.color(self, color: Color) -> Int {
  match color {
    :red => @red
    :green => @green
    :blue => @blue
  }
}

// 255 * 255 times this is under a hundredth of what an Int holds.
const max_area = max_side * max_side

// Exact totals over some area.
pub type Sums {
  pub readonly area: Int = 0,
  alpha: Int = 0,

  // Each color times its alpha, so that a hidden color adds nothing.
  red: Int = 0,
  green: Int = 0,
  blue: Int = 0,

  // The colors as they are, which are only used if the whole area is fully transparent.
  plain_red: Int = 0,
  plain_green: Int = 0,
  plain_blue: Int = 0,
}
  claim 0 <= @alpha <= 255 * @area
  claim 0 <= @red <= 255 * @alpha and 0 <= @green <= 255 * @alpha and 0 <= @blue <= 255 * @alpha
  claim 0 <= @plain_red <= 255 * @area
    and 0 <= @plain_green <= 255 * @area
    and 0 <= @plain_blue <= 255 * @area

pub fn Sums.new() -> Sums { Sums {} }

pub spec fn Sums.get(self, quantity: Quantity) -> Int {
  match quantity {
    :area => @area
    :alpha => @alpha
    :weighted(:red) => @red
    :weighted(:green) => @green
    :weighted(:blue) => @blue
    :plain(:red) => @plain_red
    :plain(:green) => @plain_green
    :plain(:blue) => @plain_blue
  }
}

pub fn Sums.of(pixel: Pixel) -> Sums {
  alpha = Int(pixel.alpha)
  Sums {
    area: 1,
    alpha,
    red: pixel.red * alpha,
    green: pixel.green * alpha,
    blue: pixel.blue * alpha,
    plain_red: pixel.red,
    plain_green: pixel.green,
    plain_blue: pixel.blue,
  }
}

pub inline fn Sums.add(edit self, other: Sums, weight: Size) {
  proved require @area + other.area * weight <= max_area
  claim never panics
  claim @area == old @area + other.area * weight
  claim every quantity: Quantity {
    @get(quantity) == (old self).get(quantity) + weight * other.get(quantity)
  }

  @area += other.area * weight
  @alpha += other.alpha * weight
  @red += other.red * weight
  @green += other.green * weight
  @blue += other.blue * weight
  @plain_red += other.plain_red * weight
  @plain_green += other.plain_green * weight
  @plain_blue += other.plain_blue * weight
}

pub fn Sums.average(self) -> Pixel {
  proved require 0 < @area <= max_area
  claim never panics
  claim Int(result.alpha) == rounded(@alpha, @area)
  claim every color: Color {
    result.color(color)
      == if @alpha != 0 {
        rounded(@get(:weighted(color)), @alpha)
      } else {
        rounded(@get(:plain(color)), @area)
      }
  }

  // There's nothing visible to bleed into here, and a solid color has to stay the same even if
  // it's fully transparent.
  if @alpha == 0 {
    return Pixel {
      red: nearest(@plain_red, @area),
      green: nearest(@plain_green, @area),
      blue: nearest(@plain_blue, @area),
      alpha: 0,
    }
  }

  Pixel {
    red: nearest(@red, @alpha),
    green: nearest(@green, @alpha),
    blue: nearest(@blue, @alpha),
    alpha: nearest(@alpha, @area),
  }
}

// A half is rounded up.
fn nearest(total: Int, weight: Int) -> u8 { u8((2 * total + weight) / (2 * weight)) }
