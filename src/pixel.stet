// Adds up pixels, with each one's color counting for as much as it's opaque.
import ./geometry { max_side }
import ./ideal { Color, Quantity, color_at }

// The color isn't premultiplied. Where alpha is 0, it's the pixel's hidden color.
pub data Pixel { red: u8, green: u8, blue: u8, alpha: u8 }

pub const pixel_size = 4

pub fn pixel_at(row: [u8], column: Size) -> Pixel {
  proved require (column + 1) * pixel_size <= row.size

  at = column * pixel_size
  Pixel { red: row[at], green: row[at + 1], blue: row[at + 2], alpha: row[at + 3] }
}

pub fn Pixel.append_to(self, edit row: List<u8>) {
  claim row == old row + [@red, @green, @blue, @alpha]
  claim if (old row).size % 4 == 0 {
    every color: Color { color_at(row, (old row).size / 4, color) == @color(color) }
  }

  row.extend([@red, @green, @blue, @alpha])
}

pub spec fn Pixel.color(self, color: Color) -> Int {
  match color {
    :red => @red
    :green => @green
    :blue => @blue
  }
}

// Exact totals over part of one source row.
pub type Sums {
  pub readonly area: Int = 0,
  pub readonly alpha: Int = 0,

  // Each color times its alpha, so that a hidden color adds nothing.
  pub readonly red: Int = 0,
  pub readonly green: Int = 0,
  pub readonly blue: Int = 0,

  // The colors as they are, which are only used if the whole area is fully transparent.
  pub readonly plain_red: Int = 0,
  pub readonly plain_green: Int = 0,
  pub readonly plain_blue: Int = 0,
}
  claim 0 <= @alpha <= 255 * @area and @area <= max_side
  claim 0 <= @red <= 255 * @alpha and 0 <= @green <= 255 * @alpha and 0 <= @blue <= 255 * @alpha
  claim 0 <= @plain_red <= 255 * @area
    and 0 <= @plain_green <= 255 * @area
    and 0 <= @plain_blue <= 255 * @area

pub fn Sums.new() -> Sums { Sums {} }

pub spec fn Sums.get(self, quantity: Quantity) -> Int {
  match quantity {
    :area => @area
    :alpha => @alpha
    :weighted(:red) => @red
    :weighted(:green) => @green
    :weighted(:blue) => @blue
    :plain(:red) => @plain_red
    :plain(:green) => @plain_green
    :plain(:blue) => @plain_blue
  }
}

pub fn Sums.of(pixel: Pixel) -> Sums {
  alpha = Int(pixel.alpha)
  Sums {
    area: 1,
    alpha,
    red: pixel.red * alpha,
    green: pixel.green * alpha,
    blue: pixel.blue * alpha,
    plain_red: pixel.red,
    plain_green: pixel.green,
    plain_blue: pixel.blue,
  }
}

pub inline fn Sums.add(edit self, other: Sums, weight: Size) {
  proved require @area + other.area * weight <= max_side
  claim never panics
  claim @area == old @area + other.area * weight
  claim every quantity: Quantity {
    @get(quantity) == (old self).get(quantity) + weight * other.get(quantity)
  }

  @area += other.area * weight
  @alpha += other.alpha * weight
  @red += other.red * weight
  @green += other.green * weight
  @blue += other.blue * weight
  @plain_red += other.plain_red * weight
  @plain_green += other.plain_green * weight
  @plain_blue += other.plain_blue * weight
}
