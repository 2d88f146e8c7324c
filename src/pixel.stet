// Reads pixels and adds them up, with each one's color counting for as much as it's opaque.
import ./formats { Format, full }
import ./geometry { Position, max_side }
import ./ideal { Color, Quantity, alpha_at, bytes_per_pixel, color_at }

// These are levels out of `full`. The color isn't premultiplied. Where alpha is 0, it's the pixel's
// hidden color.
pub data Pixel { red: u16, green: u16, blue: u16, alpha: u16 }

pub inline fn pixel_at(row: [u8], format: Format, column: Position) -> Pixel {
  proved require (column + 1) * bytes_per_pixel(format) <= row.size
  claim never panics
  claim Int(result.alpha) == alpha_at(row, format, column)
  claim every color: Color { result.color(color) == color_at(row, format, column, color) }

  at = column * format.pixel_size()
  first = level_at(row, format, at)
  if format.colors == 1 {
    return Pixel { red: first, green: first, blue: first, alpha: full }
  }

  Pixel {
    red: first,
    green: level_at(row, format, at + format.sample_size),
    blue: level_at(row, format, at + 2 * format.sample_size),
    alpha: if format.has_alpha { level_at(row, format, at + 3 * format.sample_size) } else { full },
  }
}

inline fn level_at(row: [u8], format: Format, at: Size) -> u16 {
  if format.sample_size == 1 { u16(row[at] * format.step()) } else { row.load_be16(at) }
}

pub spec fn Pixel.color(self, color: Color) -> Int {
  match color {
    :red => @red
    :green => @green
    :blue => @blue
  }
}

// Exact totals over part of one source row.
pub type Sums {
  pub readonly area: Int = 0,
  pub readonly alpha: Int = 0,

  // Each color times its alpha, so that a hidden color adds nothing.
  pub readonly red: Int = 0,
  pub readonly green: Int = 0,
  pub readonly blue: Int = 0,

  // The colors as they are, which are only used if the whole area is fully transparent.
  pub readonly plain_red: Int = 0,
  pub readonly plain_green: Int = 0,
  pub readonly plain_blue: Int = 0,
}
  claim 0 <= @alpha <= full * @area and @area <= max_side
  claim 0 <= @red <= full * @alpha and 0 <= @green <= full * @alpha and 0 <= @blue <= full * @alpha
  claim 0 <= @plain_red <= full * @area
    and 0 <= @plain_green <= full * @area
    and 0 <= @plain_blue <= full * @area

pub fn Sums.new() -> Sums { Sums {} }

pub spec fn Sums.get(self, quantity: Quantity) -> Int {
  match quantity {
    :area => @area
    :alpha => @alpha
    :weighted(:red) => @red
    :weighted(:green) => @green
    :weighted(:blue) => @blue
    :plain(:red) => @plain_red
    :plain(:green) => @plain_green
    :plain(:blue) => @plain_blue
  }
}

pub fn Sums.of(pixel: Pixel) -> Sums {
  alpha = Int(pixel.alpha)
  Sums {
    area: 1,
    alpha,
    red: pixel.red * alpha,
    green: pixel.green * alpha,
    blue: pixel.blue * alpha,
    plain_red: pixel.red,
    plain_green: pixel.green,
    plain_blue: pixel.blue,
  }
}

pub inline fn Sums.add(edit self, other: Sums, weight: Size) {
  proved require @area + other.area * weight <= max_side
  claim never panics
  claim @area == old @area + other.area * weight
  claim every quantity: Quantity {
    @get(quantity) == (old self).get(quantity) + weight * other.get(quantity)
  }

  @area += other.area * weight
  @alpha += other.alpha * weight
  @red += other.red * weight
  @green += other.green * weight
  @blue += other.blue * weight
  @plain_red += other.plain_red * weight
  @plain_green += other.plain_green * weight
  @plain_blue += other.plain_blue * weight
}
