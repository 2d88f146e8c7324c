// Reads, writes and adds up pixels, with each one's color counting for as much as it's opaque.
import ./formats { Format, full }
import ./geometry { Position, max_side }
import ./ideal { Color, Quantity, alpha_at, at_depth, color_at }
import ./ideal_color { ExactPixel }

// These are samples at some format's depth. The color isn't premultiplied. Where alpha is 0, it's
// the pixel's hidden color.
pub data Pixel { red: u16, green: u16, blue: u16, alpha: u16 }

pub inline fn pixel_at(row: [u8], format: Format, column: Position) -> Pixel {
  proved require (column + 1) * format.pixel_size <= row.size
  claim never panics
  claim result.alpha * format.alpha_step() == alpha_at(row, format, column)
  claim every color: Color {
    result.color(color) * format.step() == color_at(row, format, column, color)
  }

  at = column * format.pixel_size
  bytes = row[at..at + format.pixel_size]
  first = sample_of(bytes, format, 0)
  if format.colors == 1 {
    return Pixel { red: first, green: first, blue: first, alpha: 1 }
  }

  Pixel {
    red: first,
    green: sample_of(bytes, format, 1),
    blue: sample_of(bytes, format, 2),
    alpha: if format.has_alpha { sample_of(bytes, format, 3) } else { 1 },
  }
}

inline fn sample_of(bytes: [u8], format: Format, index: Size) -> u16 {
  if format.sample_size == 1 { bytes[index] } else { bytes.load_be16(2 * index) }
}

// A gray format keeps the red.
pub inline fn Pixel.append_to(self, format: Format, edit row: List<u8>) {
  match format {
    :gray8 => row.push(u8(@red))
    :rgb8 => row.extend([u8(@red), u8(@green), u8(@blue)])
    :rgba8 => row.extend([u8(@red), u8(@green), u8(@blue), u8(@alpha)])
    :gray16 => row.put_be16(@red)
    :rgb16 | :rgba16 => {
      row.put_be16(@red)
      row.put_be16(@green)
      row.put_be16(@blue)
      if format.has_alpha { row.put_be16(@alpha) }
    }
  }
}

pub spec fn Pixel.color(self, color: Color) -> Int {
  match color {
    :red => @red
    :green => @green
    :blue => @blue
  }
}

pub spec fn Pixel.is_nearest_to(self, exact: ExactPixel, format: Format) -> Bool {
  @red * format.step() == at_depth(exact.red, format)
    and @green * format.step() == at_depth(exact.green, format)
    and @blue * format.step() == at_depth(exact.blue, format)
    and @alpha * format.alpha_step() == at_depth(exact.alpha, format)
}

// Exact totals over part of one source row.
pub type Sums {
  pub readonly area: Int = 0,
  pub readonly alpha: Int = 0,

  // Each color times its alpha, so that a hidden color adds nothing.
  pub readonly red: Int = 0,
  pub readonly green: Int = 0,
  pub readonly blue: Int = 0,

  // The colors as they are, which are only used if the whole area is fully transparent.
  pub readonly plain_red: Int = 0,
  pub readonly plain_green: Int = 0,
  pub readonly plain_blue: Int = 0,
}
  claim 0 <= @alpha <= full * @area and @area <= max_side
  claim 0 <= @red <= full * @alpha and 0 <= @green <= full * @alpha and 0 <= @blue <= full * @alpha
  claim 0 <= @plain_red <= full * @area
    and 0 <= @plain_green <= full * @area
    and 0 <= @plain_blue <= full * @area

pub fn Sums.new() -> Sums { Sums {} }

pub spec fn Sums.get(self, quantity: Quantity) -> Int {
  match quantity {
    :area => @area
    :alpha => @alpha
    :weighted(:red) => @red
    :weighted(:green) => @green
    :weighted(:blue) => @blue
    :plain(:red) => @plain_red
    :plain(:green) => @plain_green
    :plain(:blue) => @plain_blue
  }
}

pub fn Sums.of(pixel: Pixel) -> Sums {
  alpha = Int(pixel.alpha)
  Sums {
    area: 1,
    alpha,
    red: pixel.red * alpha,
    green: pixel.green * alpha,
    blue: pixel.blue * alpha,
    plain_red: pixel.red,
    plain_green: pixel.green,
    plain_blue: pixel.blue,
  }
}

pub inline fn Sums.add(edit self, other: Sums, weight: Position) {
  proved require @area + other.area * weight <= max_side
  claim never panics
  claim @area == old @area + other.area * weight
  claim every quantity: Quantity {
    @get(quantity) == (old self).get(quantity) + weight * other.get(quantity)
  }

  @area += other.area * weight
  @alpha += other.alpha * weight
  @red += other.red * weight
  @green += other.green * weight
  @blue += other.blue * weight
  @plain_red += other.plain_red * weight
  @plain_green += other.plain_green * weight
  @plain_blue += other.plain_blue * weight
}

// Turns sums of a format's samples into sums of levels, which is quicker than turning each sample.
pub inline fn Sums.in_levels(self, format: Format) -> Sums {
  step = format.step()
  alpha_step = format.alpha_step()
  Sums {
    area: @area,
    alpha: @alpha * alpha_step,
    red: @red * (step * alpha_step),
    green: @green * (step * alpha_step),
    blue: @blue * (step * alpha_step),
    plain_red: @plain_red * step,
    plain_green: @plain_green * step,
    plain_blue: @plain_blue * step,
  }
}
