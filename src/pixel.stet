// Reads, writes and adds up pixels, with each one's color counting for as much as it's opaque.
import ./formats { Format, full }
import ./geometry { Position, max_side }
import ./ideal { Color, Quantity, alpha_at, at_depth, bytes_per_pixel, color_at }
import ./ideal_color { ExactPixel }

// These are samples at some format's depth. The color isn't premultiplied. Where alpha is 0, it's
// the pixel's hidden color.
pub data Pixel { red: u16, green: u16, blue: u16, alpha: u16 }

pub inline fn pixel_at(row: [u8], format: Format, column: Position) -> Pixel {
  proved require (column + 1) * format.pixel_size <= row.size
  claim never panics
  claim result.is_of(format) and result.is_at(row, format, column)

  at = column * format.pixel_size
  bytes = row[at..at + format.pixel_size]
  first = sample_of(bytes, format, 0)
  if format.colors == 1 {
    return Pixel { red: first, green: first, blue: first, alpha: 1 }
  }

  Pixel {
    red: first,
    green: sample_of(bytes, format, 1),
    blue: sample_of(bytes, format, 2),
    alpha: if format.has_alpha { sample_of(bytes, format, 3) } else { 1 },
  }
}

inline fn sample_of(bytes: [u8], format: Format, index: Size) -> u16 {
  if format.sample_size == 1 { bytes[index] } else { bytes.load_be16(2 * index) }
}

pub inline fn Pixel.append_to(self, format: Format, edit row: List<u8>) {
  proved require @is_of(format)
  claim row.size == old row.size + bytes_per_pixel(format) and (old row).is_prefix_of(row)
  claim every column: Int {
    if column * bytes_per_pixel(format) == old row.size { @is_at(row, format, column) }
  }

  match format {
    :gray8 => row.push(u8(@red))
    :rgb8 => row.extend([u8(@red), u8(@green), u8(@blue)])
    :rgba8 => row.extend([u8(@red), u8(@green), u8(@blue), u8(@alpha)])
    :gray16 => row.put_be16(@red)
    :rgb16 | :rgba16 => {
      row.put_be16(@red)
      row.put_be16(@green)
      row.put_be16(@blue)
      if format.has_alpha { row.put_be16(@alpha) }
    }
  }
}

pub spec fn Pixel.is_of(self, format: Format) -> Bool {
  (format.sample_size == 2 or (@red <= 255 and @green <= 255 and @blue <= 255 and @alpha <= 255))
    and (format.colors == 3 or (@green == @red and @blue == @red))
    and (format.has_alpha or @alpha == 1)
}

pub spec fn Pixel.is_at(self, row: [u8], format: Format, column: Int) -> Bool {
  @red * format.step() == color_at(row, format, column, :red)
    and @green * format.step() == color_at(row, format, column, :green)
    and @blue * format.step() == color_at(row, format, column, :blue)
    and @alpha * format.alpha_step() == alpha_at(row, format, column)
}

pub spec fn Pixel.is_nearest_to(self, exact: ExactPixel, format: Format) -> Bool {
  @red * format.step() == at_depth(exact.red, format)
    and @green * format.step() == at_depth(exact.green, format)
    and @blue * format.step() == at_depth(exact.blue, format)
    and @alpha * format.alpha_step() == at_depth(exact.alpha, format)
}

// Exact totals over part of one source row.
pub type Sums {
  pub readonly area: Int = 0,
  pub readonly alpha: Int = 0,

  // Each color times its alpha, so that a hidden color adds nothing.
  pub readonly red: Int = 0,
  pub readonly green: Int = 0,
  pub readonly blue: Int = 0,

  // The colors as they are, which are only used if the whole area is fully transparent.
  pub readonly plain_red: Int = 0,
  pub readonly plain_green: Int = 0,
  pub readonly plain_blue: Int = 0,
}
  claim 0 <= @alpha <= full * @area and @area <= max_side
  claim 0 <= @red <= full * @alpha and 0 <= @green <= full * @alpha and 0 <= @blue <= full * @alpha
  claim 0 <= @plain_red <= full * @area
    and 0 <= @plain_green <= full * @area
    and 0 <= @plain_blue <= full * @area

pub fn Sums.new() -> Sums { Sums {} }

pub spec fn Sums.get(self, quantity: Quantity) -> Int {
  match quantity {
    :area => @area
    :alpha => @alpha
    :weighted(:red) => @red
    :weighted(:green) => @green
    :weighted(:blue) => @blue
    :plain(:red) => @plain_red
    :plain(:green) => @plain_green
    :plain(:blue) => @plain_blue
  }
}

// These could be sums of that format's samples.
pub spec fn Sums.is_of(self, format: Format) -> Bool {
  (format.has_alpha or @alpha <= @area) and (format.sample_size == 2 or @is_of_bytes())
}

spec fn Sums.is_of_bytes(self) -> Bool {
  @alpha <= 255 * @area
    and @red <= 255 * @alpha
    and @green <= 255 * @alpha
    and @blue <= 255 * @alpha
    and @plain_red <= 255 * @area
    and @plain_green <= 255 * @area
    and @plain_blue <= 255 * @area
}

// What a sum of a format's samples is multiplied by, to give the sum of their levels.
pub spec fn scale(format: Format, quantity: Quantity) -> Int {
  match quantity {
    :area => 1
    :alpha => format.alpha_step()
    :weighted(_) => format.step() * format.alpha_step()
    :plain(_) => format.step()
  }
}

pub fn Sums.of(pixel: Pixel) -> Sums {
  claim every format: Format {
    if pixel.is_of(format) { result.is_of(format) }
  }

  alpha = Int(pixel.alpha)
  Sums {
    area: 1,
    alpha,
    red: pixel.red * alpha,
    green: pixel.green * alpha,
    blue: pixel.blue * alpha,
    plain_red: pixel.red,
    plain_green: pixel.green,
    plain_blue: pixel.blue,
  }
}

pub inline fn Sums.add(edit self, other: Sums, weight: Position) {
  proved require @area + other.area * weight <= max_side
  claim never panics
  claim @area == old @area + other.area * weight
  claim every quantity: Quantity {
    @get(quantity) == (old self).get(quantity) + weight * other.get(quantity)
  }

  claim every format: Format {
    if (old self).is_of(format) and other.is_of(format) { @is_of(format) }
  }

  @area += other.area * weight
  @alpha += other.alpha * weight
  @red += other.red * weight
  @green += other.green * weight
  @blue += other.blue * weight
  @plain_red += other.plain_red * weight
  @plain_green += other.plain_green * weight
  @plain_blue += other.plain_blue * weight
}

// Turns sums of a format's samples into sums of levels, which is quicker than turning each sample.
pub inline fn Sums.in_levels(self, format: Format) -> Sums {
  proved require @is_of(format)
  claim never panics
  claim result.area == @area
  claim every quantity: Quantity {
    result.get(quantity) == scale(format, quantity) * @get(quantity)
  }

  step = format.step()
  alpha_step = format.alpha_step()
  Sums {
    area: @area,
    alpha: @alpha * alpha_step,
    red: @red * (step * alpha_step),
    green: @green * (step * alpha_step),
    blue: @blue * (step * alpha_step),
    plain_red: @plain_red * step,
    plain_green: @plain_green * step,
    plain_blue: @plain_blue * step,
  }
}
