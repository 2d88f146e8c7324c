// Adds up the strips under an output pixel, and works out that pixel.
import ./formats { Background, Conversion, Format, full }
import ./geometry { Position, max_side }
import ./ideal { Color, Quantity, bytes_per_pixel, is_rounded }
import ./ideal_color { ExactPixel, converted, mean }
import ./pixel { Sums }

const max_area = max_side * max_side

// ExactPixel totals over some area. One is kept for each output column, so it has to be small.
pub type Totals {
  pub readonly area: Int = 0,
  pub readonly alpha: Int = 0,

  // Each color times its alpha. While the whole area is fully transparent those would be 0, so
  // these hold the plain colors instead, which are only needed then.
  red: i128 = 0,
  green: i128 = 0,
  blue: i128 = 0,
}
  claim 0 <= @alpha <= full * @area and @area <= max_area
  claim 0 <= min(@red, min(@green, @blue))
  claim max(@red, max(@green, @blue)) <= full * if @alpha == 0 { @area } else { @alpha }

pub fn Totals.new() -> Totals { Totals {} }

pub spec fn Totals.keeps(self, quantity: Quantity) -> Bool {
  quantity is not :plain(_) or @alpha == 0
}

pub spec fn Totals.get(self, quantity: Quantity) -> Int {
  match quantity {
    :area => @area
    :alpha => @alpha
    :weighted(color) => if @alpha == 0 { 0 } else { @color(color) }
    :plain(color) => @color(color)
  }
}

spec fn Totals.color(self, color: Color) -> Int {
  match color {
    :red => @red
    :green => @green
    :blue => @blue
  }
}

pub inline fn Totals.add(edit self, strip: Sums, weight: Position) {
  proved require @area + strip.area * weight <= max_area
  claim never panics
  claim @area == old @area + strip.area * weight
  claim every quantity: Quantity {
    if @keeps(quantity) {
      (old self).keeps(quantity)
        and @get(quantity) == (old self).get(quantity) + weight * strip.get(quantity)
    }
  }

  was_hidden = @alpha == 0
  @area += strip.area * weight
  @alpha += strip.alpha * weight
  if @alpha == 0 {
    @red += i128(strip.plain_red) * weight
    @green += i128(strip.plain_green) * weight
    @blue += i128(strip.plain_blue) * weight
    return
  }

  if was_hidden { (@red, @green, @blue) = (0, 0, 0) }
  @red += i128(strip.red) * weight
  @green += i128(strip.green) * weight
  @blue += i128(strip.blue) * weight
}

pub spec fn Totals.average(self) -> ExactPixel {
  weight = if @alpha == 0 { @area } else { @alpha }
  ExactPixel {
    red: mean(@red, weight),
    green: mean(@green, weight),
    blue: mean(@blue, weight),
    alpha: mean(@alpha, @area),
  }
}

pub inline fn Totals.append_pixel(self, conversion: Conversion, edit row: List<u8>) {
  proved require @area > 0
  claim row.size == old row.size + bytes_per_pixel(conversion.to) and (old row).is_prefix_of(row)
  claim is_rounded(row[old row.size..], conversion.to, 0, converted(@average(), conversion))

  shown = if conversion.background() is some(background) { @on(background) } else { self }
  shown.append_average(conversion.to, edit row)
}

// The background fills in for all the alpha that the area lacks.
inline fn Totals.on(self, background: Background) -> Totals {
  opaque = full * @area
  weight = i128(opaque - @alpha) * Format.rgb8.step()
  (red, green, blue) = if @alpha == 0 { (0, 0, 0) } else { (@red, @green, @blue) }
  Totals {
    area: @area,
    alpha: opaque,
    red: red + background.red * weight,
    green: green + background.green * weight,
    blue: blue + background.blue * weight,
  }
}

inline fn Totals.append_average(self, format: Format, edit row: List<u8>) {
  // A solid color has to stay the same even if it's fully transparent.
  weight: i128 = if @alpha == 0 { @area } else { @alpha }
  if format.colors == 1 {
    append_sample(299 * @red + 587 * @green + 114 * @blue, 1000 * weight, format, edit row)
    return
  }

  append_sample(@red, weight, format, edit row)
  append_sample(@green, weight, format, edit row)
  append_sample(@blue, weight, format, edit row)
  if format.has_alpha { append_sample(@alpha, @area, format, edit row) }
}

// Appends the sample that's nearest to the level `total / weight`.
inline fn append_sample(total: i128, weight: i128, format: Format, edit row: List<u8>) {
  sample = nearest(total, weight * format.step())
  if format.sample_size == 1 { row.push(u8(sample)) } else { row.put_be16(u16(sample)) }
}

// A half is rounded up.
inline fn nearest(total: i128, weight: i128) -> i128 { (2 * total + weight) / (2 * weight) }
