// Adds up the strips under a picture pixel, and works out that pixel.
part proofs/totals

import ./formats { Background, Conversion, Format, full }
import ./geometry { Position, max_side }
import ./ideal { Color, Quantity, at_depth }
import ./ideal_color {
  ExactPixel, blended_mean, converted, equals_round_alike, grayed, grayed_mean, mean, on_background,
  rounded, Fraction,
}
import ./pixel { Pixel, Sums }

const max_area = max_side * max_side

type Area = Int where 0 <= it <= max_area
type AlphaTotal = Int where 0 <= it <= full * max_area
type ColorTotal = i128 where 0 <= it < 1 << 72

// Exact totals over some area. One is kept for each picture column, so it has to be small.
pub type Totals {
  pub readonly area: Area = 0,
  pub readonly alpha: AlphaTotal = 0,

  // Each color times its alpha. While the whole area is fully transparent those would be 0, so
  // these hold the plain colors instead, which are only needed then.
  red: ColorTotal = 0,
  green: ColorTotal = 0,
  blue: ColorTotal = 0,
}
  claim 0 <= @alpha <= full * @area
  claim 0 <= @red <= full * weight_of(@area, @alpha)
  claim 0 <= @green <= full * weight_of(@area, @alpha)
  claim 0 <= @blue <= full * weight_of(@area, @alpha)

// What the colors were weighted by, in all.
inline fn weight_of(area: Area, alpha: AlphaTotal) -> AlphaTotal {
  if alpha == 0 { area } else { alpha }
}

pub fn Totals.new() -> Totals { Totals {} }

pub spec fn Totals.keeps(self, quantity: Quantity) -> Bool {
  quantity is not :plain(_) or @alpha == 0
}

pub spec fn Totals.get(self, quantity: Quantity) -> Int {
  match quantity {
    :area => @area
    :alpha => @alpha
    :weighted(color) => if @alpha == 0 { 0 } else { @color(color) }
    :plain(color) => @color(color)
  }
}

spec fn Totals.color(self, color: Color) -> Int {
  match color {
    :red => @red
    :green => @green
    :blue => @blue
  }
}

pub inline fn Totals.add(edit self, strip: Sums, weight: Position) {
  proved require @area + strip.area * weight <= max_area
  claim never panics
  claim @area == old @area + strip.area * weight
  claim every quantity: Quantity {
    if @keeps(quantity) {
      (old self).keeps(quantity)
        and @get(quantity) == (old self).get(quantity) + weight * strip.get(quantity)
    }
  }

  was_hidden = @alpha == 0
  @area += strip.area * weight
  @alpha += strip.alpha * weight
  if @alpha == 0 {
    @red += i128(strip.plain_red) * weight
    @green += i128(strip.plain_green) * weight
    @blue += i128(strip.plain_blue) * weight
    return
  }

  if was_hidden { (@red, @green, @blue) = (0, 0, 0) }
  @red += i128(strip.red) * weight
  @green += i128(strip.green) * weight
  @blue += i128(strip.blue) * weight
}

pub spec fn Totals.average(self) -> ExactPixel {
  weight = if @alpha == 0 { @area } else { @alpha }
  ExactPixel {
    red: mean(@red, weight),
    green: mean(@green, weight),
    blue: mean(@blue, weight),
    alpha: mean(@alpha, @area),
  }
}

// The average, as a pixel of the version.
pub inline fn Totals.pixel(self, conversion: Conversion) -> Pixel {
  proved require @area > 0
  claim never panics
  claim result.is_of(conversion.to)
  claim result.is_nearest_to(converted(@average(), conversion), conversion.to)

  shown = if conversion.background() is some(background) { @on(background) } else { self }
  spec exact = if conversion.background() is some(behind) {
    on_background(@average(), behind)
  } else {
    @average()
  }

  proof rounding_the_average(shown, exact, conversion.to)
  shown.rounded(conversion.to)
}

// The background fills in for all the alpha that the area lacks.
inline fn Totals.on(self, background: Background) -> Totals {
  proved require @area > 0
  claim never panics
  claim result.area == @area and result.alpha == full * @area
  claim on_background(@average(), background).equals(result.average())

  proof blended_mean(@red, @alpha, @area, background.red)
  proof blended_mean(@green, @alpha, @area, background.green)
  proof blended_mean(@blue, @alpha, @area, background.blue)
  opaque = full * @area
  if @alpha == opaque { return self }
  weight = i128(opaque - @alpha) * Format.rgb8.step()
  (red, green, blue) = if @alpha == 0 { (0, 0, 0) } else { (@red, @green, @blue) }
  Totals {
    area: @area,
    alpha: opaque,
    red: red + background.red * weight,
    green: green + background.green * weight,
    blue: blue + background.blue * weight,
  }
}

inline fn Totals.rounded(self, format: Format) -> Pixel {
  require @area > 0
  claim never panics
  claim result.is_of(format) and @rounds_to(result, format)

  weight = i128(weight_of(@area, @alpha)) * format.step()
  alpha = if format.has_alpha { nearest(@alpha, @area * format.step()) } else { 1 }
  if format.colors == 1 {
    gray = nearest(299 * @red + 587 * @green + 114 * @blue, 1000 * weight)
    return Pixel { red: gray, green: gray, blue: gray, alpha }
  }

  Pixel {
    red: nearest(@red, weight),
    green: nearest(@green, weight),
    blue: nearest(@blue, weight),
    alpha,
  }
}

// A half is rounded up.
inline fn nearest(total: i128, weight: i128) -> u16 {
  require 0 <= total < 1 << 82, 0 < weight < 1 << 76
  proved require total <= full * weight
  claim never panics
  claim Int(result) == rounded(total, weight)
  claim if total * 257 <= full * weight { result <= 255 }

  dividend = total + (weight >> 1)
  if dividend < 1 << 61 { return u16(Int(dividend) / Int(weight)) }

  // Dividing in 128 bits is slow. The answer is small, so the high bits give it or the next number.
  estimate = Int(dividend >> 24) / Int(weight >> 24)
  u16(if estimate * weight > dividend { estimate - 1 } else { estimate })
}
