// Adds up the strips under an output pixel, and works out that pixel.
import ./geometry { Position, max_side }
import ./ideal { Color, Quantity, rounded }
import ./pixel { Pixel, Sums }

const max_area = max_side * max_side

// Exact totals over some area. One is kept for each output column, so it has to be small.
pub type Totals {
  pub readonly area: Int = 0,
  pub readonly alpha: Int = 0,

  // Each color times its alpha. While the whole area is fully transparent those would be 0, so
  // these hold the plain colors instead, which are only needed then.
  red: i128 = 0,
  green: i128 = 0,
  blue: i128 = 0,
}
  claim 0 <= @alpha <= 255 * @area and @area <= max_area
  claim 0 <= min(@red, min(@green, @blue))
  claim max(@red, max(@green, @blue)) <= 255 * if @alpha == 0 { @area } else { @alpha }

pub fn Totals.new() -> Totals { Totals {} }

pub spec fn Totals.keeps(self, quantity: Quantity) -> Bool {
  quantity is not :plain(_) or @alpha == 0
}

pub spec fn Totals.get(self, quantity: Quantity) -> Int {
  match quantity {
    :area => @area
    :alpha => @alpha
    :weighted(color) => if @alpha == 0 { 0 } else { @color(color) }
    :plain(color) => @color(color)
  }
}

spec fn Totals.color(self, color: Color) -> Int {
  match color {
    :red => @red
    :green => @green
    :blue => @blue
  }
}

pub inline fn Totals.add(edit self, strip: Sums, weight: Position) {
  proved require @area + strip.area * weight <= max_area
  claim never panics
  claim @area == old @area + strip.area * weight
  claim every quantity: Quantity {
    if @keeps(quantity) {
      (old self).keeps(quantity)
        and @get(quantity) == (old self).get(quantity) + weight * strip.get(quantity)
    }
  }

  was_hidden = @alpha == 0
  @area += strip.area * weight
  @alpha += strip.alpha * weight
  if @alpha == 0 {
    @red += i128(strip.plain_red) * weight
    @green += i128(strip.plain_green) * weight
    @blue += i128(strip.plain_blue) * weight
    return
  }

  if was_hidden { (@red, @green, @blue) = (0, 0, 0) }
  @red += i128(strip.red) * weight
  @green += i128(strip.green) * weight
  @blue += i128(strip.blue) * weight
}

pub fn Totals.average(self) -> Pixel {
  proved require @area > 0
  claim never panics
  claim Int(result.alpha) == rounded(@alpha, @area)
  claim every color: Color {
    result.color(color)
      == if @alpha != 0 {
        rounded(@get(:weighted(color)), @alpha)
      } else {
        rounded(@get(:plain(color)), @area)
      }
  }

  // A solid color has to stay the same even if it's fully transparent.
  weight = if @alpha == 0 { @area } else { @alpha }
  Pixel {
    red: nearest(@red, weight),
    green: nearest(@green, weight),
    blue: nearest(@blue, weight),
    alpha: nearest(@alpha, @area),
  }
}

// A half is rounded up.
fn nearest(total: i128, weight: i128) -> u8 { u8((2 * total + weight) / (2 * weight)) }
