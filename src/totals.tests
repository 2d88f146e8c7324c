import ./geometry { Dimensions }
import ./model
import ./pixel { pixel_at }

fn rgba(red: u8, green: u8, blue: u8, alpha: u8) -> List<u8> { [red, green, blue, alpha] }

fn Totals.bytes(self, conversion: Conversion) -> List<u8> {
  var row = List<u8>()
  @pixel(conversion).append_to(conversion.to, edit row)
  row
}

fn mix(parts: [(List<u8>, Int)]) -> List<u8> {
  var totals = Totals()
  for (bytes, weight) in parts {
    totals.add(Sums.of(pixel_at(bytes, :rgba8, 0)).in_levels(:rgba8), weight)
  }

  totals.bytes(Conversion { from: :rgba8, to: :rgba8 })
}

test "opaque pixels are averaged by their areas, and a half is rounded up" {
  expect mix([(rgba(0, 10, 255, 255), 3), (rgba(100, 12, 0, 255), 1)]) == rgba(25, 11, 191, 255)
}

test "a fainter pixel gives less of its color" {
  expect mix([(rgba(200, 0, 0, 150), 1), (rgba(0, 0, 200, 50), 1)]) == rgba(150, 0, 50, 100)
}

test "a hidden color doesn't tint even the faintest neighbor" {
  expect mix([(rgba(9, 8, 7, 1), 1), (rgba(0, 255, 0, 0), 1)]) == rgba(9, 8, 7, 1)
  expect mix([(rgba(0, 255, 0, 0), 1), (rgba(9, 8, 7, 1), 1)]) == rgba(9, 8, 7, 1)
}

test "a fully transparent area keeps its hidden color" {
  expect mix([(rgba(10, 0, 4, 0), 1), (rgba(20, 0, 8, 0), 1)]) == rgba(15, 0, 6, 0)
  expect mix([(rgba(10, 0, 4, 0), 1), (rgba(20, 0, 8, 255), 0)]) == rgba(10, 0, 4, 0)
}

fn largest_area_of(bytes: [u8], format: Format) -> Totals {
  var strip = Sums(), totals = Totals()
  strip.add(Sums.of(pixel_at(bytes, format, 0)), 1_000_000)
  totals.add(strip.in_levels(format), 1_000_000)
  totals
}

test "one color stays the same over the largest area" {
  format = each(Format.all)
  alpha: u8 = each(0, 1, 254, 255)
  bytes: List<u8> = [255, 254, 1, alpha, 255, 255, alpha, alpha]
  expect largest_area_of(bytes, format).bytes(Conversion { from: format, to: format })
    == bytes[..format.pixel_size]
}

test "every conversion is exact over the largest area" (drawn: [u8; 8], on: Background?) {
  conversion = Conversion { from: each(Format.all), to: each(Format.all), on }
  dot = Dimensions { width: 1, height: 1 }
  for bytes in [drawn, [255; 8]] {
    color = copy bytes[..conversion.from.pixel_size]
    expect [largest_area_of(color, conversion.from).bytes(conversion)]
      == model.shrink([color], conversion, geometry.plan(dot, :fit, dot))
  }
}

test "two colors that share the largest area mix as two pixels do" (
  top: [u8; 8],
  bottom: [u8; 8],
  conversion: Conversion,
) {
  from = conversion.from
  image = [top, bottom].map(bytes => copy bytes[..from.pixel_size])
  var totals = Totals()
  for row in image {
    var strip = Sums()
    strip.add(Sums.of(pixel_at(row, from, 0)), 1_000_000)
    totals.add(strip.in_levels(from), 500_000)
  }

  plan = geometry.plan(Dimensions { width: 1, height: 2 }, :fit, Dimensions { width: 1, height: 1 })
  expect [totals.bytes(conversion)] == model.shrink(image, conversion, plan)
}

test "a fully transparent area is exactly the background" (hidden: [u8; 6], on: Background) {
  totals = largest_area_of(concat([hidden, [0, 0]]), :rgba16)
  expect totals.bytes(Conversion { from: :rgba16, to: :rgb8, on }) == [on.red, on.green, on.blue]
  expect totals.bytes(Conversion { from: :rgba16, to: :gray16 }) == [255, 255]
}

test "a half goes up and anything less goes down, however large the weight" (
  sample: u16,
  odd: u32,
) {
  half = i128(1 << each(0..35)) * (1 << each(0, 20, 30)) + odd
  weight = 2 * half
  expect nearest(sample * weight, weight) == sample
  if sample < 65_535 {
    expect nearest(sample * weight + half - 1, weight) == sample
    expect nearest(sample * weight + half, weight) == sample + 1
  }
}
