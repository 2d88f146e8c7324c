fn rgba(red: u8, green: u8, blue: u8, alpha: u8) -> Pixel { Pixel { red, green, blue, alpha } }

fn mix(parts: [(Pixel, Int)]) -> Pixel {
  var totals = Totals()
  for (pixel, weight) in parts { totals.add(Sums.of(pixel), weight) }
  totals.average()
}

test "opaque pixels are averaged by their areas, and a half is rounded up" {
  expect mix([(rgba(0, 10, 255, 255), 3), (rgba(100, 12, 0, 255), 1)]) == rgba(25, 11, 191, 255)
}

test "a fainter pixel gives less of its color" {
  expect mix([(rgba(200, 0, 0, 150), 1), (rgba(0, 0, 200, 50), 1)]) == rgba(150, 0, 50, 100)
}

test "a hidden color doesn't tint even the faintest neighbor" {
  expect mix([(rgba(9, 8, 7, 1), 1), (rgba(0, 255, 0, 0), 1)]) == rgba(9, 8, 7, 1)
  expect mix([(rgba(0, 255, 0, 0), 1), (rgba(9, 8, 7, 1), 1)]) == rgba(9, 8, 7, 1)
}

test "a fully transparent area keeps its hidden color" {
  expect mix([(rgba(10, 0, 4, 0), 1), (rgba(20, 0, 8, 0), 1)]) == rgba(15, 0, 6, 0)
  expect mix([(rgba(10, 0, 4, 0), 1), (rgba(20, 0, 8, 255), 0)]) == rgba(10, 0, 4, 0)
}

test "one color stays the same over the largest area" {
  pixel = rgba(255, 254, 1, each(0, 1, 254, 255))
  var strip = Sums(), totals = Totals()
  strip.add(Sums.of(pixel), 1_000_000)
  totals.add(strip, 1_000_000)
  expect totals.average() == pixel
}
