fn rgba(red: u8, green: u8, blue: u8, alpha: u8) -> Pixel { Pixel { red, green, blue, alpha } }

test "a pixel's bytes are red, green, blue and alpha" {
  expect pixel_at([0, 0, 0, 0, 1, 2, 3, 4], 1) == rgba(1, 2, 3, 4)
  var row = List<u8>()
  rgba(1, 2, 3, 4).append_to(edit row)
  expect row == [1, 2, 3, 4]
}
