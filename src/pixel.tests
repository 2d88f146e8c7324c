fn second_pixel(format: Format) -> [Int; 4] {
  pixel = pixel_at(List.filled(format.pixel_size, u8(0)) + [1, 2, 3, 4, 5, 6, 7, 8], format, 1)
  levels = Sums.of(pixel).in_levels(format)
  [levels.plain_red, levels.plain_green, levels.plain_blue, levels.alpha]
}

test "a pixel's samples are red, green, blue and alpha, with the high byte first" {
  expect second_pixel(:rgba8) == [0x0101, 0x0202, 0x0303, 0x0404]
  expect second_pixel(:rgba16) == [0x0102, 0x0304, 0x0506, 0x0708]
}

test "a pixel without alpha is opaque, and a gray one has equal colors" {
  expect second_pixel(:rgb8) == [0x0101, 0x0202, 0x0303, 0xffff]
  expect second_pixel(:rgb16) == [0x0102, 0x0304, 0x0506, 0xffff]
  expect second_pixel(:gray8) == [0x0101, 0x0101, 0x0101, 0xffff]
  expect second_pixel(:gray16) == [0x0102, 0x0102, 0x0102, 0xffff]
}
