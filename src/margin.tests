import ./formats { Background }
import ./model

fn margin_of(first_row: [u8], conversion: Conversion, width: Position = 1) -> List<u8> {
  painted(color_for(first_row, conversion), conversion.to, width)
}

test "a margin is the top left pixel, in the version's format" {
  row: List<u8> = [255, 0, 0, 0, 255, 0]
  expect margin_of(row, Conversion { from: :rgb8, to: :rgb8 }, 2) == [255, 0, 0, 255, 0, 0]
  expect margin_of(row, Conversion { from: :rgb8, to: :gray8 }, 3) == [76, 76, 76]
  expect margin_of(row, Conversion { from: :rgb8, to: :rgba16 }, 0) == []
}

test "with a background, a margin is that and opaque, whatever the corner is" (corner: [u8; 4]) {
  on = Background { red: 16, green: 32, blue: 48 }
  expect margin_of(corner, Conversion { from: :rgba8, to: :rgba8, on }) == [16, 32, 48, 255]
  expect margin_of(corner, Conversion { from: :rgba8, to: :gray8, on }) == [29]
}

test "a fully transparent corner's color stays hidden" {
  corner: List<u8> = [10, 200, 30, 0]
  expect margin_of(corner, Conversion { from: :rgba8, to: :rgba8 }) == corner
  expect margin_of(corner, Conversion { from: :rgba8, to: :rgb8 }) == [255, 255, 255]
  expect margin_of(corner, Conversion { from: :rgba8, to: :gray16 }) == [255, 255]
}

test "a half transparent corner keeps its alpha, or else is blended with white" {
  corner: List<u8> = [255, 0, 0, 128]
  expect margin_of(corner, Conversion { from: :rgba8, to: :rgba8 }) == corner
  expect margin_of(corner, Conversion { from: :rgba8, to: :rgb8 }) == [255, 127, 127]
}

test "its color agrees with the model" (bytes: [u8; 16], on: Background?) {
  conversion = Conversion { from: each(Format.all), to: each(Format.all), on }
  row = copy bytes[..2 * conversion.from.pixel_size]
  expect margin_of(row, conversion) == model.margin_pixel([row], conversion)
}
