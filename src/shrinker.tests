import ./formats { Background }
import ./geometry { Dimensions, Mode }
import ./model { Image, Small, noise, range }

const plain: Conversion = Conversion { from: :rgba8, to: :rgba8 }

fn plan_for(image: Image, mode: Mode, width: Int, height: Int, format: Format = :rgba8) -> Plan {
  source = Dimensions { width: image[0].size / format.pixel_size, height: image.size }
  geometry.plan(source, mode, Dimensions { width, height })
}

fn shrink(image: Image, plan: Plan, conversion: Conversion = plain) -> Image {
  var shrinker = Shrinker(plan, conversion), picture = Image()
  for row in image {
    finished = shrinker.add_row(row) else continue
    expect finished.index == picture.size
    picture.push(finished.bytes)
  }

  picture
}

fn grays(rows: List<List<u8>>) -> Image {
  rows.map(row => row.flat_map(gray => [gray, gray, gray, 255]))
}

test "a source pixel on an edge is shared between the pixels on either side" {
  image = grays([[0, 90, 180], [0, 90, 180], [9, 99, 189]])
  expect shrink(image, plan_for(image, :fit, 2, 2)) == grays([[30, 150], [36, 156]])
}

test "what a fill crops away doesn't count" {
  image = grays([[255, 10, 20, 255], [255, 30, 40, 255]])
  expect shrink(image, plan_for(image, :fill, 1, 1)) == grays([[25]])
}

test "a row is given as soon as the last source row under it has arrived" {
  image = grays(List.filled(7, [1, 2, 3]))
  var fit = Shrinker(plan_for(image, :fit, 3, 3), plain)
  var fill = Shrinker(plan_for(image, :fill, 1, 1), plain)
  expect range(7).filter(y => fit.add_row(image[y]) is not none) == [2, 4, 6]
  expect range(7).filter(y => fill.add_row(image[y]) is not none) == [4]
}

test "it agrees with the model" (
  width: Small,
  height: Small,
  on: Background?,
  mode: Mode,
  box: (Small, Small),
  seed: u64,
) {
  format = each(Format.all)
  conversion = Conversion { from: format, to: each(Format.all), on }
  image = noise(width, height, format, seed)
  plan = plan_for(image, mode, box.0, box.1, format)
  expect shrink(image, plan, conversion) == model.shrink(image, conversion, plan)
}

test "a solid color stays the same" (
  width: Small,
  height: Small,
  format: Format,
  mode: Mode,
  box: (Small, Small),
  bytes: [u8; 8],
) {
  color = bytes[..format.pixel_size]
  image = List.filled(height, range(width).flat_map(_ => color))
  plan = plan_for(image, mode, box.0, box.1, format)
  solid_row = range(plan.across.count).flat_map(_ => color)
  expect shrink(image, plan, Conversion { from: format, to: format })
    == List.filled(plan.down.count, solid_row)
}

test "a converted solid color is the same one color at every size" (
  width: Small,
  height: Small,
  conversion: Conversion,
  mode: Mode,
  box: (Small, Small),
  bytes: [u8; 8],
) {
  dot: Image = [copy bytes[..conversion.from.pixel_size]]
  color = shrink(dot, plan_for(dot, :fit, 1, 1, conversion.from), conversion)[0]
  image = List.filled(height, range(width).flat_map(_ => dot[0]))
  plan = plan_for(image, mode, box.0, box.1, conversion.from)
  solid_row = range(plan.across.count).flat_map(_ => color)
  expect shrink(image, plan, conversion) == List.filled(plan.down.count, solid_row)
}
