// A slow, plain version of the whole server, for tests. It calls none of the server's code.
import codec
import random
import ./formats { Background, Conversion, Format }
import ./geometry { Axis, Dimensions, Mode, Plan }

pub type Image = List<List<u8>>
pub type Small = Int where 1 <= it <= 12

pub fn range(size: Size) -> List<Int> { List.filled_by(size, i => i) }

fn is_gray(format: Format) -> Bool { format.name.starts_with("gray") }

fn has_alpha(format: Format) -> Bool { format.name.starts_with("rgba") }

fn largest_sample(format: Format) -> Int {
  if format.name.ends_with("16") { 65_535 } else { 255 }
}

// `pixel` is red, green, blue and alpha, at the format's depth.
fn encode(pixel: [Int], format: Format) -> List<u8> {
  count = if is_gray(format) { 1 } else if has_alpha(format) { 4 } else { 3 }
  if largest_sample(format) == 255 { return pixel[..count].map(sample => u8(sample)) }
  pixel[..count].flat_map(sample => [u8(sample / 256), u8(sample % 256)])
}

fn decode(row: [u8], format: Format) -> List<List<Int>> {
  top = largest_sample(format)
  samples = if top == 255 {
    row.map(byte => Int(byte))
  } else {
    row.chunks(2).map(pair => 256 * Int(pair[0]) + Int(pair[1]))
  }

  if is_gray(format) { return samples.map(gray => List.filled(3, gray) + [top]) }
  if has_alpha(format) { return samples.chunks(4).map(pixel => copy pixel) }
  samples.chunks(3).map(color => color + [top])
}

// If there's alpha, half of the pixels are fully transparent, so that whole areas often are.
pub fn noise(width: Small, height: Small, format: Format, seed: u64) -> Image {
  var rng = random.new(seed)
  top = largest_sample(format)
  range(height).map(_ => range(width).flat_map(_ => {
    alphas = [0, 0, 0, 1, top, rng.below(top + 1)]
    encode(range(3).map(_ => rng.below(top + 1)) + [alphas[rng.below(6)]], format)
  }))
}

// A request and its image.
pub data Job { width: Small, height: Small, format: Format?, seed: u64, boxes: List<Wanted> }
  where 1 <= boxes.size <= labels.size

pub data Wanted { mode: Mode, width: Small, height: Small, options: Options }

pub data Options { to: Format?, on: Background?, is_reversed: Bool, is_uppercase: Bool }

// What follows a box.
pub fn Options.spelled(self) -> Text {
  var options = List<Text>()
  if @to is some(format) { options.push(",as={format.name}") }
  if @on is some(on) {
    digits = codec.hex([on.red, on.green, on.blue])
    options.push(",on={if @is_uppercase { digits.upper_ascii() } else { digits }}")
  }

  if @is_reversed { options.reverse() }
  options.join("")
}

pub fn Options.conversion(self, from: Format) -> Conversion {
  Conversion { from, to: @to else from, on: @on }
}

// These are out of order, and two differ only in case.
const labels: List<Text> = ["m", "z-9", "M", "a_"]

// What a client sends, and all that it should get before it sends any more.
pub data Turn { sent: List<u8>, reply: List<u8> }

// There's a turn for the request's line, and one for each source row.
pub fn Job.turns(self) -> List<Turn> {
  format = @format else Format.rgba8
  image = noise(@width, @height, format, @seed)
  var turns = image.map(row => Turn { sent: row, reply: [] })
  var line = "shrink {@width}x{@height}", promise = "ok"
  if @format is not none { line.add(":{format.name}") }
  for at, box in @boxes {
    plan = plan_for(Dimensions { width: @width, height: @height }, box)
    line.add(" {labels[at]}={box.mode.name}:{box.width}x{box.height}{box.options.spelled()}")
    promise.add(" {labels[at]}={plan.output.width}x{plan.output.height}")
    for y, row in paste(image, box.options.conversion(format), plan) {
      turns[due_with(plan, y)].reply.extend(concat(["row {labels[at]} {y} {row.size}\n", row]))
    }
  }

  turns[@height - 1].reply.extend("done\n")
  turns.insert(0, Turn { sent: concat([line, "\n"]), reply: concat([promise, "\n"]) })
  turns
}

// The source row that a version's row is due with.
fn due_with(plan: Plan, y: Int) -> Int {
  in_picture = y - first_margin(plan.output.height, plan.down.count)
  if in_picture < 0 { return 0 }
  if in_picture >= plan.down.count { return plan.source.height - 1 }
  source_of(plan.down, (in_picture + 1) * plan.down.length - 1)
}

fn plan_for(source: Dimensions, wanted: Wanted) -> Plan {
  box = Dimensions { width: wanted.width, height: wanted.height }
  (crop, picture) = match wanted.mode {
    :fit | :pad => (source, scaled(source, min(scale_to_touch(source, box), 1.0)))
    :fill => {
      scale = scale_to_touch(box, source)
      (scaled(box, scale), scaled(box, min(scale, 1.0)))
    }
  }

  left = (source.width - crop.width) / 2
  top = (source.height - crop.height) / 2
  Plan {
    source,
    across: Axis { start: left, length: crop.width, count: picture.width },
    down: Axis { start: top, length: crop.height, count: picture.height },
    output: if wanted.mode is :pad { box } else { picture },
  }
}

fn scale_to_touch(shape: Dimensions, bounds: Dimensions) -> F64 {
  min(F64(bounds.width) / F64(shape.width), F64(bounds.height) / F64(shape.height))
}

fn scaled(shape: Dimensions, scale: F64) -> Dimensions {
  Dimensions {
    width: max(nearest(F64(shape.width) * scale), 1),
    height: max(nearest(F64(shape.height) * scale), 1),
  }
}

// This enlarges the crop until each output pixel covers a whole block of it, and averages that
// block.
pub fn shrink(image: Image, conversion: Conversion, plan: Plan) -> Image {
  pixels = image.map(row => decode(row, conversion.from))
  range(plan.down.count).map(y => range(plan.across.count).flat_map(x => {
    var block = List<List<Int>>()
    for fine_y in y * plan.down.length..(y + 1) * plan.down.length {
      for fine_x in x * plan.across.length..(x + 1) * plan.across.length {
        block.push(pixels[source_of(plan.down, fine_y)][source_of(plan.across, fine_x)])
      }
    }

    convert(average(block, largest_sample(conversion.from)), conversion)
  }))
}

// Pastes the picture onto the middle of a blank tile.
pub fn paste(image: Image, conversion: Conversion, plan: Plan) -> Image {
  blank = margin_pixel(image, conversion)
  var tile = List.filled(plan.output.height, range(plan.output.width).flat_map(_ => blank))
  left = first_margin(plan.output.width, plan.across.count)
  top = first_margin(plan.output.height, plan.down.count)
  for y, row in shrink(image, conversion, plan) {
    for at, byte in row { tile[top + y][left * blank.size + at] = byte }
  }

  tile
}

// The spare pixels are dealt out in turn, beginning with the right or the bottom.
fn first_margin(side: Int, picture: Int) -> Int { range(side - picture).count(at => at % 2 == 1) }

pub fn margin_pixel(image: Image, conversion: Conversion) -> List<u8> {
  color = if conversion.on is some(on) {
    [on.red, on.green, on.blue, 255].map(sample => ratio(sample, 255))
  } else {
    corner = decode(image[0], conversion.from)[0]
    corner.map(sample => ratio(sample, largest_sample(conversion.from)))
  }

  convert(color, conversion)
}

// The source pixel that a pixel of the enlarged crop comes from.
fn source_of(axis: Axis, fine: Int) -> Int { axis.start + fine / axis.count }

// Red, green, blue and alpha, each from 0 to 1.
fn average(block: [List<Int>], top: Int) -> List<Ratio> {
  alpha = block.sum(each => each[3])
  colors = range(3).map(channel => {
    if alpha == 0 {
      return ratio(block.sum(each => each[channel]), block.size * top)
    }

    ratio(block.sum(each => each[channel] * each[3]), alpha * top)
  })

  colors + [ratio(alpha, block.size * top)]
}

fn convert(take pixel: List<Ratio>, conversion: Conversion) -> List<u8> {
  if conversion.on is not none or not has_alpha(conversion.to) {
    on = conversion.on else Background { red: 255, green: 255, blue: 255 }
    clear = ratio(1, 1).plus(pixel[3].times(ratio(-1, 1)))
    for channel, behind in [on.red, on.green, on.blue] {
      pixel[channel] = pixel[channel].times(pixel[3]).plus(ratio(behind, 255).times(clear))
    }

    pixel[3] = ratio(1, 1)
  }

  if is_gray(conversion.to) {
    var gray = ratio(0, 1)
    for channel, share in [299, 587, 114] {
      gray = gray.plus(pixel[channel].times(ratio(share, 1000)))
    }

    pixel[0] = gray
  }

  top = ratio(largest_sample(conversion.to), 1)
  encode(pixel.map(sample => sample.times(top).plus(ratio(1, 2)).floor()), conversion.to)
}

// Floats can't tell a half from what's just short of one in 16 bits.
data Ratio { above: i128, below: i128 }

fn ratio(above: i128, below: i128) -> Ratio {
  var divisor = below, rest = above.abs()
  while rest != 0 { (divisor, rest) = (rest, divisor % rest) }
  Ratio { above: above / divisor, below: below / divisor }
}

fn Ratio.times(self, other: Ratio) -> Ratio { ratio(@above * other.above, @below * other.below) }

fn Ratio.plus(self, other: Ratio) -> Ratio {
  ratio(@above * other.below + other.above * @below, @below * other.below)
}

fn Ratio.floor(self) -> Int { Int(@above / @below) }

// The nudge takes a half up even where a float falls just short of it.
fn nearest(value: F64) -> Int { (value + 1e-9).round().to_int() else panic("not a number") }
