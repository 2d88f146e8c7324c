// Decides how large each version is, and which part of the source it shows.

pub const max_side = 1_000_000

pub type Side = Int where 1 <= it <= max_side
pub type Position = Int where 0 <= it <= max_side

pub data Dimensions { width: Side, height: Side }

pub type Mode = fit | fill | pad

// One direction of a picture: the `length` source pixels from `start` on become `count` pixels.
pub data Axis { start: Position, length: Side, count: Side }
  where count <= length, start + length <= max_side

// The axes give the picture, which lies in the middle of `output`. Any more of that is margin.
pub data Plan { source: Dimensions, across: Axis, down: Axis, output: Dimensions }
  where across.start + across.length <= source.width,
    down.start + down.length <= source.height,
    across.count <= output.width,
    down.count <= output.height

pub fn Plan.has_margins(self) -> Bool {
  @across.count < @output.width or @down.count < @output.height
}

// The right and the bottom get any odd pixel.
pub fn Plan.left_margin(self) -> Position { (@output.width - @across.count) / 2 }

pub fn Plan.top_margin(self) -> Position { (@output.height - @down.count) / 2 }

pub fn plan(source: Dimensions, mode: Mode, box: Dimensions) -> Plan {
  claim never panics
  claim result.source == source
  claim is_within(result.output, box) and is_within(picture_of(result), source)
  claim result.output == if mode is :pad { box } else { picture_of(result) }
  claim is_centered(result.across, source.width) and is_centered(result.down, source.height)
  claim if mode is :fit | :pad {
    crop_of(result) == source
      and if is_within(source, box) {
        picture_of(result) == source
      } else {
        is_scaled_to_touch(picture_of(result), source, box)
      }
  }

  claim if mode is :fill {
    is_scaled_to_touch(crop_of(result), box, source)
      and result.output == if is_within(box, source) { box } else { crop_of(result) }
  }

  match mode {
    :fit => fitted(source, box)
    :fill => {
      // Nothing is enlarged, so a box that the image doesn't cover only gives its shape.
      picture = shrunk_to_fit(box, source)
      centered(source, largest_of_shape(box, source), picture)
    }
    :pad => Plan { ..fitted(source, box), output: box }
  }
}

fn fitted(source: Dimensions, box: Dimensions) -> Plan {
  centered(source, source, shrunk_to_fit(source, box))
}

fn shrunk_to_fit(shape: Dimensions, bounds: Dimensions) -> Dimensions {
  if shape.width <= bounds.width and shape.height <= bounds.height { return shape }
  largest_of_shape(shape, bounds)
}

// Scales `shape` up or down until it just touches `bounds`.
fn largest_of_shape(shape: Dimensions, bounds: Dimensions) -> Dimensions {
  if shape.width * bounds.height >= shape.height * bounds.width {
    Dimensions { width: bounds.width, height: scaled(shape.height, bounds.width, shape.width) }
  } else {
    Dimensions { width: scaled(shape.width, bounds.height, shape.height), height: bounds.height }
  }
}

// Scales a side to the nearest whole pixel. A sliver keeps one pixel, so that it's still an image.
fn scaled(side: Side, numerator: Side, denominator: Side) -> Int {
  max((2 * side * numerator + denominator) / (2 * denominator), 1)
}

// The crop is the middle of the source, and the picture has no margins.
fn centered(source: Dimensions, crop: Dimensions, picture: Dimensions) -> Plan {
  left = (source.width - crop.width) / 2
  top = (source.height - crop.height) / 2
  Plan {
    source,
    across: Axis { start: left, length: crop.width, count: picture.width },
    down: Axis { start: top, length: crop.height, count: picture.height },
    output: picture,
  }
}

spec fn crop_of(plan: Plan) -> Dimensions {
  Dimensions { width: plan.across.length, height: plan.down.length }
}

spec fn picture_of(plan: Plan) -> Dimensions {
  Dimensions { width: plan.across.count, height: plan.down.count }
}

spec fn is_within(inner: Dimensions, outer: Dimensions) -> Bool {
  inner.width <= outer.width and inner.height <= outer.height
}

spec fn is_centered(axis: Axis, side: Int) -> Bool {
  after = side - axis.start - axis.length
  after == axis.start or after == axis.start + 1
}

// `shape` is scaled until it first touches `bounds`, and its other side stays in proportion.
spec fn is_scaled_to_touch(actual: Dimensions, shape: Dimensions, bounds: Dimensions) -> Bool {
  touches_sides = actual.width == bounds.width
    and shape.height * bounds.width <= bounds.height * shape.width
    and is_nearest_side(actual.height, shape.height * bounds.width, shape.width)
  touches_top = actual.height == bounds.height
    and shape.width * bounds.height <= bounds.width * shape.height
    and is_nearest_side(actual.width, shape.width * bounds.height, shape.height)
  touches_sides or touches_top
}

// `side` is the whole number nearest to the fraction, with a half going up, or is 1 where the
// fraction is less than that.
spec fn is_nearest_side(side: Int, numerator: Int, denominator: Int) -> Bool {
  error = side * denominator - numerator
  -denominator < 2 * error <= denominator or (side == 1 and numerator < denominator)
}

// The rule leaves no choice, so any change to the rounding breaks a claim of `plan`.
pub proof fn only_one_size_touches(
  a: Dimensions,
  b: Dimensions,
  shape: Dimensions,
  bounds: Dimensions,
) {
  require is_scaled_to_touch(a, shape, bounds), is_scaled_to_touch(b, shape, bounds)
  claim a == b
}

// A pad differs from the fit for the same box only by its margins.
pub proof fn a_pad_is_the_fit_on_its_box(source: Dimensions, box: Dimensions) {
  claim plan(source, :pad, box) == Plan { ..plan(source, :fit, box), output: box }
}
