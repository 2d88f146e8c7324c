// The ways that a pixel can be laid out in bytes.

// A case's name is what a request calls it.
pub table Format | colors: Int | has_alpha: Bool | sample_size: Int | pixel_size: PixelSize {
  gray8          | 1           | false           | 1                | 1
  gray16         | 1           | false           | 2                | 2
  rgb8           | 3           | false           | 1                | 3
  rgb16          | 3           | false           | 2                | 6
  rgba8          | 3           | true            | 1                | 4
  rgba16         | 3           | true            | 2                | 8
}

pub const max_pixel_size = 8

pub type PixelSize = Int where 1 <= it <= max_pixel_size

// In every format, a sample is worked with as a level out of this.
pub const full = 65_535

// How many levels there are from one of the format's samples to the next.
pub inline fn Format.step(self) -> Int {
  if @sample_size == 1 { 257 } else { 1 }
}

pub data Background { red: u8, green: u8, blue: u8 }

// How the source's pixels become a version's. `on` is the background, if one was asked for.
pub data Conversion { from: Format, to: Format, on: Background? = none }

// Without alpha there's always a background, or a hidden color would show.
pub fn Conversion.background(self) -> Background? {
  if @to.has_alpha { return @on }
  @on else Background { red: 255, green: 255, blue: 255 }
}

// Without alpha, a pixel is read as having an alpha of 1 out of 1, which saves weighting its
// colors.
pub inline fn Format.alpha_step(self) -> Int {
  if @has_alpha { @step() } else { full }
}
