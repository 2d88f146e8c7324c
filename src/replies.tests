// Spells pixels and replies for the tests, with none of the server's code.

// Opaque gray pixels in rgba8.
pub fn grays(levels: [u8]) -> List<u8> { levels.flat_map(gray => [gray, gray, gray, 255]) }

// Samples of 16 bits.
pub fn deep(samples: [u16]) -> List<u8> { samples.flat_map(sample => sample.be_bytes()) }

// Row `y` of a version, with its line.
pub fn row_of(label: Str, y: Int, bytes: [u8]) -> List<u8> {
  concat(["row {label} {y} {bytes.size}\n", bytes])
}

pub const small_image = "shrink 1x1 a=fit:1x1\nRGBA"
pub const small_reply = "ok a=1x1\nrow a 0 4\nRGBAdone\n"

pub const gray_dot = "shrink 1x1:gray8 a=fit:1x1\n\u{7}"
pub const gray_dot_reply = "ok a=1x1\nrow a 0 1\n\u{7}done\n"

pub const bad_request = "error bad_request expected shrink WxH LABEL=MODE:WxH ...\n"
pub const bad_dimensions = "error bad_dimensions dimensions are WxH, each from 1 to 1000000\n"
pub const bad_mode = "error bad_mode the mode is fit, fill or pad\n"
pub const bad_format = "error bad_format a format is gray8, gray16, rgb8, rgb16, rgba8 or rgba16\n"

pub const bad_option =
  "error bad_option the options are as=FORMAT and on=RRGGBB, each once at most\n"

pub const too_many_sizes = "error too_many_sizes ask for at most 32 sizes\n"
pub const too_wide = "error too_wide the versions' widths may add up to at most 100000\n"
pub const line_too_long = "error line_too_long a request is at most 4096 bytes\n"
pub const truncated = "error truncated the image ended before its last row\n"
pub const timed_out = "error timed_out nothing arrived for too long\n"
pub const busy = "error busy the server is full, so try again later\n"
pub const shutting_down = "error shutting_down the server is stopping, so try again later\n"
