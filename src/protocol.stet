// The words on the wire, which README.md describes.
import codec
import ./formats { Background, Conversion, Format }
import ./geometry { Dimensions, Mode, Plan, Side, max_side }
import ./ideal_reply { is_error_line, promised_sizes, row_heading }
import ./shrinker { Row }

pub const max_line_size = 4096
const max_label_size = 32
const max_versions = 32

// The server keeps one row of totals for each version, so this bounds a request's memory.
const max_total_width = 100_000

// A label can't hold a space or a line break, so it can't upset the framing of a reply.
pub type Label = Text where 1 <= it.size <= max_label_size, it.bytes.all(is_label_byte)

fn is_label_byte(byte: u8) -> Bool { byte is 'a'..='z' | 'A'..='Z' | '0'..='9' | '-' | '_' }

pub data Version { label: Label, plan: Plan, conversion: Conversion }

pub type Request {
  pub readonly source: Dimensions,
  pub readonly format: Format,
  pub readonly versions: List<Version>,
}
  // Every version is of the image that was announced.
  claim every version in @versions {
    version.plan.source == @source and version.conversion.from == @format
  }
  // A label says which version a row belongs to.
  claim has_distinct_labels(@versions)
  // These limits bound a request's memory.
  claim 1 <= @versions.size <= 32
  claim @versions.sum(version => version.plan.output.width) <= 100_000

pub spec fn has_distinct_labels(versions: [Version]) -> Bool {
  every later in 0..versions.size {
    every earlier in 0..later { versions[earlier].label != versions[later].label }
  }
}

// Why a connection is being closed. The case's name is the code that the client is sent.
pub type Refusal =
  | bad_request
  | bad_dimensions
  | bad_label
  | bad_mode
  | bad_format
  | bad_option
  | duplicate_label
  | too_many_sizes
  | too_wide
  | line_too_long
  | truncated
  | timed_out
  | busy
  | shutting_down

table explain(refusal: Refusal) -> Text {
  :bad_request     => "expected shrink WxH LABEL=MODE:WxH ..."
  :bad_dimensions  => "dimensions are WxH, each from 1 to {max_side}"
  :bad_label       => "a label is 1 to {max_label_size} letters, digits, - or _"
  :bad_mode        => "the mode is fit, fill or pad"
  :bad_format      => "a format is gray8, gray16, rgb8, rgb16, rgba8 or rgba16"
  :bad_option      => "the options are as=FORMAT and on=RRGGBB, each once at most"
  :duplicate_label => "each size needs a label of its own"
  :too_many_sizes  => "ask for at most {max_versions} sizes"
  :too_wide        => "the versions' widths may add up to at most {max_total_width}"
  :line_too_long   => "a request is at most {max_line_size} bytes"
  :truncated       => "the image ended before its last row"
  :timed_out       => "nothing arrived for too long"
  :busy            => "the server is full, so try again later"
  :shutting_down   => "the server is stopping, so try again later"
}

// Reads a line such as "shrink 4000x3000:rgb16 list=fit:200x200,as=rgb8 tile=fill:64x64".
pub fn parse_request(line: [u8]) -> Request {
  claim never panics

  words = (line.utf8() else fail Refusal.bad_request).words().list()
  ["shrink", image, _, ..] = words else fail Refusal.bad_request
  (dimensions, format_name) = image.cut(':')
  source = parse_dimensions(dimensions)
  format = parse_format(format_name else "rgba8")
  sizes = words[2..]
  if sizes.size > max_versions { fail Refusal.too_many_sizes }

  var versions = List<Version>()
  for size in sizes { versions.push(parse_version(size, source, format, versions)) }

  total_width = versions.sum(version => version.plan.output.width)
  if total_width > max_total_width { fail Refusal.too_wide }
  Request { source, format, versions }
}

fn parse_version(word: Str, source: Dimensions, format: Format, earlier: [Version]) -> Version {
  claim if succeeds {
    result.plan.source == source
      and result.conversion.from == format
      and every other in earlier { other.label != result.label }
  }

  (name, some(rest)) = word.cut('=') else fail Refusal.bad_request
  (mode_name, some(details)) = rest.cut(':') else fail Refusal.bad_request
  (box, options) = details.cut(',')
  label = Label.of(name) else fail Refusal.bad_label
  mode = Mode.from_name(mode_name) else fail Refusal.bad_mode
  plan = geometry.plan(source, mode, parse_dimensions(box))
  if earlier.any(other => other.label == label) { fail Refusal.duplicate_label }
  Version { label, plan, conversion: parse_options(options, format) }
}

fn parse_options(text: Str?, from: Format) -> Conversion {
  claim if succeeds { result.from == from }

  options = text else return Conversion { from, to: from }
  var to: Format? = none, on: Background? = none
  for option in options.split(',') {
    match option.cut('=') {
      ("as", some(name)) if to is none => to = parse_format(name)
      ("on", some(digits)) if on is none => on = parse_background(digits)
      else => fail Refusal.bad_option
    }
  }

  Conversion { from, to: to else from, on }
}

fn parse_background(digits: Str) -> Background {
  some([red, green, blue]) = codec.from_hex(digits) else fail Refusal.bad_option
  Background { red, green, blue }
}

fn parse_format(name: Str) -> Format { Format.from_name(name) else fail Refusal.bad_format }

fn parse_dimensions(text: Str) -> Dimensions {
  (width, some(height)) = text.cut('x') else fail Refusal.bad_dimensions
  Dimensions { width: parse_side(width), height: parse_side(height) }
}

fn parse_side(text: Str) -> Side {
  number = text.parse_digits(10) else fail Refusal.bad_dimensions
  Side.of(number) else fail Refusal.bad_dimensions
}

// The first reply, which promises each version's dimensions.
pub fn promise_line(request: Request) -> Text {
  claim result == "ok".bytes + promised_sizes(request.versions) + "\n".bytes

  var line = "ok"
  for at, version in request.versions {
    invariant line == "ok".bytes + promised_sizes(request.versions[..at])

    output = version.plan.output
    line.add(" {version.label}={output.width}x{output.height}")
  }

  line + "\n"
}

pub fn row_frame(label: Label, row: Row) -> List<u8> {
  claim result == row_heading(label, row.index, row.bytes.size) + row.bytes

  concat(["row {label} {row.index} {row.bytes.size}\n", row.bytes])
}

pub const done_line = "done\n"

pub fn error_line(refusal: Refusal) -> Text {
  claim is_error_line(result)

  "error {refusal.name} {explain(refusal)}\n"
}
