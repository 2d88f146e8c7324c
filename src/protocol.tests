import ./model { Options }

fn answer(line: [u8]) -> Text {
  request = parse_request(line) catch refusal { return refusal.name }
  promise_line(request)
}

test "the sizes are promised in the order that they were asked for" {
  expect answer("shrink 400x300 b=fit:40x40 A-1_=fill:8x8") == "ok b=40x30 A-1_=8x8\n"
}

test "a request needs the command, the dimensions and a whole size" {
  line = each("", "shrink", "shrink 4x4", "grow 4x4 a=fit:2x2", "shrink 4x4 a", "shrink 4x4 a=fit")
  expect answer(line) == "bad_request"
  expect answer([0xff, 0xfe]) == "bad_request"
}

test "a side is a plain number from 1 to a million" {
  bad = each("4", "4x", "x4", "0x4", "4x0", "-4x4", "+4x4", "4x4x4", "1000001x4")
  expect answer("shrink {bad} a=fit:2x2") == "bad_dimensions"
  expect answer("shrink 4x4 a=fit:{bad}") == "bad_dimensions"
  expect answer("shrink 4x18446744073709551617 a=fit:2x2") == "bad_dimensions"
  expect answer("shrink 1000000x1000000 a=fit:1000000x1") == "ok a=1x1\n"
}

test "labels are short, plain and different" {
  expect answer("shrink 4x4 {each("", "é", "a.b", "a".repeat(33))}=fit:2x2") == "bad_label"
  expect answer("shrink 4x4 a=fit:2x2 b=fit:2x2 a=fit:1x1") == "duplicate_label"
  expect answer("shrink 4x4 {"a".repeat(32)}=fit:2x2").starts_with("ok ")
}

expect answer("shrink 4x4 a=fit:2x2 A=fit:1x1") == "ok a=2x2 A=1x1\n"
expect answer("  shrink   4x4  a=fit:2x2 ") == "ok a=2x2\n"
expect answer("shrink 4x4 a=stretch:2x2") == "bad_mode"

test "the image's format is one of the six, and its dimensions are checked first" {
  bad = each("cmyk8", "", "RGB8", "rgb", "rgb8:rgb8", "rgb8,on=ffffff")
  expect answer("shrink 4x4:{bad} a=fit:2x2") == "bad_format"
  expect answer("shrink 0x4:{bad} a=fit:2x2") == "bad_dimensions"
}

test "a version's format is one of the six" {
  expect answer("shrink 4x4 a=fit:2x2,as={each("", "cmyk8", "RGB8", "rgb8=")}") == "bad_format"
}

test "an option is known, whole and given once" {
  bad = each(
    "",
    "as",
    "on",
    "=",
    "AS=rgb8",
    "as=rgb8,",
    ",as=rgb8",
    "as=rgb8,as=rgb8",
    "on=000000,as=rgb8,on=000000",
  )
  expect answer("shrink 4x4 a=fit:2x2,{bad}") == "bad_option"
}

test "a background is six hex digits" {
  bad = each(
    "",
    "fff",
    "ffff",
    "+fffff",
    "0xffff",
    "ff_fff",
    "fffffg",
    "ffffé",
    "fffffff",
    "ffffffff",
  )
  expect answer("shrink 4x4 a=fit:2x2,on={bad}") == "bad_option"
}

test "a word's options are checked after the rest of it, and from the left" {
  expect answer("shrink 4x4 a=fit,as=cmyk8") == "bad_request"
  expect answer("shrink 4x4 a,b=fit:2x2,as=cmyk8") == "bad_label"
  expect answer("shrink 4x4 a=fit,as=rgb8:2x2,") == "bad_mode"
  expect answer("shrink 4x4 a=fit:{each("0x2", "2x2:rgb8")},as=cmyk8") == "bad_dimensions"
  expect answer("shrink 4x4 a=fit:2x2 a=fit:2x2,{each("", "as=cmyk8")}") == "duplicate_label"
  expect answer("shrink 4x4 a=fit:2x2,as=RGB8,on=fff") == "bad_format"
  expect answer("shrink 4x4 a=fit:2x2,{each("dpi=300", "as=rgb8")},as=cmyk8") == "bad_option"
}

test "the leftmost faulty word decides, and the widths are added up last" {
  expect answer("shrink 4x4:cmyk8 a=zoom:2x2") == "bad_format"
  expect answer("shrink 4x4 a=fit:2x2, b=zoom:2x2") == "bad_option"
  expect answer("shrink 200000x1 a=fit:200000x1,as=cmyk8") == "bad_format"
}

test "a request may have 32 sizes" {
  sizes = List.filled_by(33, i => "v{i}=fit:2x2")
  expect answer("shrink 4x4 {sizes[..32].join(" ")}").starts_with("ok ")
  expect answer("shrink 4x4 {sizes.join(" ")}") == "too_many_sizes"
}

test "the versions may be 100,000 pixels wide in all" {
  expect answer("shrink 200000x1 a=fit:99999x1 b=fit:1x1") == "ok a=99999x1 b=1x1\n"
  expect answer("shrink 200000x1 a=fit:99999x1 b=fit:2x1") == "too_wide"
}

test "a pad is as wide as its box, however small the image is" {
  expect answer("shrink 1x1 a=pad:99999x1 b=fit:1x1") == "ok a=99999x1 b=1x1\n"
  expect answer("shrink 1x1 a=pad:100000x1 b=fit:1x1") == "too_wide"
}

type LabelSize = Int where 1 <= it <= 32

// Labels may be alike up to their last character.
fn label_for(at: Size, size: LabelSize) -> Text { "azAZ09-_".repeat(4)[..size - 1] + "{at}" }

test "a request of any size is read as it was written" (
  source: Dimensions,
  named: Format?,
  sizes: [(LabelSize, Mode, Dimensions, Options); 3],
) {
  var line = "shrink {source.width}x{source.height}", expected = List<Version>(), total_width = 0
  format = named else Format.rgba8
  if named is not none { line.add(":{format.name}") }
  for at, (label_size, mode, box, options) in sizes {
    label = label_for(at, label_size)
    line.add(" {label}={mode.name}:{box.width}x{box.height}{options.spelled()}")
    plan = geometry.plan(source, mode, box)
    expected.push(Version { label, plan, conversion: options.conversion(format) })
    total_width += plan.output.width
  }

  if total_width > 100_000 {
    expect answer(line) == "too_wide"
  } else {
    request = parse_request(line)
    expect request.source == source and request.format == format and request.versions == expected
  }
}

test "any line gets a one-line answer" (size: Text) {
  expect answer("shrink 40x30 {size}").lines().size == 1
  expect answer("shrink 40x30 a=fit:2x2,{size}").lines().size == 1
}
