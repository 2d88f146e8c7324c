import ./formats { Format }
import ./geometry { Dimensions }
import ./model { Image, Small, noise, range }

const gray: Conversion = Conversion { from: :gray8, to: :gray8 }

fn padded(source: (Int, Int), box: (Int, Int)) -> Plan {
  tile = Dimensions { width: box.0, height: box.1 }
  geometry.plan(Dimensions { width: source.0, height: source.1 }, :pad, tile)
}

// The rows that are given after each source row.
fn turns(image: Image, plan: Plan, conversion: Conversion = gray) -> List<Image> {
  var canvas = Canvas(plan, conversion), given = List.filled(image.size, Image())
  expect not canvas.has_row()
  for y, row in image {
    canvas.add_row(row)
    while canvas.has_row() {
      finished = canvas.next_row()
      expect finished.index == given.sum(rows => rows.size)
      given[y].push(finished.bytes)
    }
  }

  given
}

test "the right and the bottom get the odd pixel of margin" {
  expect turns([[7, 9]], padded((2, 1), (5, 2))) == [[[7, 7, 9, 7, 7], [7, 7, 7, 7, 7]]]
}

test "the top margin is given with the first source row, and the bottom with the last" {
  image: Image = [[1, 3], [5, 7], [10, 30], [50, 70]]
  expect turns(image, padded((2, 4), (1, 7))) == [[[1], [1]], [[4]], [], [[40], [1], [1], [1]]]
}

test "it agrees with the model" (
  source: (Small, Small),
  box: (Small, Small),
  conversion: Conversion,
  seed: u64,
) {
  image = noise(source.0, source.1, conversion.from, seed)
  plan = padded(source, box)
  expect turns(image, plan, conversion).flat_map(rows => rows)
    == model.paste(image, conversion, plan)
}

test "without a background, a solid color fills the whole box with one color" (
  source: (Small, Small),
  box: (Small, Small),
  from: Format,
  bytes: [u8; 8],
) {
  conversion = Conversion { from, to: each(Format.all) }
  dot = copy bytes[..from.pixel_size]
  color = if conversion.to == from {
    dot
  } else {
    turns([dot], padded((1, 1), (1, 1)), conversion)[0][0]
  }

  image = List.filled(source.1, range(source.0).flat_map(_ => dot))
  expect turns(image, padded(source, box), conversion).flat_map(rows => rows)
    == List.filled(box.1, range(box.0).flat_map(_ => color))
}
