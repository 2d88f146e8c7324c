fn sized(width: Side, height: Side) -> Dimensions { Dimensions { width, height } }

test "a fit touches the box and keeps the image's shape" {
  expect plan(sized(4000, 3000), :fit, sized(200, 200)).output() == sized(200, 150)
  expect plan(sized(3000, 4000), :fit, sized(200, 200)).output() == sized(150, 200)
  expect plan(sized(4000, 3000), :fit, sized(200, max_side)).output() == sized(200, 150)
}

test "a fit rounds to the nearest pixel, with a half going up, but never to none" {
  expect plan(sized(10, 4), :fit, sized(3, 3)).output() == sized(3, 1)
  expect plan(sized(10, 5), :fit, sized(3, 3)).output() == sized(3, 2)
  expect plan(sized(max_side, 1), :fit, sized(3, 3)).output() == sized(3, 1)
}

test "an image that already fits isn't enlarged" {
  expect plan(sized(30, 20), :fit, sized(200, 200)).output() == sized(30, 20)
}
