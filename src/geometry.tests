fn sized(width: Side, height: Side) -> Dimensions { Dimensions { width, height } }

test "a fit touches the box and keeps the image's shape" {
  expect plan(sized(4000, 3000), :fit, sized(200, 200)).output == sized(200, 150)
  expect plan(sized(3000, 4000), :fit, sized(200, 200)).output == sized(150, 200)
  expect plan(sized(4000, 3000), :fit, sized(200, max_side)).output == sized(200, 150)
}

test "a fit rounds to the nearest pixel, with a half going up, but never to none" {
  expect plan(sized(10, 4), :fit, sized(3, 3)).output == sized(3, 1)
  expect plan(sized(10, 5), :fit, sized(3, 3)).output == sized(3, 2)
  expect plan(sized(max_side, 1), :fit, sized(3, 3)).output == sized(3, 1)
}

test "a half also goes up in a fit's width, and in either side of a fill's crop" {
  expect plan(sized(5, 10), :fit, sized(3, 3)).output == sized(2, 3)
  expect plan(sized(9, 5), :fill, sized(1, 2)).across == Axis { start: 3, length: 3, count: 1 }
  expect plan(sized(5, 9), :fill, sized(2, 1)).down == Axis { start: 3, length: 3, count: 1 }
}

test "a narrow image stops at the side that it touches first" {
  // At the box's full height it would be 1.4 pixels wide, which also rounds to 1.
  expect plan(sized(14, 1000), :fit, sized(1, 100)).output == sized(1, 71)
}

test "an image that already fits isn't enlarged" {
  expect plan(sized(30, 20), :fit, sized(200, 200)).output == sized(30, 20)
}

test "a fill has the box's dimensions, and shows the middle" {
  wide = plan(sized(4000, 3000), :fill, sized(64, 64))
  expect wide.across == Axis { start: 500, length: 3000, count: 64 }
  expect wide.down == Axis { start: 0, length: 3000, count: 64 }

  tall = plan(sized(100, 1000), :fill, sized(50, 20))
  expect tall.across == Axis { start: 0, length: 100, count: 50 }
  expect tall.down == Axis { start: 480, length: 40, count: 20 }
}

test "a pad has the box's dimensions, with the fit in its middle" {
  page = plan(sized(4960, 7016), :pad, sized(200, 200))
  expect page == Plan { ..plan(sized(4960, 7016), :fit, sized(200, 200)), output: sized(200, 200) }
  expect (page.left_margin(), page.across.count, page.top_margin()) == (29, 141, 0)

  dot = plan(sized(1, 1), :pad, sized(max_side, 4))
  expect dot.output == sized(max_side, 4) and dot.across.count == 1 and dot.down.count == 1
  expect (dot.left_margin(), dot.top_margin()) == (499_999, 1)
}

test "when a fill can't crop both sides equally, the right or the bottom loses the odd pixel" {
  expect plan(sized(5, 2), :fill, sized(1, 1)).across == Axis { start: 1, length: 2, count: 1 }
  expect plan(sized(2, 5), :fill, sized(1, 1)).down == Axis { start: 1, length: 2, count: 1 }
}

test "an image that doesn't cover the box is only cropped to its shape" {
  small = plan(sized(300, 40), :fill, sized(200, 100))
  expect small.across == Axis { start: 110, length: 80, count: 80 }
  expect small.down == Axis { start: 0, length: 40, count: 40 }
  expect plan(sized(1, 1), :fill, sized(max_side, 1)).output == sized(1, 1)
}
