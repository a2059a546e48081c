// Frames run from a small phone's to a wall's, and diagrams from one box to 700 layers.
data Sizes { frame_x: u16, frame_y: u16, size_x: u16, size_y: u16, box_x: u8, box_y: u8 }

// It has one box, which is 176 by 64 and inside the margins.
fn Sizes.framing(self) -> Framing {
  frame = Pair { x: F64(240 + @frame_x % 3_000), y: F64(176 + @frame_y % 2_000) }
  (spare_x, spare_y) = (3.5 * F64(@size_x), F64(@size_y))
  middle = Pair {
    x: 104.0 + spare_x * F64(@box_x) / 255.0,
    y: 48.0 + spare_y * F64(@box_y) / 255.0,
  }

  var middles = Map<Text, Pair>()
  middles["box"] = middle
  Framing { frame, size: Pair { x: 208.0 + spare_x, y: 96.0 + spare_y }, middles }
}

// Returns the pixels to a unit, and how far the box is drawn from the frame's middle.
fn drawn(framing: Framing, view: Zoom) -> (F64, Pair) {
  (picture, size, middle) = (framing.picture(), framing.size, framing.middles["box"])
  unit = min(picture.x / size.x, picture.y / size.y) * view.scale
  x = (middle.x - size.x / 2.0) * unit - (view.x - 0.5) * picture.x * view.scale
  y = (middle.y - size.y / 2.0) * unit - (view.y - 0.5) * picture.y * view.scale
  (unit, Pair { x, y })
}

fn expect_readable(framing: Framing, view: Zoom) {
  (unit, offset) = drawn(framing, view)
  expect 13.0 * unit >= 10.0
  expect offset.x.abs() + 88.0 * unit <= framing.frame.x / 2.0
  expect offset.y.abs() + 32.0 * unit <= framing.frame.y / 2.0
}

test "a diagram opens readable with its box in view, and whole if it can" (sizes: Sizes) {
  framing = sizes.framing()
  view = framing.opening("box")
  expect_readable(framing, view)

  Framing { frame, size, .. } = framing
  expect framing.shows_all(view)
    == (10.0 * size.x <= 13.0 * frame.x and 10.0 * size.y <= 13.0 * frame.y)
  expect framing.shows_all(Zoom.new()) and view.scale < framing.most()
}

test "a diagram stays readable, however it and its frame change" (first: Sizes, second: Sizes) {
  (before, after) = (first.framing(), second.framing())
  expect_readable(after, after.carry(before, before.opening("box"), "box"))

  // This reader has zoomed in a little.
  closer = before.showing("box", 1.01 * before.opening("box").scale)
  (unit, _) = drawn(after, after.carry(before, closer, "box"))
  expect unit >= drawn(before, closer).0 * 0.999
}
