// Each number's bits say which of the eight boxes before it are a box's inputs.
fn sources_from(patterns: [u8]) -> List<List<Size>> {
  var sources = List<List<Size>>()
  for target, pattern in patterns {
    var inputs = List<Size>()
    for bit in 0..min(8, target) {
      if ((pattern >> bit) & 1) == 1 { inputs.push(target - 1 - bit) }
    }

    sources.push(inputs)
  }

  sources
}

type Patterns = List<u8> where it.size <= 20

test "boxes are inside the picture, and never overlap" (patterns: Patterns) {
  Layout { boxes, width, height, .. } = Layout.of(sources_from(patterns))
  for i, box in boxes {
    expect 0 <= box.x <= width - box_width and 0 <= box.y <= height - box_height
    expect boxes[..i].all(
      other => (other.x - box.x).abs() > box_width or (other.y - box.y).abs() > box_height
    )
  }
}

test "each line runs rightward from its source to its target, and behind no box" (
  patterns: Patterns,
) {
  sources = sources_from(patterns)
  Layout { boxes, lines, .. } = Layout.of(sources)
  expect lines.size == sources.sum(inputs => inputs.size)
  for line in lines {
    (from, to) = (boxes[line.source], boxes[line.target])
    expect sources[line.target].has(line.source) and from.x < to.x
    expect line.points.first() == Point { x: from.x + box_width, y: from.y + box_height / 2 }
    expect line.points.last() == Point { x: to.x, y: to.y + box_height / 2 }
    for point in line.points[1..line.points.size - 1] {
      expect not boxes.any(box => box.x == point.x and box.y <= point.y <= box.y + box_height)
    }
  }
}

test "a chain is drawn in a straight line" {
  layout = Layout.of([[], [0], [1]])
  expect layout.lines.map(line => line.path())
    == ["M192 43C244 43 244 43 296 43", "M472 43C524 43 524 43 576 43"]
}
