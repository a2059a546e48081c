// Each number's bits say which of the eight boxes before it are a box's inputs. A link has up to
// three labels.
fn inputs_from(patterns: [u8]) -> List<List<Link>> {
  var inputs = List<List<Link>>()
  for target, pattern in patterns {
    var links = List<Link>()
    for bit in 0..min(8, target) {
      labels = List.filled_by((Int(pattern) + target + bit) % 4, i => "{bit}.{i}")
      if ((pattern >> bit) & 1) == 1 { links.push(Link { source: target - 1 - bit, labels }) }
    }

    inputs.push(links)
  }

  inputs
}

// The boxes' heights are odd and even, and some are several times others.
fn height_from(pattern: u8) -> Int { 54 + Int(pattern) * 37 % 200 }

fn layout_from(patterns: [u8]) -> Layout {
  Layout.of(inputs_from(patterns), patterns.map(height_from))
}

type Patterns = List<u8> where it.size <= 20

test "boxes are inside the picture, and never overlap" (patterns: Patterns) {
  Layout { boxes, width, height, .. } = layout_from(patterns)
  expect boxes.map(box => box.height) == patterns.map(height_from)
  for i, box in boxes {
    expect 0 <= box.x <= width - box_width and 0 <= box.y <= height - box.height
    expect boxes[..i].all(
      other => (other.x - box.x).abs() > box_width
        or other.y > box.y + box.height
        or box.y > other.y + other.height
    )
  }
}

test "each line runs rightward from its source to its target, and behind no box" (
  patterns: Patterns,
) {
  inputs = inputs_from(patterns)
  Layout { boxes, lines, .. } = layout_from(patterns)
  expect lines.size == inputs.sum(links => links.size)
  for line in lines {
    (from, to) = (boxes[line.source], boxes[line.target])
    expect inputs[line.target].any(link => link.source == line.source) and from.x < to.x
    expect line.points.first() == Point { x: from.x + box_width, y: from.y + from.height / 2 }
    expect line.points.last() == Point { x: to.x, y: to.y + to.height / 2 }
    for point in line.points[1..line.points.size - 1] {
      expect not boxes.any(box => box.x == point.x and box.y <= point.y <= box.y + box.height)
    }
  }
}

// Returns points all along a line. With level ends, the same curve gives a straight stretch.
fn trail_of(line: Line) -> List<Point> {
  var trail = List<Point>()
  for i in 1..line.points.size {
    (from, to) = (line.points[i - 1], line.points[i])
    for t in 0..=10 {
      u = 10 - t
      x = u * u * u * from.x + 3 * u * t * 5 * (from.x + to.x) + t * t * t * to.x
      y = u * u * (u + 3 * t) * from.y + t * t * (t + 3 * u) * to.y
      trail.push(Point { x: x / 1_000, y: y / 1_000 })
    }
  }

  trail
}

fn Place.middle(self) -> Point { Point { x: @x + box_width / 2, y: @y + @height / 2 } }

// Says whether a label overlaps or touches a rectangle, which is a point if it has no size.
fn Label.meets(self, middle: Point, width: Int = 0, height: Int = 0) -> Bool {
  2 * (@middle.x - middle.x).abs() <= label_width + width
    and 2 * (@middle.y - middle.y).abs() <= label_height + height
}

type FewPatterns = List<u8> where it.size <= 8

test "a link's labels can all be read, and are on its own line and no other" (
  patterns: FewPatterns,
) {
  inputs = inputs_from(patterns)
  Layout { boxes, lines, height, .. } = layout_from(patterns)
  trails = lines.map(trail_of)
  for i, line in lines {
    link = Link { source: line.source, labels: line.labels.map(label => label.text) }
    expect inputs[line.target].has(link)
    if line.labels.is_empty() { continue }
    expect line.labels.any(label => trails[i].any(point => label.meets(point)))

    for row, label in line.labels {
      top = line.labels[0].middle
      expect label.middle == Point { ..top, y: top.y + label_height * row }
      expect label_height / 2 <= label.middle.y <= height - label_height / 2
      expect not boxes.any(box => label.meets(box.middle(), box_width, box.height))
      for j, other in lines {
        if j == i { continue }
        expect not other.labels.any(it => label.meets(it.middle, label_width, label_height))
        expect not trails[j].any(point => label.meets(point))
      }
    }
  }
}

test "a chain is drawn in a straight line" {
  layout = Layout.of([[], [Link { source: 0 }], [Link { source: 1 }]], [54, 54, 54])
  expect layout.lines.map(line => line.path()) == [
    "M192 43C208 43 208 43 224 43L312 43C328 43 328 43 344 43",
    "M520 43C536 43 536 43 552 43L640 43C656 43 656 43 672 43",
  ]
}
