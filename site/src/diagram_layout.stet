// Where the diagram's boxes and lines go. Data flows from left to right, a column at a time.
// Boxes are in the even columns, and the lines' labels are in the odd ones.

pub const box_width = 176
const label_width = 88  // This fits "366-day window".
const label_height = 14
const column_gap = 32
const row_gap = 22
const margin = 16

pub data Point { x: Int, y: Int }

// One of a box's inputs, by its position, and what to write on the line from it.
pub data Link { source: Size, labels: List<Text> = [] }

pub data Label { text: Text, middle: Point }

// A line curves from each even point to the next, and runs straight across a column between those.
pub data Line { source: Size, target: Size, points: List<Point>, labels: List<Label> }

// Where a box's top left corner goes, and how tall it is.
pub data Place { x: Int, y: Int, height: Int }

pub data Layout { boxes: List<Place>, lines: List<Line>, width: Int, height: Int }

// A place in a column, for a box, for one line's labels, or for the lines that pass through on
// their way from a box. `y` is its middle, and `neighbors` is the slots that it's joined to in the
// columns on each side.
data Slot { column: Int, height: Int, y: Int = 0, neighbors: List<Size> = [] }

// The slots that a line visits.
data Route { slots: List<Size>, labels: List<Text> }

// `inputs` has the links to each box, whose sources all come before it.
pub fn Layout.of(inputs: [List<Link>], heights: [Int]) -> Layout {
  require heights.size == inputs.size

  sources = inputs.map(links => links.map(link => link.source))
  columns = columns_for(sources)
  var slots = List.filled_by(columns.size, i => Slot { column: 2 * columns[i], height: heights[i] })
  routes = add_routes(edit slots, inputs)
  column_count = (slots.map(slot => slot.column).max() else 0) + 1
  for _ in 0..4 {
    for column in 0..column_count { arrange(edit slots, column, toward: column - 1) }
    for column in reverse 0..column_count { arrange(edit slots, column, toward: column + 1) }
  }

  top = slots.map(slot => slot.y - slot.height / 2).min() else 0
  for edit slot in slots { slot.y += margin - top }
  Layout {
    boxes: slots[..sources.size].map(slot => Place {
      x: slot.left(),
      y: slot.y - slot.height / 2,
      height: slot.height,
    }),
    lines: routes.map(route => line_along(slots, route)),
    width: (slots.map(slot => slot.right()).max() else 0) + margin,
    height: (slots.map(slot => slot.y + slot.height / 2).max() else 0) + margin,
  }
}

fn Slot.left(self) -> Int {
  margin + (@column + 1) / 2 * box_width + @column / 2 * label_width + @column * column_gap
}

fn Slot.right(self) -> Int {
  @left() + if @column % 2 == 0 { box_width } else { label_width }
}

// A box goes just after its last input, or if it has none, just before the first box that uses it.
fn columns_for(sources: [List<Size>]) -> List<Int> {
  var columns = List<Int>(), first_use = Map<Size, Int>()
  for inputs in sources {
    column = inputs.map(source => columns[source] + 1).max() else 0
    for source in inputs {
      first_use[source] = min(first_use.get(source) else column, column)
    }

    columns.push(column)
  }

  for source, column in first_use {
    if sources[source].is_empty() { columns[source] = column - 1 }
  }

  columns
}

// Adds a slot wherever a line crosses a column, so that the line goes between the boxes and labels
// there. Lines from one source share these, but a line with labels has its last one to itself.
fn add_routes(edit slots: List<Slot>, inputs: [List<Link>]) -> List<Route> {
  var routes = List<Route>(), crossings = Map<(Size, Int), Size>()
  for target, links in inputs {
    for link in links {
      Link { source, labels } = link
      var route: List<Size> = [source]
      for column in slots[source].column + 1..slots[target].column {
        height = if column + 1 == slots[target].column { labels.size * label_height } else { 0 }
        crossing = if height > 0 {
          slots.size
        } else {
          copy crossings.get_or_insert((source, column), slots.size)
        }

        if crossing == slots.size { slots.push(Slot { column, height }) }
        route.push(crossing)
      }

      route.push(target)
      for i in 1..route.size {
        slots[route[i]].neighbors.push(route[i - 1])
        slots[route[i - 1]].neighbors.push(route[i])
      }

      routes.push(Route { slots: route, labels })
    }
  }

  routes
}

// Moves each slot of a column as near as it can get to its neighbors in another.
fn arrange(edit slots: List<Slot>, column: Int, toward: Int) {
  var wishes = List<(Int, Size)>()
  for index, slot in slots {
    if slot.column != column { continue }
    levels = slot.neighbors.filter(i => slots[i].column == toward).map(i => slots[i].y)
    wishes.push((if levels.is_empty() { slot.y } else { levels.sum() / levels.size }, index))
  }

  wishes.sort()
  var next_free: Int? = none, pushed = 0
  for (wish, index) in wishes {
    edit slot = slots[index]
    slot.y = if next_free is some(top) { max(wish, top + slot.height / 2) } else { wish }
    next_free = slot.y + slot.height / 2 + row_gap
    pushed += slot.y - wish
  }

  // Making room only pushes slots down, so this centers the column again.
  for (_, index) in wishes { slots[index].y -= pushed / wishes.size }
}

fn line_along(slots: [Slot], route: Route) -> Line {
  stops = route.slots
  var points = List<Point>()
  for i in 1..stops.size {
    (from, to) = (stops[i - 1], stops[i])
    points.push(Point { x: slots[from].right(), y: slots[from].y })
    points.push(Point { x: slots[to].left(), y: slots[to].y })
  }

  place = slots[stops[stops.size - 2]]
  (x, first_y) = (place.left() + label_width / 2, place.y - (place.height - label_height) / 2)
  var labels = List<Label>()
  for i, text in route.labels {
    labels.push(Label { text, middle: Point { x, y: first_y + label_height * i } })
  }

  Line { source: stops[0], target: stops[stops.size - 1], points, labels }
}

// Returns the line as an SVG path.
pub fn Line.path(self) -> Text {
  var path = ""
  for pair in @points.chunks(2) {
    (from, to) = (pair[0], pair[1])
    middle = (from.x + to.x) / 2
    path.add(if path.is_empty() { "M" } else { "L" })
    path.add("{from.x} {from.y}C{middle} {from.y} {middle} {to.y} {to.x} {to.y}")
  }

  path
}
