// A drawing of some tables and the links between them, with the bad days in each.
import browser
import extra/zoomable { Zoomable }
import ../../src/board { ListedTable }
import ./dates
import ./diagram_layout { Layout, Link, Place, box_width }
import ./links
import ../../share/days

// A box has room for two lines of days, so that a warning seldom moves it.
const days_height = 33
const days_characters = 32
const box_padding = 14
const usual_height = 63  // for a box that hasn't been measured yet

// A link to a table that isn't among `tables` is left out.
pub view Diagram(tables: List<ListedTable>, current_id: Str = "", if_not_bad: Str = "Clean") {
  var figure: HTMLElement? = none
  var heights = Map<Text, Int>()  // by table
  live ids = tables.map(table => table.id)
  live layout = Layout.of(links_of(tables), @ids.map(id => @heights.get(id) else usual_height))

  // Only the browser knows how many lines a name takes, in the reader's fonts.
  task measure_boxes {
    restart on @ids, @figure

    root = @figure else return
    await next_draw()
    observer = ResizeObserver(_ => @heights = box_heights(root))
    for part in root.query_selector_all(".name, .days") { observer.observe(part) }
    await until false
  }

  <figure class="diagram" on.mount={@figure = element}>
    <Zoomable label="Diagram">
      <svg viewBox="0 0 {@layout.width} {@layout.height}" style.max-height="{@layout.height}px">
        for line in @layout.lines key (line.source, line.target) {
          <path
            class="link-line"
            class.bad={not tables[line.source].bad.is_empty()}
            d={line.path()}
          />
        }
        for line in @layout.lines key (line.source, line.target) {
          for i, label in line.labels key i {
            <text class="link-label" x={label.middle.x} y={label.middle.y}>{label.text}</text>
          }
        }
        for i, table in tables {
          <TableBox
            table={table}
            place={@layout.boxes[i]}
            is_current={table.id == current_id}
            if_not_bad={if_not_bad}
          />
        }
      </svg>
    </Zoomable>
    <figcaption>
      "Data flows from left to right. A red line carries bad days, and one with no label is a daily copy."
    </figcaption>
  </figure>
}

// A table that draws on one source in several ways has one link from it, with a label for each.
fn links_of(tables: [ListedTable]) -> List<List<Link>> {
  var positions = Map<Text, Size>()
  for position, table in tables { positions[table.id] = position }
  tables.map(table => {
    var by_source = Map<Size, Link>()
    for input in table.inputs {
      source = positions.get(input.source_id) else continue
      edit link = by_source.get_or_insert(source, Link { source })
      if input.draw is not :daily { link.labels.push(links.draw_text(input.draw)) }
    }

    by_source.values()
  })
}

fn box_heights(figure: HTMLElement) -> Map<Text, Int> {
  var heights = Map<Text, Int>()
  for box in figure.query_selector_all(".box") {
    id = box.get_attribute("data-table") else panic("a box has an id")
    heights[id] = height_of(box, ".name") + max(height_of(box, ".days"), days_height) + box_padding
  }

  heights
}

fn height_of(box: Element, part: Str) -> Int {
  box.query_selector(part)?.client_height else panic("a box has a name and days")
}

view TableBox(table: ListedTable, place: Place, is_current: Bool, if_not_bad: Str) {
  live runs: List<Text> = if table.bad.is_empty() { [if_not_bad] } else { dates.runs_of(table.bad) }
  live verdict = @runs.join(", ")
  live brief = dates.abridge(@runs, days_characters)

  <foreignObject x={place.x} y={place.y} width={box_width} height={place.height}>
    <a
      class="box"
      class.report={table.kind is :report}
      class.bad={not table.bad.is_empty()}
      class.current={is_current}
      href="/tables/{table.id}"
      aria-label="{table.name}: {@verdict}"
      data-tip="{table.name}: {@verdict}"
      data-table={table.id}
      draggable="false"
    >
      <span class="name">
        for i, piece in pieces_of(table.name) key i { {piece}<wbr/> }
      </span>
      if table.is_followed { <span class="star">"★"</span> }
      <span class="days">
        for i, part in @brief key i {
          if i + 1 < @brief.size { <span>"{part},"</span>" " } else { <span>{part}</span> }
        }
      </span>
    </a>
  </foreignObject>
}

// Cuts a name after each dot and underscore, which are the best places for it to wrap.
fn pieces_of(name: Str) -> List<Text> {
  var pieces: List<Text> = [""]
  for letter in name.chars {
    pieces[pieces.size - 1].push_char(letter)
    if letter is '.' | '_' { pieces.push("") }
  }

  pieces
}
