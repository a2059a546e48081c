// A drawing of some tables and the links between them, with the bad days in each.
import browser
import page
import extra/zoomable { Zoomable }
import extra/zoomable/zoom { Zoom }
import ../../src/board { ListedTable }
import ./dates
import ./diagram_frame { Framing, Pair }
import ./diagram_layout { Layout, Link, Place, box_width }
import ./links
import ../../share/days

// A box has room for two lines of days, so that a warning seldom moves it.
const days_height = 33
const days_characters = 32
const box_padding = 14
const usual_height = 63  // for a box that hasn't been measured yet

// A link to a table that isn't among `tables` is left out. A screen can have one diagram.
pub view Diagram(tables: List<ListedTable>, current_id: Str = "", if_not_bad: Str = "Clean") {
  var heights = Map<Text, Int>()  // by table
  var frame: Pair? = none
  var framed: Framing? = none  // what `zoom` was worked out for
  var zoom = Zoom.new()
  var subject_id = ""
  live ids = tables.map(table => table.id)
  live layout = Layout.of(links_of(tables), @ids.map(id => @heights.get(id) else usual_height))
  live framing = @frame.map(frame => framing_of(@layout, @ids, frame))
  live picture = @framed?.picture() else Pair { x: 0.0, y: 0.0 }

  // Only the browser knows how many lines a name takes, in the reader's fonts.
  task measure_boxes {
    restart on @ids

    await next_draw()
    observer = ResizeObserver(_ => @heights = box_heights())
    for part in document.query_selector_all(".box > .name, .box > .days") { observer.observe(part) }
    await until false
  }

  task measure_frame {
    await page.watch_rect(".zoomable-frame", found => {
      if found is some(rect) and rect.width >= 1.0 and rect.height >= 1.0 {
        @frame = Pair { x: rect.width.floor(), y: rect.height.floor() }
      }
    })
  }

  task keep_place {
    restart on @framing

    now = @framing else return
    if not @ids.has(@subject_id) { @subject_id = subject_of(tables, current_id) else return }
    @zoom = if @framed is some(before) {
      now.carry(before, @zoom, @subject_id)
    } else {
      now.opening(@subject_id)
    }

    @framed = now
  }

  <figure class="diagram" class.measuring={@framed is none}>
    <Zoomable
      label="Diagram"
      fills
      zoom={edit @zoom}
      most={@framed?.most() else 1.0}
      style.--natural-height="{@layout.height}px"
      style.--picture-width="{@picture.x}px"
    >
      <svg
        viewBox="0 0 {@layout.width} {@layout.height}"
        style.height="{@picture.y}px"
        style.font-size="{diagram_frame.type_size}px"
      >
        for line in @layout.lines key (line.source, line.target) {
          <path
            class="link-line"
            class.bad={not tables[line.source].bad.is_empty()}
            d={line.path()}
          />
        }
        for line in @layout.lines key (line.source, line.target) {
          for i, label in line.labels key i {
            <text class="link-label" x={label.middle.x} y={label.middle.y}>{label.text}</text>
          }
        }
        for i, table in tables {
          <TableBox
            table={table}
            place={@layout.boxes[i]}
            is_current={table.id == current_id}
            if_not_bad={if_not_bad}
            on.tab_to={if @framed is some(it) { @zoom = it.showing(table.id, @zoom.scale) }}
          />
        }
      </svg>
    </Zoomable>
    if @framed is some(it) and not it.shows_all(@zoom) {
      <p class="more">"There's more. Drag to see it."</p>
    }
    <figcaption>
      "Data flows from left to right. A red line carries bad days, and one with no label is a daily copy."
    </figcaption>
  </figure>
}

// A table that draws on one source in several ways has one link from it, with a label for each.
fn links_of(tables: [ListedTable]) -> List<List<Link>> {
  var positions = Map<Text, Size>()
  for position, table in tables { positions[table.id] = position }
  tables.map(table => {
    var by_source = Map<Size, Link>()
    for input in table.inputs {
      source = positions.get(input.source_id) else continue
      edit link = by_source.get_or_insert(source, Link { source })
      if input.draw is not :daily { link.labels.push(links.draw_text(input.draw)) }
    }

    by_source.values()
  })
}

// Returns the table that the diagram opens at.
fn subject_of(tables: [ListedTable], current_id: Str) -> Text? {
  tables.min_by(table => (table.id != current_id, table.bad.is_empty(), not table.is_followed))?.id
}

fn framing_of(layout: Layout, ids: [Text], frame: Pair) -> Framing {
  var middles = Map<Text, Pair>()
  for i, box in layout.boxes {
    middles[ids[i]] = Pair { x: F64(box.x + box_width / 2), y: F64(box.y + box.height / 2) }
  }

  Framing { frame, size: Pair { x: F64(layout.width), y: F64(layout.height) }, middles }
}

fn box_heights() -> Map<Text, Int> {
  var heights = Map<Text, Int>()
  for box in document.query_selector_all(".box") {
    id = box.get_attribute("data-table") else panic("a box has an id")
    heights[id] = height_of(box, ".name") + max(height_of(box, ".days"), days_height) + box_padding
  }

  heights
}

fn height_of(box: Element, part: Str) -> Int {
  box.query_selector(part)?.client_height else panic("a box has a name and days")
}

view TableBox(table: ListedTable, place: Place, is_current: Bool, if_not_bad: Str, on.tab_to) {
  live runs: List<Text> = if table.bad.is_empty() { [if_not_bad] } else { dates.runs_of(table.bad) }
  live verdict = @runs.join(", ")
  live brief = dates.abridge(@runs, days_characters)

  <foreignObject x={place.x} y={place.y} width={box_width} height={place.height}>
    <a
      class="box"
      class.report={table.kind is :report}
      class.bad={not table.bad.is_empty()}
      class.current={is_current}
      href="/tables/{table.id}"
      aria-label="{table.name}: {@verdict}"
      data-tip="{table.name}: {@verdict}"
      data-table={table.id}
      draggable="false"
      on.focus={if page.exists(".box:focus-visible") { on.tab_to() }}
    >
      <span class="name">
        for i, piece in pieces_of(table.name) key i { {piece}<wbr/> }
      </span>
      if table.is_followed { <span class="star">"★"</span> }
      <span class="days">
        for i, part in @brief key i {
          if i + 1 < @brief.size { <span>"{part},"</span>" " } else { <span>{part}</span> }
        }
      </span>
    </a>
  </foreignObject>
}

// Cuts a name after each dot and underscore, which are the best places for it to wrap.
fn pieces_of(name: Str) -> List<Text> {
  var pieces: List<Text> = [""]
  for letter in name.chars {
    pieces[pieces.size - 1].push_char(letter)
    if letter is '.' | '_' { pieces.push("") }
  }

  pieces
}
