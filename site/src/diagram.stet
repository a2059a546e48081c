// A drawing of some tables and the links between them, with the bad days in each.
import browser
import page
import extra/zoomable { Zoomable }
import extra/zoomable/zoom { Zoom }
import ../../src/board { ListedTable }
import ./diagram_box { TableBox, usual_height }
import ./diagram_frame { Framing, Pair }
import ./diagram_layout { Layout, Link, box_width }
import ./links

// In the layout's units, the tallest diagram that's shrunk to fit a sheet of paper.
const most_on_a_sheet = 2_000

// A link to a table that isn't among `tables` is left out. A screen can have one diagram.
pub view Diagram(tables: List<ListedTable>, current_id: Str = "", if_not_bad: Str = "Clean") {
  var heights = Map<Text, Int>()  // by table
  var frame: Pair? = none
  var framed: Framing? = none  // what `zoom` was worked out for
  var zoom = Zoom.new()
  var subject_id = ""
  live ids = tables.map(table => table.id)
  live layout = Layout.of(links_of(tables), @ids.map(id => @heights.get(id) else usual_height))
  live framing = @frame.map(frame => framing_of(@layout, @ids, frame))
  live picture = @framed?.picture() else Pair { x: 0.0, y: 0.0 }

  task measure_boxes {
    restart on @ids

    await next_draw()
    observer = ResizeObserver(_ => @heights = diagram_box.measure_heights())
    for part in document.query_selector_all(".box > .name, .box > .days") { observer.observe(part) }
    await until false  // An observer lasts as long as its task.
  }

  task measure_frame {
    await page.watch_rect(".zoomable-frame", found => {
      if found is some(rect) and rect.width >= 1.0 and rect.height >= 1.0 {
        @frame = Pair { x: rect.width.floor(), y: rect.height.floor() }
      }
    })
  }

  task keep_place {
    restart on @framing

    now = @framing else return
    if not @ids.has(@subject_id) { @subject_id = subject_of(tables, current_id) else return }
    @zoom = if @framed is some(before) {
      now.carry(before, @zoom, @subject_id)
    } else {
      now.opening(@subject_id)
    }

    @framed = now
  }

  <figure
    class="diagram"
    class.measuring={@framed is none}
    class.tall={@layout.height > most_on_a_sheet}
  >
    <Zoomable
      label="Diagram"
      fills
      zoom={edit @zoom}
      most={@framed?.most() else 1.0}
      style.--natural-height="{@layout.height}px"
      style.--shape={F64(@layout.width) / F64(@layout.height)}
      style.--picture-width="{@picture.x}px"
    >
      <svg
        viewBox="0 0 {@layout.width} {@layout.height}"
        style.height="{@picture.y}px"
        style.font-size="{diagram_frame.type_size}px"
      >
        for line in @layout.lines key (line.source, line.target) {
          <path
            class="link-line"
            class.bad={not tables[line.source].bad.is_empty()}
            d={line.path()}
          />
        }
        for line in @layout.lines key (line.source, line.target) {
          for i, label in line.labels key i {
            <text class="link-label" x={label.middle.x} y={label.middle.y}>{label.text}</text>
          }
        }
        for i, table in tables {
          <TableBox
            table={table}
            place={@layout.boxes[i]}
            is_current={table.id == current_id}
            if_not_bad={if_not_bad}
            on.tab_to={if @framed is some(it) { @zoom = it.showing(table.id, @zoom.scale) }}
          />
        }
      </svg>
    </Zoomable>
    if @framed is some(it) and not it.shows_all(@zoom) {
      <p class="more">"There's more. Drag to see it."</p>
    }
    <figcaption>
      "Data flows from left to right. A red line carries bad days, and one with no label is a daily copy."
    </figcaption>
  </figure>
}

// A table that draws on one source in several ways has one link from it, with a label for each.
fn links_of(tables: [ListedTable]) -> List<List<Link>> {
  var positions = Map<Text, Size>()
  for position, table in tables { positions[table.id] = position }
  tables.map(table => {
    var by_source = Map<Size, Link>()
    for input in table.inputs {
      source = positions.get(input.source_id) else continue
      edit link = by_source.get_or_insert(source, Link { source })
      if input.draw is not :daily { link.labels.push(links.draw_text(input.draw)) }
    }

    by_source.values()
  })
}

// Returns the table that the diagram opens at.
fn subject_of(tables: [ListedTable], current_id: Str) -> Text? {
  tables.min_by(table => (table.id != current_id, table.bad.is_empty(), not table.is_followed))?.id
}

fn framing_of(layout: Layout, ids: [Text], frame: Pair) -> Framing {
  var middles = Map<Text, Pair>()
  for i, box in layout.boxes {
    middles[ids[i]] = Pair { x: F64(box.x + box_width / 2), y: F64(box.y + box.height / 2) }
  }

  Framing { frame, size: Pair { x: F64(layout.width), y: F64(layout.height) }, middles }
}
