// A drawing of some tables and the links between them, with the bad days in each.
import extra/zoomable { Zoomable }
import ../../src/board { ListedTable }
import ./dates
import ./diagram_layout { Layout, Link, Point, box_height, box_width }
import ./links
import ../../share/days

// A link to a table that isn't among `tables` is left out.
pub view Diagram(tables: List<ListedTable>, current_id: Str = "", if_not_bad: Str = "Clean") {
  live layout = Layout.of(links_of(tables))

  <figure class="diagram">
    <Zoomable label="Diagram">
      <svg viewBox="0 0 {@layout.width} {@layout.height}" style.max-height="{@layout.height}px">
        for line in @layout.lines key (line.source, line.target) {
          <path
            class="link-line"
            class.bad={not tables[line.source].bad.is_empty()}
            d={line.path()}
          />
        }
        for line in @layout.lines key (line.source, line.target) {
          for i, label in line.labels key i {
            <text class="link-label" x={label.middle.x} y={label.middle.y}>{label.text}</text>
          }
        }
        for i, table in tables {
          <TableBox
            table={table}
            corner={@layout.boxes[i]}
            is_current={table.id == current_id}
            if_not_bad={if_not_bad}
          />
        }
      </svg>
    </Zoomable>
    <figcaption>
      "Data flows from left to right. A red line carries bad days, and one with no label is a daily copy."
    </figcaption>
  </figure>
}

// A table that draws on one source in several ways has one link from it, with a label for each.
fn links_of(tables: [ListedTable]) -> List<List<Link>> {
  var positions = Map<Text, Size>()
  for position, table in tables { positions[table.id] = position }
  tables.map(table => {
    var by_source = Map<Size, Link>()
    for input in table.inputs {
      source = positions.get(input.source_id) else continue
      edit link = by_source.get_or_insert(source, Link { source })
      if input.draw is not :daily { link.labels.push(links.draw_text(input.draw)) }
    }

    by_source.values()
  })
}

view TableBox(table: ListedTable, corner: Point, is_current: Bool, if_not_bad: Str) {
  live verdict: Text = if table.bad.is_empty() { if_not_bad } else { dates.describe(table.bad) }

  <foreignObject x={corner.x} y={corner.y} width={box_width} height={box_height}>
    <a
      class="box"
      class.report={table.kind is :report}
      class.bad={not table.bad.is_empty()}
      class.current={is_current}
      href="/tables/{table.id}"
      aria-label="{table.name}: {@verdict}"
      data-tip="{table.name}: {@verdict}"
      draggable="false"
    >
      <span class="name">{table.name}</span>
      if table.is_followed { <span class="star">"★"</span> }
      <span class="days">{@verdict}</span>
    </a>
  </foreignObject>
}
