// A drawing of some tables and the links between them, with the bad days in each.
import extra/zoomable { Zoomable }
import ../../src/board { ListedTable }
import ./dates
import ./diagram_layout { Layout, Line, Point, box_height, box_width }
import ./links
import ../../share/days

// A link to a table that isn't among `tables` is left out.
pub view Diagram(tables: List<ListedTable>, current_id: Str = "", if_not_bad: Str = "Clean") {
  live layout = Layout.of(sources_of(tables))

  <figure class="diagram">
    <Zoomable label="Diagram">
      <svg viewBox="0 0 {@layout.width} {@layout.height}" style.max-height="{@layout.height}px">
        for line in @layout.lines key (line.source, line.target) {
          <path
            class="link-line"
            class.bad={not tables[line.source].bad.is_empty()}
            d={line.path()}
          />
        }
        for line in @layout.lines key (line.source, line.target) {
          <LinkLabel line={line} source={tables[line.source]} target={tables[line.target]}/>
        }
        for i, table in tables {
          <TableBox
            table={table}
            corner={@layout.boxes[i]}
            is_current={table.id == current_id}
            if_not_bad={if_not_bad}
          />
        }
      </svg>
    </Zoomable>
    <figcaption>
      "Data flows from left to right. A red line carries bad days, and one with no label is a daily copy."
    </figcaption>
  </figure>
}

fn sources_of(tables: [ListedTable]) -> List<List<Size>> {
  var positions = Map<Text, Size>()
  for position, table in tables { positions[table.id] = position }
  tables.map(
    table => Set.of(table.inputs.filter_map(input => positions.get(input.source_id))).keys()
  )
}

view LinkLabel(line: Line, source: ListedTable, target: ListedTable) {
  live inputs =
    target.inputs.filter(input => input.source_id == source.id and input.draw is not :daily)
  live point = line.label_point()

  for i, input in @inputs {
    <text class="link-label" x={@point.x} y={@point.y + 14 * i}>{links.draw_text(input.draw)}</text>
  }
}

view TableBox(table: ListedTable, corner: Point, is_current: Bool, if_not_bad: Str) {
  live verdict: Text = if table.bad.is_empty() { if_not_bad } else { dates.describe(table.bad) }

  <foreignObject x={corner.x} y={corner.y} width={box_width} height={box_height}>
    <a
      class="box"
      class.report={table.kind is :report}
      class.bad={not table.bad.is_empty()}
      class.current={is_current}
      href="/tables/{table.id}"
      aria-label="{table.name}: {@verdict}"
      data-tip="{table.name}: {@verdict}"
      draggable="false"
    >
      <span class="name">{table.name}</span>
      if table.is_followed { <span class="star">"★"</span> }
      <span class="days">{@verdict}</span>
    </a>
  </foreignObject>
}
