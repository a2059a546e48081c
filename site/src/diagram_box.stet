// One table in a diagram, and how much room it needs.
import browser
import page
import ../../src/board { ListedTable }
import ./dates
import ./diagram_layout { Place, box_width }

// A box has room for two lines of days, so that a warning seldom moves it.
const days_height = 33
const days_characters = 32
const box_padding = 14
pub const usual_height = 63  // for a box that hasn't been measured yet

pub view TableBox(table: ListedTable, place: Place, is_current: Bool, if_not_bad: Str, on.tab_to) {
  live runs: List<Text> = if table.bad.is_empty() { [if_not_bad] } else { dates.runs_of(table.bad) }
  live verdict = @runs.join(", ")
  live brief = dates.abridge(@runs, days_characters)

  <foreignObject x={place.x} y={place.y} width={box_width} height={place.height}>
    <a
      class="box"
      class.report={table.kind is :report}
      class.bad={not table.bad.is_empty()}
      class.current={is_current}
      href="/tables/{table.id}"
      aria-label="{table.name}: {@verdict}"
      data-tip="{table.name}: {@verdict}"
      data-table={table.id}
      draggable="false"
      on.focus={if page.exists(".box:focus-visible") { on.tab_to() }}
    >
      <span class="name">
        for i, piece in pieces_of(table.name) key i { {piece}<wbr/> }
      </span>
      if table.is_followed { <span class="star">"★"</span> }
      <span class="days">
        for i, part in @brief key i {
          if i + 1 < @brief.size { <span>"{part},"</span>" " } else { <span>{part}</span> }
        }
      </span>
    </a>
  </foreignObject>
}

// Cuts a name after each dot and underscore, which are the best places for it to wrap.
fn pieces_of(name: Str) -> List<Text> {
  var pieces: List<Text> = [""]
  for letter in name.chars {
    pieces[pieces.size - 1].push_char(letter)
    if letter is '.' | '_' { pieces.push("") }
  }

  pieces
}

// Only the browser knows how many lines a name takes, in the reader's fonts.
pub fn measure_heights() -> Map<Text, Int> {
  var heights = Map<Text, Int>()
  for box in document.query_selector_all(".box") {
    id = box.get_attribute("data-table") else panic("a box has an id")
    heights[id] = height_of(box, ".name") + max(height_of(box, ".days"), days_height) + box_padding
  }

  heights
}

fn height_of(box: Element, part: Str) -> Int {
  box.query_selector(part)?.client_height else panic("a box has a name and days")
}
