// Which of a table's inputs hold back which of its days. This is only a guide, since the server
// decides again when a rebuild is recorded.
import ../../share/days { Span }
import ../../src/board { ListedTable }
import ./links

// The days that one input holds back. `input` is its name.
pub data Hold { key input: Text, days: List<Span> }

// An input's name, and the days that would be bad in it.
pub data Source { name: Text, bad: List<Span> }

pub fn Source.of(table: ListedTable) -> Source { Source { name: table.name, bad: table.bad } }

// `source_of` is given an input's id. A table may draw on one in several ways.
pub fn on_days(table: ListedTable, rebuilt: [Span], source_of: fn(Text) -> Source?) -> List<Hold> {
  var held = Map<Text, List<Span>>()
  for input in table.inputs {
    source = source_of(input.source_id) else continue
    spoiled = days.common(rebuilt, input.draw.widen_all(source.bad))
    if not spoiled.is_empty() { held.get_or_insert(source.name, []).extend(spoiled) }
  }

  held.map((input, days) => Hold { input, days })
}

// Names the inputs that hold back any of these days, as the board is now.
pub fn bad_inputs(table: ListedTable, tables: [ListedTable], held: [Span]) -> Text {
  holds = on_days(table, held, id => links.find(tables, id).map(Source.of))
  holds.map(hold => hold.input).join(" and ")
}
