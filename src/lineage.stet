// Which tables are built from which, and how far a warning reaches through them.
import ../share/days { Day, Span }
import ../share/draws { Draw, feeds }

// Here a table goes by its position in the order of building.
pub data Link { source: Size, draw: Draw }

// A table's inputs all come before it, so none is built from itself.
pub type Lineage { pub readonly inputs: List<List<Link>> = [] }
  claim every table in 0..@inputs.size {
    every link in @inputs[table] { link.source < table }
  }

pub fn Lineage.new() -> Lineage { Lineage {} }

pub fn Lineage.size(self) -> Size { @inputs.size }

pub fn Lineage.add(edit self, take links: List<Link>) {
  proved require links.all(link => link.source < @inputs.size)

  @inputs.push(links)
}

// Says whether some path of links leads from a `warned` day of `origin` to this day of `table`.
pub spec fn Lineage.reaches(self, origin: Size, warned: Span, table: Size, day: Day) -> Bool {
  decreases table

  if table >= @inputs.size { return false }
  (table == origin and warned.has(day)) or any link in @inputs[table] {
    any input_day: Day {
      feeds(link.draw, input_day, day) and @reaches(origin, warned, link.source, input_day)
    }
  }
}

// Returns the days of each table that a warning reaches. Every path keeps the warned days and only
// widens them, so the paths to a table overlap, and one span holds exactly their days.
pub fn Lineage.reach(self, origin: Size, warned: Span) -> List<Span?> {
  claim result.size == @inputs.size
  claim every table in 0..result.size {
    every day: Day {
      holds(result[table], day) == @reaches(origin, warned, table, day)
    }
  }

  var reached = List<Span?>()
  for table, links in @inputs {
    // The proof is by induction over the order of building.
    invariant every earlier in 0..reached.size {
      every day: Day {
        holds(reached[earlier], day) == @reaches(origin, warned, earlier, day)
      }
    }

    found = reach_through(links, reached, warned, table == origin)
    reached.push(found)
  }

  reached
}

// Takes one step, to a table that has these links.
fn reach_through(links: [Link], reached: [Span?], warned: Span, is_origin: Bool) -> Span? {
  proved require every link in links { link.source < reached.size }
  proved require every found in reached { surrounds(found, warned) }
  claim surrounds(result, warned)
  claim every day: Day {
    holds(result, day)
      == ((is_origin and warned.has(day)) or any link in links { carries(link, reached, day) })
  }

  var found: Span? = if is_origin { warned } else { none }
  for link in links {
    input = reached[link.source] else continue
    more = link.draw.widen(input)
    so_far = found else more
    found = Span { first: min(so_far.first, more.first), last: max(so_far.last, more.last) }
  }

  found
}

spec fn holds(found: Span?, day: Day) -> Bool { found is some(span) and span.has(day) }

spec fn surrounds(found: Span?, warned: Span) -> Bool {
  found is none or holds(found, warned.first)
}

spec fn carries(link: Link, reached: [Span?], day: Day) -> Bool {
  link.source < reached.size and any input_day: Day {
    feeds(link.draw, input_day, day) and holds(reached[link.source], input_day)
  }
}
