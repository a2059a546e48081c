// Which tables are built from which, and how far a warning reaches through them.
import ../share/days { Day, Span, covers }
import ../share/draws { Draw, feeds }

// Here a table goes by its position in the order of building.
pub data Link { source: Size, draw: Draw }

// A table's inputs all come before it, so none is built from itself.
pub type Lineage { pub readonly inputs: List<List<Link>> = [] }
  claim every table in 0..@inputs.size {
    every link in @inputs[table] { link.source < table }
  }

pub fn Lineage.new() -> Lineage { Lineage {} }

pub fn Lineage.size(self) -> Size { @inputs.size }

pub fn Lineage.add(edit self, take links: List<Link>) {
  proved require links.all(link => link.source < @inputs.size)

  @inputs.push(links)
}

// Says whether some path of links leads from a `warned` day of `origin` to this day of `table`.
pub spec fn Lineage.reaches(self, origin: Size, warned: Span, table: Size, day: Day) -> Bool {
  decreases table

  if table >= @inputs.size { return false }
  (table == origin and warned.has(day)) or any link in @inputs[table] {
    any input_day: Day {
      feeds(link.draw, input_day, day) and @reaches(origin, warned, link.source, input_day)
    }
  }
}

// Returns the days of each table that a warning reaches. Every path keeps the warned days and only
// widens them, so the paths to a table overlap, and one span holds exactly their days. So this
// needs none of the lists that `reach_from` has to make and merge for each table.
pub fn Lineage.reach(self, origin: Size, warned: Span) -> List<Span?> {
  claim result.size == @inputs.size
  claim every table in 0..result.size {
    every day: Day {
      holds(result[table], day) == @reaches(origin, warned, table, day)
    }
  }

  var reached = List<Span?>()
  for table, links in @inputs {
    // The proof is by induction over the order of building.
    invariant every earlier in 0..reached.size {
      every day: Day {
        holds(reached[earlier], day) == @reaches(origin, warned, earlier, day)
      }
    }

    found = reach_through(links, reached, warned, table == origin)
    reached.push(found)
  }

  reached
}

// Takes one step, to a table that has these links.
fn reach_through(links: [Link], reached: [Span?], warned: Span, is_origin: Bool) -> Span? {
  proved require every link in links { link.source < reached.size }
  proved require every found in reached { surrounds(found, warned) }
  claim surrounds(result, warned)
  claim every day: Day {
    holds(result, day)
      == ((is_origin and warned.has(day)) or any link in links { carries(link, reached, day) })
  }

  var found: Span? = if is_origin { warned } else { none }
  for link in links {
    input = reached[link.source] else continue
    more = link.draw.widen(input)
    so_far = found else more
    found = Span { first: min(so_far.first, more.first), last: max(so_far.last, more.last) }
  }

  found
}

// Says whether some path of links leads to this day of `table` from any of `starts`, which has some
// days for each table.
pub spec fn Lineage.reaches_from(self, starts: [List<Span>], table: Size, day: Day) -> Bool {
  decreases table

  if table >= @inputs.size or table >= starts.size { return false }
  covers(starts[table], day) or any link in @inputs[table] {
    any input_day: Day {
      feeds(link.draw, input_day, day) and @reaches_from(starts, link.source, input_day)
    }
  }
}

// Returns the days of each table that are reached from any of `starts`. Unlike the days that one
// span reaches, they may have gaps.
pub fn Lineage.reach_from(self, starts: [List<Span>]) -> List<List<Span>> {
  require starts.size == @inputs.size
  claim result.size == @inputs.size
  claim every table in 0..result.size {
    every day: Day {
      covers(result[table], day) == @reaches_from(starts, table, day)
    }
  }

  var reached = List<List<Span>>()
  for table, links in @inputs {
    invariant every earlier in 0..reached.size {
      every day: Day {
        covers(reached[earlier], day) == @reaches_from(starts, earlier, day)
      }
    }

    found = reach_all_through(links, reached, starts[table])
    reached.push(found)
  }

  reached
}

pub proof fn Lineage.each_path_has_one_start(self, starts: [List<Span>], table: Size, day: Day) {
  require starts.size == @inputs.size and table < @inputs.size
  claim @reaches_from(starts, table, day) == any origin in 0..starts.size {
    any start: Day {
      covers(starts[origin], start)
        and @reaches(origin, Span { first: start, last: start }, table, day)
    }
  }

  decreases table

  prove every link in @inputs[table] {
    every input_day: Day {
      @reaches_from(starts, link.source, input_day) == any origin in 0..starts.size {
        any start: Day {
          covers(starts[origin], start)
            and @reaches(origin, Span { first: start, last: start }, link.source, input_day)
        }
      }
    }
  } by {
    @each_path_has_one_start(starts, link.source, input_day)
  }
}

fn reach_all_through(links: [Link], reached: [List<Span>], own: [Span]) -> List<Span> {
  proved require every link in links { link.source < reached.size }
  claim every day: Day {
    covers(result, day)
      == (covers(own, day) or any link in links {
        any input_day: Day {
          feeds(link.draw, input_day, day) and covers(reached[link.source], input_day)
        }
      })
  }

  var spans: List<Span> = own
  for link in links { spans.extend(link.draw.widen_all(reached[link.source])) }
  days.merged(spans)
}

spec fn holds(found: Span?, day: Day) -> Bool { found is some(span) and span.has(day) }

spec fn surrounds(found: Span?, warned: Span) -> Bool {
  found is none or holds(found, warned.first)
}

spec fn carries(link: Link, reached: [Span?], day: Day) -> Bool {
  link.source < reached.size and any input_day: Day {
    feeds(link.draw, input_day, day) and holds(reached[link.source], input_day)
  }
}
