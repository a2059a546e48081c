// Follows bad data as it really went, by the links that there were at the time. Unlike the server
// and the model, it never replays anything, and so it only says which days have to be bad.
import time { Date }
import ./model { Deed, Edge, Stain, built_from }

// One way in which a day got a warning. If any of `links` was a mistake, it never did. They're
// forgotten once one of them has really been removed, since the day then has to stay.
pub data Trail { stain: Stain, links: List<Edge> = [] }

pub data Trails { open: Set<Trail> = Set(), cleared: Map<Int, List<Trail>> = Map() }

pub fn Trails.record(edit self, deed: Deed, edges: [Edge]) {
  match deed {
    :warned(warning, table, dates) => for day in dates {
      @spread(Trail { stain: Stain { table, day, warning } }, edges)
    }
    :withdrawn(warning) =>
      @change_all(it => if it.stain.warning != warning { some(copy it) } else { none })
    :rebuilt(number, table, counted) => {
      @cleared[number] = @open.keys().filter(it => is_among(it.stain, table, counted))
      @open.retain(it => not is_among(it.stain, table, counted))
    }
    :taken_back(rebuild) => for trail in copy @cleared[rebuild] { @spread(trail, edges) }
    else => {}
  }
}

fn is_among(stain: Stain, table: Str, dates: [Date]) -> Bool {
  stain.table == table and dates.has(stain.day)
}

pub fn Trails.unlink(edit self, removed: [Edge], is_correction: Bool) {
  @change_all(trail => {
    if not trail.links.any(link => removed.has(link)) { return some(copy trail) }
    if is_correction { none } else { some(Trail { stain: trail.stain }) }
  })
}

fn Trails.spread(edit self, trail: Trail, edges: [Edge]) {
  @open.add(trail)
  for edge in edges.filter(edge => edge.source == trail.stain.table) {
    for day in built_from(edge, trail.stain.day) {
      stain = Stain { table: edge.target, day, warning: trail.stain.warning }
      next = Trail { stain, links: trail.links + [edge] }
      if not @open.has(next) { @spread(next, edges) }
    }
  }
}

fn Trails.change_all(edit self, change: fn(Trail) -> Trail?) {
  @open = Set.of(@open.keys().filter_map(trail => change(trail)))
  for number in @cleared.keys() {
    @cleared[number] = @cleared[number].filter_map(it => change(it))
  }
}
