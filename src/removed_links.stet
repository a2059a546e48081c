// Finds the days that a removed link had carried. relinks.stet says why they're saved.
import ./catalog { Catalog, Input, Table }
import ./history { Relink, TakeBack }
import ./replay { by_position }
import ./standing { Standing }
import ./state { Public }
import ./warning_days { WarningDays }

// Cuts the board down to the paths that go through some of one table's links.
pub fn paths_through(catalog: Catalog, table_id: Text, links: [Input]) -> Map<Text, Table> {
  if links.is_empty() { return Map() }

  (above, below) = (catalog.upstream(links.map(it => it.source_id)), catalog.downstream(table_id))
  var paths = Map<Text, Table>()
  for id, table in catalog.tables {
    inputs: List<Input> = if id == table_id {
      copy links
    } else if below.has(id) {
      table.inputs.filter(input => below.has(input.source_id))
    } else if above.has(id) {
      table.inputs
    } else {
      continue
    }

    paths[id] = Table { name: table.name, inputs }
  }

  paths
}

// Returns those of `marked` that had their warnings by these paths, just before the entry `end`.
// They have to be reached through the links, and not just from a start further down. And they have
// to be bad by these paths alone, and not just because some other link has undone their rebuild.
pub fn carried_by(
  db: Public,
  end: Int,
  table_id: Text,
  paths: Map<Text, Table>,
  marked: WarningDays,
) -> WarningDays {
  if paths.is_empty() or marked.is_empty() { return Map() }

  alone = Standing.supposing(db, end, catalog_of(paths), proof_only(SpecMap.of(paths)))
  below = alone.catalog.downstream(table_id)
  var reached = WarningDays()
  for warning, starts in starts_outside(db, end, below) {
    if not marked.has(warning) { continue }
    reach = alone.catalog.lineage.reach_from(by_position(alone.catalog, starts))
    reached[warning] = Map.of(below.keys(), id => (copy id, copy reach[alone.position(id)]))
  }

  warning_days.common(warning_days.common(marked, reached), alone.marked_days())
}

// Returns the days that each warning was posted about, or has been kept or carried for, apart from
// those of some tables.
fn starts_outside(db: Public, end: Int, left_out: Set<Text>) -> WarningDays {
  var starts = WarningDays()
  for row in db.history.all().before(end) {
    entry = row.value()
    match entry.event {
      :warned(warning) => starts.get_or_insert(row.key(), Map())[entry.table_id] = [warning.days]
      :relinked(Relink { kept, carried, .. }) | :taken_back(TakeBack { kept, carried, .. }) => {
        warning_days.add_all(edit starts, kept)
        warning_days.add_all(edit starts, carried)
      }
      else => {}
    }
  }

  for _, edit tables in starts { tables.retain((id, _) => not left_out.has(id)) }
  starts
}

// Returns those of a rebuild's cleared days that had come by a link which has been removed since.
pub fn carried_since(
  db: Public,
  rebuild: Int,
  table_id: Text,
  cleared: WarningDays,
) -> WarningDays {
  var left = copy cleared
  for row in db.history.all().after(rebuild) {
    entry = row.value()
    :relinked(relink) = entry.event else continue
    catalog = catalog_of(relink.paths)
    if not catalog.downstream(entry.table_id).has(table_id) { continue }

    needed = catalog.upstream([table_id])
    var paths = copy relink.paths
    paths.retain((id, _) => needed.has(id))
    left = warning_days.without(left, carried_by(db, rebuild, entry.table_id, paths, left))
  }

  warning_days.without(cleared, left)
}

fn catalog_of(paths: Map<Text, Table>) -> Catalog {
  Catalog.of(paths) else panic("paths have all that their tables are built from")
}
