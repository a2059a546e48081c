// Taking back a rebuild, as the server sees it. Dates are in February 2026.
import tasks
import server/scenarios { anonymous, kill, start }
import ../share/days { feb_2026 }
import ./account { joined }
import ./damage { Mark }
import ./helpers/requests { listed_table, rebuild, relink, remove_table, take_back, warn }
import ./helpers/rows { add_entry, table_of }
import ./helpers/warehouse { Warehouse, as_warned, downstream }
import ./history { Event, Relink, Warning }
import ./impact
import ./main { play }
import ./warnings

with scenarios

// Gives a table's warnings and their days of the month, as in "Late file 12–13".
fn causes(house: Warehouse, table_id: Str) -> List<Text> {
  listed_table(house.eve, table_id).causes.map(cause => {
    runs = cause.days.map(run => "{run.first_date().day}–{run.last_date().day}")
    "{cause.title} {runs.join(" ")}"
  })
}

test "just the days that were cleared are bad again, until a new rebuild clears them" {
  play(() => {
    house = Warehouse([:monthly])
    for _ in 0..2 {
      take_back(house.eve, house.rebuilt(house.raw, 1, 20))
      kill()
      start([])
      expect causes(house, house.raw) == ["Wrong weights 10–12"]
    }

    _ = house.rebuilt(house.raw, 10, 12)
    expect house.bad() == downstream
  })
}

test "a rebuild that came in between neither saves those days nor loses its own" {
  play(() => {
    house = Warehouse([:monthly])
    first = house.rebuilt(house.raw, 10, 11)
    (from, to) = each((12, 12), (1, 20))
    _ = house.rebuilt(house.raw, from, to)
    take_back(house.eve, first)
    expect causes(house, house.raw) == ["Wrong weights 10–11"]
  })
}

test "a withdrawn warning doesn't come back, and one that did can still be withdrawn" {
  play(() => {
    house = Warehouse([:monthly])
    late = warn(house.eve, house.raw, feb_2026(12, 13), "Late file")
    number = house.rebuilt(house.raw, 10, 13)
    house.eve.send(Server.warnings.withdraw(house.warning, "It was fine"))
    if each(true, false) {
      take_back(house.eve, number)
      expect causes(house, house.raw) == ["Late file 12–13"]
      house.eve.send(Server.warnings.withdraw(late, "It was fine"))
    } else {
      house.eve.send(Server.warnings.withdraw(late, "It was fine"))
      take_back(house.eve, number)
    }

    expect house.bad() == "" and house.take_back_count() == 1
  })
}

test "what's built from those days is bad again too, but only because of their warnings" {
  play(() => {
    house = Warehouse([:monthly])
    _ = warn(house.eve, house.weekly, feb_2026(15, 25), "Bad formula")
    take_back(house.eve, house.backfilled() + 1)
    expect house.bad() == downstream and causes(house, house.weekly) == ["Wrong weights 10–18"]
    expect house.eve.send(Server.impact.one(house.warning)).summary.status is :open
  })
}

test "only an engineer takes back a rebuild, once, if it cleared days of a listed table" {
  play(() => {
    house = Warehouse([:monthly])
    expect take_back(house.eve, house.rebuilt(house.daily, 10, 12)) fails e
      and e.message == "This rebuild cleared no days, so there's nothing to take back."
    expect take_back(house.eve, house.warning) fails e and e.kind is :not_found

    raw = house.backfilled()
    expect take_back(joined("ann"), raw) fails e and e.kind is :forbidden
    expect take_back(anonymous(), raw) fails e and e.kind is :signed_out
    remove_table(house.colleague, house.monthly)
    expect take_back(house.eve, raw + 3) fails e
      and e.message == "Monthly has been removed, so its rebuild can't be taken back."
    expect house.bad() == "" and house.take_back_count() == 0

    take_back(house.colleague, raw)
    _ = house.backfilled()
    expect take_back(house.eve, raw) fails e
      and e.message == "Admin has already taken back this rebuild."
    expect house.bad() == "" and house.take_back_count() == 1
  })
}

test "if two engineers race to take back a rebuild, just one does" {
  play(() => {
    house = Warehouse([:monthly])
    taking = Server.take_backs.record(house.rebuilt(house.raw, 10, 12), "Job failed")
    first = each(0, 1)
    replies = tasks.map_index(2, i => {
      if i == first { house.eve.post_call(taking) } else { house.colleague.post_call(taking) }
    })

    expect replies.count(reply => reply.status() == 200) == 1 and house.take_back_count() == 1
    expect house.bad() == as_warned
  })
}

// ## Changes of inputs

test "a rebuild's own warnings come back after its table has been moved, as kept days" {
  play(() => {
    house = Warehouse([:monthly])
    _ = warn(house.eve, house.daily, feb_2026(10, 12), "Bad join")
    daily = house.backfilled() + 1
    relink(house.colleague, house.daily, [], is_correction: each(false, true))
    remove_table(house.colleague, house.raw)
    take_back(house.eve, daily)
    expect causes(house, house.daily) == ["Wrong weights 10–12", "Bad join 10–12"]
    expect house.bad() == "{downstream}; Bad join: {downstream}"

    steps = house.eve.send(Server.impact.one(house.warning)).steps
    expect steps.map(step => step.bad)
      == [[feb_2026(10, 12)], [feb_2026(10, 18)], [feb_2026(1, 28)]]
    expect steps.map(step => step.kept) == [[feb_2026(10, 12)], [], []]
  })
}

test "a withdrawn warning doesn't come back as a kept day" {
  play(() => {
    house = Warehouse([:monthly])
    daily = house.backfilled() + 1
    relink(house.colleague, house.daily, [])
    house.eve.send(Server.warnings.withdraw(house.warning, "It was fine"))
    take_back(house.eve, daily)
    expect house.bad() == ""
  })
}

test "if a window has been narrowed, only the days that it no longer reaches are kept" {
  play(() => {
    house = Warehouse([:monthly])
    weekly = house.backfilled() + 2
    relink(house.colleague, house.weekly, [(house.daily, :rolling(3))])
    take_back(house.eve, weekly)
    expect house.bad() == "Weekly 10–18"
    steps = house.eve.send(Server.impact.one(house.warning)).steps
    expect steps.flat_map(step => step.kept) == [feb_2026(15, 18)]
  })
}

test "a later change of inputs keeps the days that came back, unless it's a correction" {
  play(() => {
    house = Warehouse([:monthly])
    take_back(house.eve, house.backfilled() + 1)
    is_correction = each(false, true)
    relink(house.colleague, house.daily, [], is_correction: is_correction)
    expect house.bad() == if is_correction { "" } else { downstream }
  })
}

test "a rebuild that was taken back doesn't hide a warning that a new link picks up" {
  play(() => {
    house = Warehouse([:monthly])
    _ = warn(house.eve, house.other, feb_2026(20, 20), "Old rates")
    _ = house.rebuilt(house.other, 20, 20)
    number = house.rebuilt(house.raw, 1, 28)
    is_link_first = each(false, true)
    if is_link_first { relink(house.colleague, house.raw, [(house.other, :daily)]) }
    take_back(house.eve, number)
    if not is_link_first { relink(house.colleague, house.raw, [(house.other, :daily)]) }
    expect causes(house, house.raw) == ["Wrong weights 10–12", "Old rates 20–20"]
  })
}

// ## Rebuilds that an earlier release saved, without their warnings

test "an earlier release's rebuild is only refused if a link that leads to its table has changed" {
  var db = State {}
  db.tables.put("a", table_of("a"))
  for (id, source) in [("b", "a"), ("c", "b"), ("d", "c"), ("beside", "a")] {
    db.tables.put(id, table_of(id, [(source, :daily)]))
  }

  relinked: Event = :relinked(Relink { sources: [], kept: Map(), is_correction: false })
  old_rebuild = Rebuild { days: [feb_2026(1, 20)], cleared: [feb_2026(10, 12)], held: [] }
  add_entry(edit db, "c", "c", :warned(Warning { days: feb_2026(10, 12), title: "Wrong weights" }))
  add_entry(edit db, "c", "c", relinked)
  add_entry(edit db, "c", "c", :rebuilt(old_rebuild))
  changed = each("a", "b", "c", "d", "beside")
  add_entry(edit db, changed, changed, relinked)

  if changed is "a" | "b" | "c" {
    expect days_to_keep(db.public(), 3, "c", old_rebuild) fails e
      and e.message.starts_with("The inputs of {changed} have changed since this rebuild, so it's")
  } else {
    kept = days_to_keep(db.public(), 3, "c", old_rebuild)
    expect Standing.of(db.public()).bad_days("c").is_empty()
    add_entry(edit db, "c", "c", :taken_back(TakeBack {
      rebuild: 3,
      days: [],
      reason: "Oops",
      kept,
    }))

    expect Standing.of(db.public()).marks("c") == [Mark { warning: 1, days: [feb_2026(10, 12)] }]
  }
}
