// Backfills, as the server sees them. Dates are in February 2026.
import tasks
import server/scenarios { anonymous, kill, start }
import ../share/days { feb_2026, span }
import ./account { joined }
import ./helpers/requests { all_bad_days, history_page, relink, remove_table, warn }
import ./helpers/warehouse { Warehouse, as_warned_with_costs }
import ./main { play }
import ./warnings

with scenarios

test "a backfill goes inputs first, whatever order it's sent in, and lasts through a restart" {
  play(() => {
    house = Warehouse([:monthly, :costs])
    _ = house.backfilled()
    kill()
    start([])
    expect house.bad() == ""
  })
}

test "a table that isn't chosen isn't touched, and holds back what's built from it" {
  play(() => {
    house = Warehouse([:monthly, :costs])
    var choices = all_bad_days(house.eve)
    choices.retain((id, _) => id != house.daily)
    _ = house.eve.send(Server.backfills.record(choices))
    expect house.bad() == "Daily 10–12, Weekly 10–18, Monthly 1–28, Costs 10–12"
  })
}

test "a backfill is refused if it's empty, or comes from an analyst or a visitor" {
  play(() => {
    house = Warehouse([:monthly, :costs])
    recording = Server.backfills.record(all_bad_days(house.eve))
    expect joined("ann").send(recording) fails e and e.kind is :forbidden
    expect anonymous().send(recording) fails e and e.kind is :signed_out
    expect house.eve.send(Server.backfills.record(Map())) fails e
      and e.message == "No days are ticked, so nothing was recorded."
    expect house.bad() == as_warned_with_costs
  })
}

test "a backfill is refused if it includes a day before 2000" {
  play(() => {
    house = Warehouse([:monthly, :costs])
    var choices = all_bad_days(house.eve)
    first = each("1999-12-31", "2000-01-01")
    choices[house.weekly].days.push(span(first, "2000-01-05"))
    if first == "2000-01-01" {
      expect house.eve.send(Server.backfills.record(choices)) succeeds
    } else {
      expect house.eve.send(Server.backfills.record(choices)) fails e
        and e.message == "Choose days in 2000 or later."
      expect house.bad() == as_warned_with_costs
    }
  })
}

test "a refusal saves nothing, and names every new warning and removed table" {
  play(() => {
    house = Warehouse([:monthly, :costs])
    Warehouse { eve, colleague, daily, weekly, monthly, costs, .. } = house
    recording = Server.backfills.record(all_bad_days(eve))
    formula = warn(colleague, weekly, feb_2026(15, 15), "Bad formula")
    late = warn(colleague, daily, feb_2026(12, 12), "Late file")
    _ = warn(colleague, weekly, feb_2026(1, 1), "About another day")
    for id in [copy costs, copy monthly] { remove_table(colleague, id) }
    before = history_page(eve)

    named = Surprises {
      removed: [costs, monthly],
      warnings: [
        NewWarning { number: formula, table_ids: [weekly] },
        NewWarning { number: late, table_ids: [daily, weekly] },
      ],
    }

    expect eve.send(recording) fails e
      and refusals.surprises_in(e.code else "") == named
      and e.message.starts_with(
        "Nothing was recorded. “Bad formula” has reached Weekly. “Late file” has reached Daily, Weekly. Costs has been removed. Monthly has been removed. If"
      )
    expect history_page(eve) == before
  })
}

test "a warning that one row showed isn't cleared from a row that didn't show it" {
  play(() => {
    house = Warehouse([:monthly, :costs])
    Warehouse { eve, colleague, weekly, costs, .. } = house
    _ = warn(colleague, weekly, feb_2026(11, 11), "Bad formula")
    recording = Server.backfills.record(all_bad_days(eve))
    relink(colleague, costs, [(weekly, :daily)])
    expect eve.send(recording) fails e and e.message.contains("“Bad formula” has reached")
  })
}

test "if a backfill races a warning and another backfill, the warned day ends up bad" {
  play(() => {
    house = Warehouse([:monthly, :costs])
    recording = Server.backfills.record(all_bad_days(house.eve))
    day = feb_2026(11, 11).first_date()
    simulate(only: [], () => {
      replies = tasks.map_index(3, i => match i {
        0 => house.eve.post_call(recording)
        1 => house.colleague.post_call(recording)
        else => house.colleague.post_call(Server.warnings.post(house.daily, day, day, "Late"))
      })

      is_saved = replies[..2].any(reply => reply.status() == 200)
      late = "Late: Daily 11–11, Weekly 11–17, Monthly 1–28, Costs 11–11"
      expect house.bad() == if is_saved { late } else { "{as_warned_with_costs}; {late}" }
    })
  })
}

test "whatever fails, a backfill is saved whole or not at all" {
  set_time_limit(2m)
  play(() => {
    house = Warehouse([:monthly, :costs])
    recording = Server.backfills.record(all_bad_days(house.eve))
    reply = simulate(() => house.eve.post_call(recording))
    expect house.bad() == "" or (house.bad() == as_warned_with_costs and reply.end != :status(200))
  })
}
