import random
import test_tabs { css }
import server/scenarios { TestClient, becomes_true, kill, start, wait }
import ../share/days { feb_2027 }
import ./account { joined, signed_in }
import ./board
import ./helpers/boards { Chain, add_chain, with_example }
import ./helpers/requests { add_table, id_of, remove_table, warn }
import ./helpers/warehouse { Warehouse }
import ./main { play }
import ./warnings

fn followed_names(reader: TestClient) -> List<Text> {
  tables = reader.send(Server.board.current()).tables
  tables.filter(table => table.is_followed).map(table => table.name)
}

test "each person follows their own choice of tables, while those are listed" with scenarios {
  play(() => {
    (eve, ann) = (signed_in("admin"), joined("ann"))
    Chain { loads, costs, .. } = add_chain(eve)
    for id in [copy loads, copy loads, copy costs] {
      ann.send(Server.following.set_followed(id, true))
    }

    expect followed_names(ann) == ["loads", "Costs"] and followed_names(eve).is_empty()

    ann.send(Server.following.set_followed(loads, false))
    remove_table(eve, costs)
    expect followed_names(ann).is_empty()
    expect ann.send(Server.following.set_followed(costs, true)) fails e and e.kind is :not_found
  })
}

test "the first screen shows the bad days of what an analyst follows" with scenarios, test_tabs {
  play(() => {
    _ = with_example()
    tab = joined("ann").open_tab("/")
    tab.click("Follow On-Time Delivery")
    expect tab.is_visible("Everything that you follow is clean.")
    tab.click("Follow Truck Utilization")
    tab.click("Follow Freight Spend")
    expect tab.is_visible("2 of the 3 that you follow have bad days.")
    expect tab.texts(css("article h2"))
      == ["Freight Spend", "Truck Utilization", "On-Time Delivery"]
    expect tab.texts(css(".bad-days")) == ["All of February", "Feb 23 – Mar 3", "No known problems"]
    expect tab.texts(css("article .badge")) == ["28 bad days", "9 bad days", "Clean"]
    expect tab.texts(css(".others a")) == ["Carrier Scorecard", "Daily Dispatch"]

    // The strip runs from January 31 to today, March 1.
    expect tab.count(css("article:nth-child(2) .strip .bad")) == 7
    expect tab.attribute(css("article:nth-child(2) .strip .bad:nth-child(24)"), "data-tip")
      == "Feb 23"
  })
}

test "a screen that's left open shows a new warning, and a new day" with scenarios, test_tabs {
  play(() => {
    admin = with_example()
    wait(14h + 50m)
    tab = joined("ann").open_tab("/")
    tab.click("Follow On-Time Delivery")
    _ = warn(admin, id_of(admin, "gps_pings"), feb_2027(1, 1))
    expect becomes_true(15s, () => tab.texts(css(".bad-days")) == ["Feb 1–14"])
    expect tab.texts(css("hgroup p")) == ["The one that you follow has bad days."]
    expect tab.texts(css(".ends small")) == ["Jan 31", "Today"]
    wait(21m)
    expect tab.texts(css(".ends small")) == ["Feb 1", "Today"]
  })
}

test "a removed report stays on each follower's first screen, until they dismiss it"
    with scenarios, test_tabs {
  play(() => {
    Warehouse { eve, weekly, warning, .. } = Warehouse([:monthly])
    (ann, bob, cy) = (joined("ann"), joined("bob"), joined("cy"))
    for follower in [copy ann, copy bob] {
      follower.send(Server.following.set_followed(weekly, true))
    }

    remove_table(eve, weekly)
    tabs = [ann, bob, cy].map(reader => reader.open_tab("/"))
    expect tabs.map(tab => tab.texts(css("article h2")).join(", ")) == ["Weekly", "Weekly", ""]
    for tab in tabs[..2] {
      expect tab.texts(css("hgroup p")) == ["The one that you follow has been removed."]
      expect tab.has_text(css("article"), "eve removed it on Mar 1, 2027, 9:00")
      expect tab.has_text(css("article"), "no longer checked")
      expect tab.texts(css(".bad-days")) == ["Feb 10–18 2026"]
    }

    // The dates are those that it had then, whatever becomes of the warning.
    eve.send(Server.warnings.withdraw(warning, "It was fine"))
    tabs[0].click("Follow Monthly")
    expect tabs[0].texts(css(".bad-days")) == ["Feb 10–18 2026", "No known problems"]
    expect tabs[0].texts(css("hgroup p")) == ["1 of the 2 that you follow has been removed."]
    tabs[0].click("Dismiss Weekly")
    expect tabs[0].is_visible("Everything that you follow is clean.")
    kill()
    start([])
    for tab in tabs { tab.reload() }
    expect tabs.map(tab => tab.texts(css("article h2")).join(", ")) == ["Monthly", "Weekly", ""]
  })
}

test "a table that was clean when it was removed isn't called clean" with scenarios, test_tabs {
  play(() => {
    Warehouse { eve, other, weekly, .. } = Warehouse([:monthly])
    for id in [copy other, weekly] { eve.send(Server.following.set_followed(id, true)) }
    tab = eve.open_tab("/")
    remove_table(eve, other)
    expect becomes_true(15s, () => tab.texts(css("article .badge")) == ["Removed", "9 bad days"])
    expect tab.is_visible("It had no bad days then, but may have now.")
    expect tab.texts(css("hgroup p"))
      == ["1 of the 2 that you follow has bad days. 1 of the 2 that you follow has been removed."]
  })
}

type Fate = clean | bad | removed

// Each reader has to have a card for just what they've chosen, until they themselves let it go.
fn check_first_screens(seed: Int) {
  var rng = random.new(u64(seed))
  (eve, readers) = (signed_in("admin"), [joined("ann"), joined("bob")])
  tabs = readers.map(reader => reader.open_tab("/"))
  names: List<Text> = ["a", "b", "c", "d"]
  ids = names.map(name => add_table(eve, name))
  var fates = List.filled(ids.size, Fate.clean), chosen = List.filled(readers.size, Set<Int>())
  for _ in 0..24 {
    (who, at) = (rng.below(readers.size), rng.below(ids.size))
    match (rng.below(8), fates[at]) {
      (0..=3, :clean | :bad) => {
        readers[who].send(Server.following.set_followed(ids[at], true))
        chosen[who].add(at)
      }
      (4, _) => {
        readers[who].send(Server.following.set_followed(ids[at], false))
        chosen[who].retain(other => other != at)
      }
      (5, :clean | :bad) => {
        _ = warn(eve, ids[at], feb_2027(9, 9))
        fates[at] = :bad
      }
      (6 | 7, :clean | :bad) => {
        remove_table(eve, ids[at])
        fates[at] = :removed
      }
      (5, :removed) => {
        kill()
        start([])
      }
      else => continue
    }

    for reader, tab in tabs {
      tab.reload()
      mine = chosen[reader].keys().sorted()
      expect tab.texts(css("article h2")).sorted() == mine.map(it => names[it])
      clean = mine.count(it => fates[it] is :clean)
      expect tab.texts(css("article .badge")).count(text => text == "Clean") == clean
      expect tab.has_text(css("hgroup"), "clean") == (clean > 0 and clean == mine.size)
    }
  }
}

test "whatever happens, a first screen has all that its reader chose, and no false all-clear"
    with scenarios, test_tabs {
  set_time_limit(5m)
  play(() => check_first_screens(each(0..6)))
}
