import tasks
import test_tabs { BrowserTab, css }
import server/scenarios { becomes_true, kill, start, wait }
import ../share/days { date, feb_2027 }
import ./account { end_sessions, joined, sign_in_by_form, signed_in }
import ./helpers/boards { Chain, add_chain, with_example }
import ./helpers/requests {
  add_table, bad_days, id_of, listed_table, rebuild, rebuilding, relink, warn,
}
import ./helpers/tabs { open_table }
import ./helpers/warehouse { Warehouse }
import ./main { play }
import ./people { invited }
import ./warnings

with scenarios

test "a rebuild clears the days whose inputs are clean, and holds back the rest" {
  play(() => {
    eve = signed_in("admin")
    Chain { weights, loads, costs } = add_chain(eve)
    _ = warn(eve, weights, feb_2027(9, 10))
    expect rebuild(eve, weights, feb_2027(10, 20))
      == Outcome { cleared: [feb_2027(10, 10)], held: [] }
    expect rebuild(eve, loads, feb_2027(10, 20))
      == Outcome { cleared: [feb_2027(12, 12)], held: [feb_2027(10, 11)] }
    kill()
    start([])
    expect bad_days(eve, loads) == [feb_2027(9, 11)] and bad_days(eve, costs) == [feb_2027(1, 28)]
  })
}

test "a rebuild that came too early doesn't count once its input is fixed" {
  play(() => {
    eve = signed_in("admin")
    Chain { weights, loads, .. } = add_chain(eve)
    _ = warn(eve, weights, feb_2027(9, 9))
    for id in [copy loads, weights] { _ = rebuild(eve, id, feb_2027(1, 28)) }
    expect bad_days(eve, loads) == [feb_2027(9, 11)]
  })
}

test "nor does it count once the link or the warning that held it back has gone" {
  play(() => {
    eve = signed_in("admin")
    Chain { weights, loads, .. } = add_chain(eve)
    upstream = warn(eve, weights, feb_2027(9, 9))
    _ = warn(eve, loads, feb_2027(10, 10))
    _ = rebuild(eve, loads, feb_2027(1, 28))
    if each(true, false) {
      relink(eve, loads, [], is_correction: true)
    } else {
      eve.send(Server.warnings.withdraw(upstream, "It was fine"))
    }

    expect bad_days(eve, loads) == [feb_2027(10, 10)]
  })
}

test "a rebuild stops counting if it turns out to have had an input that was bad" {
  play(() => {
    eve = signed_in("admin")
    weights = add_chain(eve).weights
    audit = add_table(eve, "audit")
    _ = warn(eve, weights, feb_2027(9, 10))
    _ = rebuild(eve, weights, feb_2027(9, 9))
    _ = rebuild(eve, audit, feb_2027(1, 28))
    _ = rebuild(eve, weights, feb_2027(10, 10))
    relink(eve, audit, [(weights, :daily)])
    expect bad_days(eve, audit) == [feb_2027(10, 10)]
  })
}

test "a warning on an input holds a day back, though it came after the screen was opened" {
  play(() => {
    (eve, (raj, _)) = (signed_in("admin"), invited("raj", :engineer))
    Chain { weights, loads, .. } = add_chain(eve)
    _ = warn(eve, loads, feb_2027(9, 12))
    from_old_screen = rebuilding(eve, loads, feb_2027(9, 12))
    _ = warn(raj, weights, feb_2027(11, 11))
    expect eve.send(from_old_screen)
      == Outcome { cleared: [feb_2027(9, 10)], held: [feb_2027(11, 12)] }
    expect bad_days(eve, loads) == [feb_2027(11, 13)]
  })
}

test "a rebuild doesn't clear a warning that its engineer hasn't been shown" {
  play(() => {
    (eve, (raj, _)) = (signed_in("admin"), invited("raj", :engineer))
    weights = add_chain(eve).weights
    _ = warn(eve, weights, feb_2027(9, 10))
    from_old_screen = rebuilding(eve, weights, feb_2027(9, 10))
    _ = warn(raj, weights, feb_2027(10, 10), "Rows are doubled")
    expect eve.send(from_old_screen) fails e and e.message.contains("“Rows are doubled”")
    expect bad_days(eve, weights) == [feb_2027(9, 10)]
    expect rebuild(eve, weights, feb_2027(9, 10)).cleared == [feb_2027(9, 10)]
  })
}

test "nor does it clear one that came through an input, which has since been rebuilt" {
  play(() => {
    (eve, (raj, _)) = (signed_in("admin"), invited("raj", :engineer))
    Chain { weights, loads, .. } = add_chain(eve)
    _ = warn(eve, loads, feb_2027(8, 12))
    (overlapping, apart) =
      (rebuilding(eve, loads, feb_2027(12, 12)), rebuilding(eve, loads, feb_2027(8, 9)))
    _ = warn(raj, weights, feb_2027(10, 10), "Rows are doubled")
    _ = rebuild(raj, weights, feb_2027(10, 10))

    // Every input is clean again, and only the window carried the warning to the 12th.
    expect listed_table(eve, loads).blocked.is_empty()
    expect eve.send(overlapping) fails e and e.message.contains("“Rows are doubled”")
    expect bad_days(eve, loads) == [feb_2027(8, 12)]
    expect eve.send(apart) == Outcome { cleared: [feb_2027(8, 9)], held: [] }
    expect rebuild(eve, loads, feb_2027(12, 12))
      == Outcome { cleared: [feb_2027(12, 12)], held: [] }
  })
}

test "if a rebuild races a warning on its input, the day is bad whichever wins" {
  play(() => {
    (eve, (raj, _)) = (signed_in("admin"), invited("raj", :engineer))
    Chain { weights, loads, .. } = add_chain(eve)
    _ = warn(eve, loads, feb_2027(8, 9))
    recording = rebuilding(eve, loads, feb_2027(8, 9))
    day = date("2027-02-09")
    simulate(only: [], () => {
      replies = tasks.map_index(2, i => {
        if i == 0 {
          eve.post_call(recording)
        } else {
          raj.post_call(Server.warnings.post(weights, day, day, "Late"))
        }
      })

      expect replies.all(reply => reply.status() == 200)
    })

    expect bad_days(eve, loads) == [feb_2027(9, 11)]
  })
}

test "an analyst can't record a rebuild" {
  play(() => {
    weights = add_chain(signed_in("admin")).weights
    expect rebuild(joined("ann"), weights, feb_2027(9, 9)) fails e and e.kind is :forbidden
  })
}

// ## Through the page

test "the queue says what's ready, and what each of the rest is waiting for" with test_tabs {
  play(() => {
    tab = with_example().open_tab("/rebuilds")
    expect tab.texts(css(".ready div a")) == ["carrier_invoices", "shipments"]
    tab.click("Record a rebuild of shipments")
    tab.click("Record rebuild")
    expect tab.is_visible("Cleared in shipments: Feb 23.")
    expect tab.texts(css(".ready div a"))
      == ["carrier_invoices", "lane_loads", "freight_costs", "Daily Dispatch"]
    expect tab.texts(css(".ready .cause-days"))
      == ["Feb 11–12", "Feb 23 – Mar 1", "Feb 23", "Feb 23"]
    expect tab.texts(css(".ready small"))[2] == "Tuesday's shipment weights were wrong"
    expect tab.texts(css(".waiting small")) == [
      "After carrier_invoices",
      "After lane_loads",
      "After freight_costs",
      "After freight_costs",
    ]
    expect tab.texts(css(".waiting .cause-days"))[0] == "Feb 11–12"
    expect joined("ann").open_tab("/rebuilds").count(css(".ready .button")) == 0
  })
}

test "the form blames only the inputs that hold back the chosen days" with test_tabs {
  play(() => {
    tab = open_table(with_example(), "freight_costs")
    tab.click("Record a rebuild")
    tab.type("First day rebuilt", "2027-02-13")
    tab.type("Last day rebuilt", "2027-02-28")
    expect tab.texts(css(".forecast p"))
      == ["This won't clear any days.", "Feb 23 will stay bad, because of shipments."]
  })
}

test "the form mentions days that haven't come yet, or else those that it leaves out"
    with test_tabs {
  play(() => {
    Warehouse { eve, raw, .. } = Warehouse([:staging])
    tab = eve.open_tab("/tables/{raw}/rebuild")
    tab.type("Last day rebuilt", "2099-12-31")
    expect tab.texts(css(".forecast p")) == [
      "This will clear Feb 10–12 2026.",
      "Include days that haven't come yet if they'll be built from the corrected data.",
    ]

    tab.type("Last day rebuilt", "2026-02-10")
    expect tab.texts(css(".forecast p"))
      == ["This will clear Feb 10 2026.", "Also ready: Feb 11–12 2026."]
  })
}

test "working from the top of the queue clears the whole board" with test_tabs {
  play(() => {
    tab = with_example().open_tab("/rebuilds")
    for _ in 0..8 {
      tab.click(css(".ready li:first-child .button"))
      if tab.is_visible("Also ready: Feb 23.") or tab.is_visible("Also ready: Feb 23–27.") {
        tab.type("Last day rebuilt", "2027-02-28")
      }

      tab.click("Record rebuild")
    }

    expect tab.is_visible("There's nothing to rebuild.")
  })
}

test "an engineer is told if a colleague's warning overtakes their rebuild" with test_tabs {
  play(() => {
    (eve, (raj, _)) = (with_example(), invited("raj", :engineer))
    tab = open_table(eve, "shipments")
    tab.click("Record a rebuild")
    expect tab.texts(css(".forecast p")) == ["This will clear Feb 23."]
    tab.set_network(:late_request(2s))
    tab.click("Record rebuild")
    _ = warn(raj, id_of(raj, "orders"), feb_2027(23, 23))
    expect becomes_true(
      15s,
      () => tab.is_visible("Still bad in shipments, because an input is: Feb 23."),
    )
    expect bad_days(raj, id_of(raj, "shipments")) == [feb_2027(23, 23)]
  })
}

// A press that came any sooner after a stop would be taken for the rest of a double click.
fn press_again(tab: BrowserTab) {
  wait(1s)
  tab.click("Record rebuild")
}

test "a warning that appears on an open form stops the next press" with test_tabs {
  play(() => {
    (eve, (raj, _)) = (with_example(), invited("raj", :engineer))
    shipments = id_of(raj, "shipments")
    tab = eve.open_tab("/tables/{shipments}/rebuild")
    tab.type("First day rebuilt", "2027-02-20")
    _ = warn(raj, shipments, feb_2027(23, 23), "Rows are doubled")
    _ = warn(raj, id_of(raj, "orders"), feb_2027(20, 20))
    expect becomes_true(15s, () => tab.is_visible("Feb 20 will stay bad, because of orders."))
    tab.click("Record rebuild")
    expect tab.has_text(css("form"), "has changed since")
    expect bad_days(raj, shipments) == [feb_2027(20, 20), feb_2027(23, 23)]
    press_again(tab)
    expect bad_days(raj, shipments) == [feb_2027(20, 20)]
  })
}

test "an input that's warned about and rebuilt behind an open form stops a press" with test_tabs {
  play(() => {
    (eve, (raj, _)) = (signed_in("admin"), invited("raj", :engineer))
    Chain { weights, loads, .. } = add_chain(eve)
    _ = warn(eve, loads, feb_2027(11, 12))
    tab = eve.open_tab("/tables/{loads}/rebuild")

    // The server has to stop a press that's already on its way, and otherwise the page does.
    is_on_its_way = each(true, false)
    if is_on_its_way {
      tab.set_network(:late_request(2s))
      tab.click("Record rebuild")
    }

    _ = warn(raj, weights, feb_2027(10, 10), "Rows are doubled")
    _ = rebuild(raj, weights, feb_2027(10, 10))
    tab.set_network(:ok)
    wait(15s)
    expect tab.has_text(css("form"), "A new warning has reached") == is_on_its_way
    if not is_on_its_way { tab.click("Record rebuild") }
    expect tab.has_text(css("form"), "has changed since") != is_on_its_way
    expect tab.is_visible("Rows are doubled")
    expect bad_days(raj, loads) == [feb_2027(10, 12)]

    press_again(tab)
    expect bad_days(raj, loads) == [feb_2027(10, 10)]
  })
}

test "a warning that comes while the engineer has to sign in again stops a press" with test_tabs {
  play(() => {
    (raj, (eve, _)) = (signed_in("admin"), invited("eve", :engineer))
    weights = add_chain(raj).weights
    _ = warn(raj, weights, feb_2027(9, 12))
    tab = eve.open_tab("/tables/{weights}/rebuild")
    end_sessions("eve")
    _ = warn(raj, weights, feb_2027(10, 10), "Rows are doubled")
    expect becomes_true(15s, () => tab.is_visible("Your session has ended."))
    sign_in_by_form(tab, "eve", "a-password")

    tab.click("Record rebuild")
    expect bad_days(raj, weights) == [feb_2027(9, 12)]
    expect tab.has_text(css("form"), "has changed since")
    press_again(tab)
    expect bad_days(raj, weights).is_empty()
  })
}

test "a form that comes back with its note has its dates too, and stops a press" with test_tabs {
  play(() => {
    (raj, (eve, _)) = (signed_in("admin"), invited("eve", :engineer))
    weights = add_chain(raj).weights
    _ = warn(raj, weights, feb_2027(9, 12))
    tab = eve.open_tab("/tables/{weights}/rebuild")
    tab.type("Note", "Reloaded from the dock.")
    _ = warn(raj, weights, feb_2027(13, 13), "Rows are doubled")
    if each(true, false) {
      tab.reload()
    } else {
      tab.click("History")
      tab.back()
    }

    expect tab.value("Note") == "Reloaded from the dock."
    expect tab.value("First day rebuilt") == "2027-02-09"
    expect tab.value("Last day rebuilt") == "2027-02-12"
    tab.click("Record rebuild")
    expect tab.has_text(css("form"), "has changed since")
      and bad_days(raj, weights) == [feb_2027(9, 13)]
    press_again(tab)
    expect bad_days(raj, weights) == [feb_2027(13, 13)]
  })
}

test "a warning that a refusal has named stops no further press" with test_tabs {
  play(() => {
    (raj, (eve, _)) = (signed_in("admin"), invited("eve", :engineer))
    weights = add_chain(raj).weights
    _ = warn(raj, weights, feb_2027(9, 12))
    tab = eve.open_tab("/tables/{weights}/rebuild")
    tab.set_network(:late_request(2s))
    tab.click("Record rebuild")
    _ = warn(raj, weights, feb_2027(10, 10), "Rows are doubled")
    tab.set_network(:ok)
    wait(15s)
    expect tab.has_text(css("form"), "“Rows are doubled”. Nothing was recorded.")

    if each(false, true) {
      _ = warn(raj, weights, feb_2027(11, 11), "Rows are missing")
      press_again(tab)
      expect bad_days(raj, weights) == [feb_2027(9, 12)]
    }

    press_again(tab)
    expect bad_days(raj, weights).is_empty()
  })
}
