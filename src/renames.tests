// What a table is called, once it has been renamed or removed.
import random
import test_tabs { css }
import server/scenarios { TestClient, kill, start, wait }
import ../share/days { feb_2026 }
import ./account { signed_in }
import ./activity
import ./backfills { Choice }
import ./board
import ./following
import ./helpers/backfill_tabs { is_stopped_for, press }
import ./helpers/requests {
  add_table, latest_entry, rebuild, relink, remove_table, rename, take_back, warn,
}
import ./helpers/warehouse { Warehouse }
import ./history { Relink }
import ./impact
import ./main { play }
import ./warnings

with scenarios, test_tabs

test "a renamed table keeps its new name, even once it's removed and another has its old one" {
  play(() => {
    Warehouse { eve, raw, staging, daily, warning, .. } = Warehouse([:staging])
    rename(eve, raw, "Raw_old")
    new_raw = add_table(eve, "Raw")
    tab = eve.open_tab("/tables/{daily}")
    expect tab.texts(css(".history small")) == ["Built from Raw_old (daily copy)."]

    for id in [copy daily, copy staging] { relink(eve, id, [(new_raw, :daily)]) }
    remove_table(eve, raw)
    if each(false, true) {
      kill()
      start([])
    }

    tab.reload()
    expect tab.texts(css(".history small"))
      == ["Built from Raw (daily copy).", "Built from Raw_old (daily copy)."]
    tab.visit("/warnings/{warning}")
    expect tab.has_text(css("header hgroup"), "Feb 10–12 2026 in Raw_old.")
    tab.visit("/warnings")
    expect tab.texts(css("tbody td:nth-child(2)")) == ["Raw_old"]
    tab.visit("/history")
    expect tab.texts(css(".history p")).filter(text => text.contains("Raw")) == [
      "eve removed Raw_old",
      "eve listed Raw",
      "Admin warned about Feb 10–12 2026 in Raw_old",
      "eve listed Raw_old",
    ]
  })
}

test "a backfill's form gives the last name of a table that was removed while it was open" {
  play(() => {
    Warehouse { eve, staging, .. } = Warehouse([:staging])
    tab = eve.open_tab("/rebuilds/backfill")
    tab.click("Tick all")
    rename(eve, staging, "Staging_old")
    remove_table(eve, staging)
    wait(5s)
    press(tab)
    expect is_stopped_for(tab, "Staging_old has been removed.")
  })
}

// Tables keep taking each other's names. `names` has each one's latest, and `inputs` has the ids
// that each entry was saved with.
data Shuffle {
  eve: TestClient,
  rng: random.Rng,
  listed: List<Text> = [],
  names: Map<Text, Text> = Map(),
  inputs: Map<Int, List<Text>> = Map(),
  warnings: List<Int> = [],
  rebuilds: Map<Int, Text> = Map(),
}

fn Shuffle.free_name(edit self) -> Text {
  free = List
    .filled_by(@listed.size + 2, i => Text("T{i}"))
    .filter(name => not @listed.any(id => @names[id] == name))
  free[@rng.below(free.size)]
}

// It only draws on those that were listed before it, so there's no loop.
fn Shuffle.some_inputs(edit self, at: Size) -> List<Text> {
  var ids = List<Text>()
  for id in copy @listed[..at] {
    if @rng.below(3) == 0 { ids.insert(@rng.below(ids.size + 1), id) }
  }

  ids
}

fn Shuffle.take_step(edit self) {
  if @listed.size < 3 or @rng.below(8) == 0 {
    (name, ids) = (@free_name(), @some_inputs(@listed.size))
    id = add_table(@eve, name, ids.map(it => (copy it, :daily)))
    @eve.send(Server.following.set_followed(id, true))
    @inputs[latest_entry(@eve).number] = ids
    @names[id] = name
    @listed.push(id)
    return
  }

  at = @rng.below(@listed.size)
  (id, before) = (copy @listed[at], latest_entry(@eve).number)
  match @rng.below(8) {
    0 | 1 | 2 => {
      @names[id] = @free_name()
      rename(@eve, id, @names[id])
    }
    3 => {
      ids = @some_inputs(at)
      relink(@eve, id, ids.map(it => (copy it, :daily)))
      if latest_entry(@eve).number > before { @inputs[before + 1] = ids }
    }
    4 => {
      @warnings.push(warn(@eve, id, feb_2026(1, 1)))
      _ = rebuild(@eve, id, feb_2026(1, 1))
      @rebuilds[latest_entry(@eve).number] = id
    }
    5 => if @warnings.pop() is some(number) { @eve.send(Server.warnings.withdraw(number, "Fine")) }
    else => {
      remove_table(@eve, id) catch _ { return }  // Another table draws on it.
      _ = @listed.remove(at)
    }
  }
}

fn Shuffle.check_names(self) {
  for id, name in @names {
    for it in @eve.send(Server.activity.page(id, "")).happenings {
      expect it.table_name == name
      if it.event is :listed(sources) | :relinked(Relink { sources, .. }) {
        expect sources.map(source => source.name) == @inputs[it.number].map(input => @names[input])
      }
    }

    if @listed.has(id) { continue }
    choices = Map.of([id], it => (copy it, Choice { days: [feb_2026(1, 1)], seen: [] }))
    expect @eve.send(Server.backfills.record(choices)) fails e
      and e.message.contains(" {name} has been removed")
  }

  expect @eve.send(Server.impact.list()).all(it => it.table_name == @names[it.table_id])
  expect @eve.send(Server.board.current()).removed.all(it => it.name == @names[it.id])
  for number, id in @rebuilds {
    if @listed.has(id) { continue }
    expect take_back(@eve, number) fails e
      and e.message.starts_with("{@names[id]} has been removed")
  }
}

test "whatever names a table gives its present name, or its last one" {
  set_time_limit(2m)
  play(() => {
    var shuffle = Shuffle { eve: signed_in("admin"), rng: random.new(u64(each(0..12))) }
    for step in 1..=60 {
      shuffle.take_step()
      if step % 15 == 0 { shuffle.check_names() }
    }
  })
}
