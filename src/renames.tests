// What a table is called, once it has been renamed or removed.
import calls { Edit }
import test_tabs { css }
import server/scenarios { TestClient, kill, start }
import ./catalog { Table, TableName, table_of }
import ./corrections { Yard }
import ./main { play }
import ./tables { relink, remove_table }

with scenarios, test_tabs

pub fn rename(engineer: TestClient, id: Str, name: TableName) {
  seen = engineer.send(Server.tables.details(id))
  _ = engineer.send(Server.tables.update(id, Edit.of(seen, Table { ..seen, name })))
}

test "a renamed table keeps its new name, even once it's removed and another has its old one" {
  play(() => {
    Yard { eve, raw, staging, daily, warning, .. } = Yard()
    rename(eve, raw, "Raw_old")
    new_raw = eve.send(Server.tables.add(table_of("Raw")))
    tab = eve.open_tab("/tables/{daily}")
    expect tab.texts(css(".history small")) == ["Built from Raw_old (daily copy)."]

    for id in [copy daily, copy staging] { relink(eve, id, [(new_raw, :daily)]) }
    remove_table(eve, raw)
    if each(false, true) {
      kill()
      start([])
    }

    tab.reload()
    expect tab.texts(css(".history small"))
      == ["Built from Raw (daily copy).", "Built from Raw_old (daily copy)."]
    tab.visit("/warnings/{warning}")
    expect tab.has_text(css("header hgroup"), "Feb 10–12 2026 in Raw_old.")
    tab.visit("/warnings")
    expect tab.texts(css("tbody td:nth-child(2)")) == ["Raw_old"]
    tab.visit("/history")
    expect tab.texts(css(".history p")).filter(text => text.contains("Raw")) == [
      "eve removed Raw_old",
      "eve listed Raw",
      "eve warned about Feb 10–12 2026 in Raw_old",
      "eve listed Raw_old",
    ]
  })
}
