// Where the page's links lead.
import test_tabs { css }
import server/scenarios
import ./account { joined }
import ./example { id_of, with_example }
import ./following
import ./impact
import ./main { play }
import ./tables { remove_table }

with scenarios, test_tabs

type Press = mouse | touch | keyboard

test "My reports opens the first screen from every other, and Back returns" {
  set_time_limit(2m)
  play(() => {
    (_, ann) = (with_example(), joined("ann"))
    spend = id_of(ann, "Freight Spend")
    ann.send(Server.following.set_followed(spend, true))
    warning = ann.send(Server.impact.list())[0].number
    (tab, press) = (ann.open_tab("/"), each(Press.all))
    if press is :touch { tab.resize(390, 800) } else { tab.resize(1280, 800) }

    sections: List<Text> = ["/diagram", "/warnings", "/rebuilds", "/tables", "/history"]
    for address in sections + ["/tables/{spend}", "/warnings/{warning}"] {
      tab.visit(address)
      item = css("nav a", text: "My reports")
      match press {
        :mouse => tab.click(item)
        :touch => tab.tap(item)
        :keyboard => {
          tab.focus(css(".brand"))
          tab.press("tab")
          tab.press("enter")
        }
      }

      expect tab.address() == "/" and tab.texts(css(".card h2")) == ["Freight Spend"]
      expect tab.texts(css("nav [aria-current=page]")) == ["My reports"]
      tab.back()
      expect tab.address() == address and not tab.is_visible(css("h1", text: "My reports"))
    }
  })
}

test "the history doesn't link to a table that has been removed" {
  play(() => {
    eve = with_example()
    remove_table(eve, id_of(eve, "Daily Dispatch"))
    tab = eve.open_tab("/history")
    expect tab.texts(css(".history p"))[0] == "Admin removed Daily Dispatch"
    expect tab.count(css("a", text: "Daily Dispatch")) == 0
    expect tab.count(css("a", text: "Freight Spend")) == 1
  })
}
