// Where the page's hyperlinks lead.
import test_tabs { BrowserTab, css }
import server/scenarios { TestClient, anonymous }
import ../share/days { feb_2027 }
import ./account { joined }
import ./following
import ./helpers/boards { with_example }
import ./helpers/requests { id_of, relink, remove_table, warn }
import ./helpers/warehouse { Warehouse }
import ./impact
import ./main { play }
import ./warnings

with scenarios, test_tabs

type Press = mouse | touch | keyboard

test "My reports opens the first screen from every other, and Back returns" {
  set_time_limit(2m)
  play(() => {
    (_, ann) = (with_example(), joined("ann"))
    spend = id_of(ann, "Freight Spend")
    ann.send(Server.following.set_followed(spend, true))
    warning = ann.send(Server.impact.list())[0].number
    (tab, press) = (ann.open_tab("/"), each(Press.all))
    if press is :touch { tab.resize(390, 800) } else { tab.resize(1280, 800) }

    sections: List<Text> = ["/diagram", "/warnings", "/rebuilds", "/tables", "/history"]
    for address in sections + ["/tables/{spend}", "/warnings/{warning}"] {
      tab.visit(address)
      item = css("nav a", text: "My reports")
      match press {
        :mouse => tab.click(item)
        :touch => tab.tap(item)
        :keyboard => {
          tab.focus(css(".brand"))
          tab.press("tab")
          tab.press("enter")
        }
      }

      expect tab.address() == "/" and tab.texts(css(".card h2")) == ["Freight Spend"]
      expect tab.texts(css("nav [aria-current=page]")) == ["My reports"]
      tab.back()
      expect tab.address() == address and not tab.is_visible(css("h1", text: "My reports"))
    }
  })
}

test "the history doesn't link to a table that has been removed" {
  play(() => {
    eve = with_example()
    remove_table(eve, id_of(eve, "Daily Dispatch"))
    tab = eve.open_tab("/history")
    expect tab.texts(css(".history p"))[0] == "Admin removed Daily Dispatch"
    expect tab.count(css("a", text: "Daily Dispatch")) == 0
    expect tab.count(css("a", text: "Freight Spend")) == 1
  })
}

// A hyperlink, by what a screen reader calls it, and the heading of the screen that it's on.
data Hyperlink { name: Text, address: Text, under: Text }

// A question can only be about one element, so this works its way down to each hyperlink.
fn hyperlinks_in(tab: BrowserTab, parent: Str, under: Str) -> List<Hyperlink> {
  var links = List<Hyperlink>()
  for nth in 1..=tab.count(css("{parent} > :is(a, :has(a))")) {
    child: Text = "{parent} > :nth-child({nth} of a, :has(a))"
    if tab.count(css("{child}:is(a)")) == 0 {
      links.extend(hyperlinks_in(tab, child, under))
      continue
    }

    name = tab.name_of(css(child))
    address = tab.attribute(css(child), "href") else panic("{name} has no address")
    links.push(Hyperlink { name, address, under })
  }

  links
}

// What a screen is called, and why it was withdrawn if it's such a warning's.
data Screen { heading: Text, withdrawal: Text? }

fn Hyperlink.names(self, screen: Screen) -> Bool {
  heading: Text = match @name {
    "Bad Data Downstream" | "Go to your reports" => "My reports"
    "Tables" | "See all tables" => "Tables and reports"
    "Add a table" => "Add a table or report"
    "Edit" => "Edit {@under}"
    "Post a warning" => "Warn about {@under}"
    "Record a rebuild" => "Record a rebuild of {@under}"
    "Get a new link" => "Forgot your password?"
    "Back" => "Bad Data Downstream"
    else => @name.cut_text(": ").0  // A box in a diagram goes on to give its days.
  }

  screen.heading == heading or screen.withdrawal == @name
}

// Follows every one that can be reached from these addresses, and returns the screens' headings.
fn follow_every_hyperlink(reader: TestClient, starts: [Text]) -> List<Text> {
  tab = reader.open_tab("/")
  var waiting: List<Text> = starts, screens = Map<Text, Screen>(), links = List<Hyperlink>()
  while waiting.pop() is some(address) {
    if screens.has(address) { continue }
    tab.visit(address)
    heading = tab.texts(css("h1")).join("")
    verdict = tab.texts(css(".verdict")).first_where(text => text.starts_with("Withdrawn"))
    screens[address] = Screen {
      heading,
      withdrawal: verdict.map(text => Text(text.cut_text(": ").1 else "")),
    }

    var found = hyperlinks_in(tab, "body", heading)
    while tab.is_visible("Older") {
      tab.click("Older")
      found.extend(hyperlinks_in(tab, "main", heading))
    }

    waiting.extend(found.map(link => link.address))
    links.extend(found)
  }

  expect links.filter(link => not link.names(screens[link.address])) == []
  screens.values().map(screen => screen.heading)
}

test "on the example, every hyperlink leads to the screen that it names" {
  set_time_limit(5m)
  play(() => {
    (admin, is_admin) = (with_example(), each(true, false))
    headings = follow_every_hyperlink(if is_admin { admin } else { joined("ann") }, ["/"])

    // There are seven screens for everyone, 13 tables and four warnings. An admin also has People,
    // a form for a new table, two forms for each table, and a third for the eight with bad days.
    // There's a backfill's form for the board, and one for each of the two open warnings.
    expect headings.size == 7 + 13 + 4 + if is_admin { 2 + 26 + 8 + 3 } else { 0 }
  })
}

test "every hyperlink still does once tables have been removed, and from a screen that's missing" {
  set_time_limit(5m)
  play(() => {
    Warehouse { eve, colleague: admin, raw, other, daily, weekly, monthly, .. } =
      Warehouse([:monthly])
    for id in [raw, weekly, monthly] { admin.send(Server.following.set_followed(id, true)) }
    _ = warn(eve, weekly, feb_2027(3, 3), "Weekly was late")
    eve.send(Server.warnings.withdraw(warn(eve, other, feb_2027(4, 4)), "It was right."))
    relink(eve, daily, [])
    for id in [raw, other, weekly] { remove_table(eve, id) }

    headings = follow_every_hyperlink(admin, ["/", "/tables/{weekly}", "/nowhere"])
    expect headings.has("Weekly was late") and headings.has("That table isn't on the board.")
  })
}

test "a visitor's hyperlinks lead to the screens that they name" {
  play(() => {
    expect follow_every_hyperlink(anonymous(), ["/", "/reset"]).sorted()
      == ["Bad Data Downstream", "Choose a password", "Forgot your password?"]
  })
}
