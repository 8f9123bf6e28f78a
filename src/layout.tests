// Where things are drawn. These need a real browser.
import test_tabs { BrowserTab, css }
import server/scenarios { wait }
import ../share/scene { duet, Scene }
import ../share/square { squares }
import ./account { joined_as, signed_in, UserName }
import ./company { admit }
import ./main { play }
import ./reading { pick }
import ./runs
import ./shows
import ./whispers

with scenarios

// ## Long names

// Lists the kinds of box that hold something too wide for them, on a desk or on a phone.
fn spills(tab: BrowserTab) -> List<Text> {
  var found = List<Text>()
  for width in [390, 900, 1280] {
    tab.resize(width, 800)
    for box in [
      "html", "header", "main", "main > *", ".card", ".list li", ".alert", ".whispers", "td",
      ":has(> table)", "dialog", ".toasts > *",
    ] {
      if tab.count(css(box)) > 0 and tab.overflows_horizontally(css(box)) {
        found.push("{box} at {width}")
      }
    }
  }

  found
}

test "an actor whose name is a hundred Ws fits the list of steps" with test_tabs {
  play(() => {
    dee = joined_as("dee", "Dee")
    id = dee.send(Server.shows.create("Dusk", duet()))
    _ = admit(dee, id, joined_as("ann", "W".repeat(100)))
    dee.send(Server.runs.start(id))
    expect spills(dee.open_tab("/shows/{id}")) == []
  })
}

test "the widest names fit every screen that shows one" with test_tabs {
  set_time_limit(5m)
  play(() => {
    name: UserName = each("W".repeat(100), "WWWW ".repeat(20))
    [dee, ann, bo] = ["dee", "ann", "bo"].map(login => joined_as(login, name)) else never
    id = dee.send(Server.shows.create("Dusk", Scene { ..duet(), entrances: squares("A1 B1") }))
    for person in [copy dee, copy ann, bo] {
      admit(dee, id, person).send(Server.whispers.send(id, "Psst"))
    }

    tab = ann.open_tab("/shows/{id}")
    var found = Map<Text, List<Text>>()
    found["green room"] = spills(tab)

    dee.send(Server.runs.start(id))
    wait(2s)
    pick(tab, "B1")
    found["warning"] = spills(tab)
    for screen in ["scene", "runs", "runs/1", "company", "rehearse"] {
      tab.visit("/shows/{id}/{screen}")
      found[screen] = spills(tab)
    }

    pick(tab, "B1")
    found["toast"] = spills(tab)
    for address in [Text("/"), "/join/{dee.send(Server.company.code(id))}"] {
      tab.visit(address)
      found[address] = spills(tab)
    }

    desk = dee.open_tab("/shows/{id}")
    found["waiting"] = spills(desk)
    desk.click("Company")
    desk.click("Dismiss {name.trim()} (2)")
    found["question"] = spills(desk)
    found["people"] = spills(signed_in("admin").open_tab("/people"))
    found.retain((_, boxes) => not boxes.is_empty())
    expect found == Map()
  })
}
