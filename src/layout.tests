// Where things are drawn. These need a real browser.
import test_tabs { BrowserTab, css }
import server/scenarios
import ../share/scene { duet, Scene }
import ../share/square { squares }
import ./account { joined_as, signed_in }
import ./company { admit }
import ./main { play }
import ./reading { pick }
import ./runs
import ./shows
import ./whispers

with scenarios

// ## Long names

// Lists the kinds of box that hold something too wide for them, on a desk or on a phone.
fn spills(tab: BrowserTab) -> List<Text> {
  var found = List<Text>()
  for width in [390, 900, 1280] {
    tab.resize(width, 800)
    for box in [
      "html", "header", "main", "main > *", ".card", ".list li", ".alert", ".whispers", "td",
      ":has(> table)", "dialog", ".toasts > *",
    ] {
      if tab.count(css(box)) > 0 and tab.overflows_horizontally(css(box)) {
        found.push("{box} at {width}")
      }
    }
  }

  found
}

test "an actor whose name is a hundred Ws fits the list of steps" with test_tabs {
  play(() => {
    dee = joined_as("dee", "Dee")
    id = dee.send(Server.shows.create("Dusk", duet()))
    _ = admit(dee, id, joined_as("ann", "W".repeat(100)))
    dee.send(Server.runs.start(id))
    expect spills(dee.open_tab("/shows/{id}")) == []
  })
}
