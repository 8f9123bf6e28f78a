// Names, titles and cues' names that are written from right to left.
import test_tabs { css }
import server/scenarios
import ../share/scene { duet }
import ./account { joined, joined_as, UserName }
import ./company { admit, cast_in }
import ./main { play }
import ./runs
import ./shows

with scenarios

const arabic = "محمد"
const hebrew = "דנה"

// Ann's list has the director's name this far from the window's left edge.
fn drawn_at(login: Str, name: UserName) -> F64 {
  director = joined_as(login, name)
  id = director.send(Server.shows.create("Dusk", duet()))
  [ann, _] = ["ann", "bo"].map(actor => cast_in(director, id, "{actor}-{login}")) else never
  tab = ann.open_tab("/")
  expect tab.texts(css(".poster p")) == ["Directed by {name} · 2 cues · 2 actors"]
  tab.bounding_box(css(".poster p *", text: name)).x
}

test "a director's name comes straight after “Directed by”, however it's written" with test_tabs {
  play(() => {
    after_the_words = drawn_at("dee", "Dee")
    for (login, name) in [("arabic", arabic), ("hebrew", hebrew)] {
      expect (drawn_at(login, UserName(name)) - after_the_words).abs() < 1.0
    }
  })
}

test "those whom a beat is waiting for are listed from left to right" with test_tabs {
  play(() => {
    dee = joined("Dee")
    id = dee.send(Server.shows.create("Dusk", duet()))
    _ = admit(dee, id, joined_as("first", arabic))
    _ = admit(dee, id, joined_as("second", hebrew))
    dee.send(Server.runs.start(id))
    desk = dee.open_tab("/shows/{id}")
    expect desk.is_visible("Waiting for {arabic}, {hebrew}")
    [first, second] =
      [arabic, hebrew].map(name => desk.bounding_box(css(".prompt h2 *", text: name))) else never
    expect desk.bounding_box(css(".prompt h2")).x < first.x and first.x + first.width < second.x
  })
}
