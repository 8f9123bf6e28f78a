// Names, titles and cues' names that are written from right to left.
import test_tabs { BrowserTab, css }
import server/scenarios { wait }
import ../share/samples { book_of, cue_of, duet }
import ../share/scene { Scene }
import ../share/square { squares }
import ./account { joined, joined_as, signed_in, UserName }
import ./company
import ./helpers { admit, cast_in }
import ./main { play }
import ./pencil
import ./prompts
import ./reading { pick }
import ./runs
import ./shows { Title }
import ./whispers

with scenarios

const arabic = "محمد"
const hebrew = "דנה"

// Ann's list has the director's name this far from the window's left edge.
fn drawn_at(login: Str, name: UserName) -> F64 {
  director = joined_as(login, name)
  id = director.send(Server.shows.create("Dusk", duet()))
  [ann, _] = ["ann", "bo"].map(actor => cast_in(director, id, "{actor}-{login}")) else never
  tab = ann.open_tab("/")
  expect tab.texts(css(".poster p")) == ["Directed by {name} · 2 cues · 2 actors"]
  tab.bounding_box(css(".poster p *", text: name)).x
}

test "a director's name comes straight after “Directed by”, however it's written" with test_tabs {
  play(() => {
    after_the_words = drawn_at("dee", "Dee")
    for (login, name) in [("arabic", arabic), ("hebrew", hebrew)] {
      expect (drawn_at(login, UserName(name)) - after_the_words).abs() < 1.0
    }
  })
}

test "those whom a beat is waiting for are listed from left to right" with test_tabs {
  play(() => {
    dee = joined("Dee")
    id = dee.send(Server.shows.create("Dusk", duet()))
    _ = admit(dee, id, joined_as("first", arabic))
    _ = admit(dee, id, joined_as("second", hebrew))
    dee.send(Server.runs.start(id))
    desk = dee.open_tab("/shows/{id}")
    expect desk.is_visible("Waiting for {arabic}, {hebrew}")
    [first, second] =
      [arabic, hebrew].map(name => desk.bounding_box(css(".panel h2 *", text: name))) else never
    expect desk.bounding_box(css(".panel h2")).x < first.x and first.x + first.width < second.x
  })
}

test "a namesake's number comes after their name" with test_tabs {
  play(() => {
    dee = joined_as("dee", arabic)
    id = dee.send(Server.shows.create("Dusk", duet()))
    tab = admit(dee, id, joined_as("ann", arabic)).open_tab("/shows/{id}/company")
    expect tab.texts(css(".cast b")) == ["{arabic} (2)"]
    (whole, name) =
      (tab.bounding_box(css(".cast b")), tab.bounding_box(css(".cast b *", text: arabic)))
    expect (name.x - whole.x).abs() < 1.0 and name.width < whole.width
  })
}

// ## Every screen

fn uses_of(word: Str, texts: [Text]) -> Int { texts.sum(text => text.split_text(word).size - 1) }

// Whether the screen shows the word, and always apart from what's around it. A browser keeps apart
// what's in a <bdi>, or between U+2068 and U+2069.
fn keeps_apart(tab: BrowserTab, word: Str) -> Bool {
  page = tab.texts(css("body")) + [tab.title()]
  drawn = uses_of(word, page) - uses_of(word, tab.texts(css(".sr-only")))
  drawn > 0
    and drawn == uses_of(word, tab.texts(css("bdi"))) + uses_of("\u{2068}{word}\u{2069}", page)
}

test "no screen lets a name, a title or a cue's name run together with what's around it"
    with test_tabs {
  set_time_limit(2m)
  play(() => {
    word: Text = each(arabic, hebrew)
    [dee, ann, bo] = ["dee", "ann", "bo"].map(login => joined_as(login, UserName(word))) else never
    scene = Scene { ..duet(), entrances: squares("A1 B1"), cues: [cue_of(word, 2, "A1")] }
    id = dee.send(Server.shows.create(Title(word), scene, book_of(["A1", "B1"])))
    for person in [copy dee, copy ann, copy bo] {
      admit(dee, id, person).send(Server.whispers.send(id, "Psst"))
    }

    var found = Map<Text, Bool>()
    tab = ann.open_tab("/shows/{id}")
    found["green room"] = keeps_apart(tab, word)

    dee.send(Server.runs.start(id))
    dee.send(Server.prompts.give(id, 1, 2))
    wait(2s)
    pick(tab, "B1")
    found["collision"] = keeps_apart(tab, word) and tab.has_text(css(".panel"), "is still on B1")
    bo.send(Server.pencil.draw(id, 1, squares("B1 A1")))
    wait(2s)
    found["swap"] = keeps_apart(tab, word) and tab.has_text(css(".alert"), "for each other")
    for screen in ["scene", "book", "runs", "runs/1", "company", "rehearse"] {
      tab.visit("/shows/{id}/{screen}")
      found[screen] = keeps_apart(tab, word)
    }

    pick(tab, "B1")
    found["toast"] = keeps_apart(tab, word) and tab.has_text(css(".toasts"), "is still on B1")
    for address in [Text("/"), "/join/{dee.send(Server.company.code(id))}"] {
      tab.visit(address)
      found[address] = keeps_apart(tab, word)
    }

    desk = dee.open_tab("/shows/{id}")
    found["waiting"] = keeps_apart(desk, word)
    for label in [Text("Company"), "Dismiss {word} (2)"] { desk.click(label) }
    found["question"] = keeps_apart(desk, word)
    desk.visit("/shows/{id}/scene")
    pick(desk, "B1 C1 D1 A2")
    found["warning"] = keeps_apart(desk, word) and desk.has_text(css(".alert"), "has 5 marks")
    pick(desk, "A1 B1 C1 D1 A2")
    desk.click("Save the scene")
    found["refusal"] = keeps_apart(desk, word) and desk.has_text(css("form"), "at least one mark")
    found["people"] = keeps_apart(signed_in("admin").open_tab("/people"), word)
    expect found.keys().filter(screen => found.get(screen) == false) == []
  })
}
