// Whether the page can be read. The tests that measure it run in a real browser.
import test_tabs { BrowserTab, css }
import server/scenarios { TestClient, wait }
import ../share/samples { book_of, cue_of, duet }
import ../share/scene { Columns, Rows, Scene }
import ../share/square { at, squares }
import ./account { joined, joined_as, signed_in, UserName }
import ./company
import ./helpers { admit, cast_in, on_book, prompted_step, revise }
import ./main { play }
import ./pencil
import ./prompts
import ./reading { pick, starred }
import ./runs
import ./shows
import ./whispers

with scenarios

// ## Long names

// Lists the kinds of box that hold something too wide for them, on a desk or on a phone.
fn spills(tab: BrowserTab) -> List<Text> {
  var found = List<Text>()
  for width in [390, 900, 1280] {
    tab.resize(width, 800)
    for box in [
      "html", "header", "main", "main > *", ".card", ".list li", ".alert", ".whispers", "td",
      ":has(> table)", "dialog", ".toasts > *", ".prompt-lines li", ".prompt-key",
    ] {
      if tab.count(css(box)) > 0 and tab.overflows_horizontally(css(box)) {
        found.push("{box} at {width}")
      }
    }
  }

  found
}

test "an actor whose name is a hundred Ws fits the list of steps" with test_tabs {
  play(() => {
    dee = joined_as("dee", "Dee")
    id = dee.send(Server.shows.create("Dusk", duet()))
    _ = admit(dee, id, joined_as("ann", "W".repeat(100)))
    dee.send(Server.runs.start(id))
    expect spills(dee.open_tab("/shows/{id}")) == []
  })
}

test "the widest names fit every screen that shows one" with test_tabs {
  set_time_limit(5m)
  play(() => {
    name: UserName = each("W".repeat(100), "WWWW ".repeat(20))
    [dee, ann, bo] = ["dee", "ann", "bo"].map(login => joined_as(login, name)) else never
    id = dee.send(Server.shows.create("Dusk", Scene { ..duet(), entrances: squares("A1 B1") }))
    for person in [copy dee, copy ann, bo] {
      admit(dee, id, person).send(Server.whispers.send(id, "Psst"))
    }

    tab = ann.open_tab("/shows/{id}")
    var found = Map<Text, List<Text>>()
    found["green room"] = spills(tab)

    dee.send(Server.runs.start(id))
    wait(2s)
    pick(tab, "B1")
    found["warning"] = spills(tab)
    for screen in ["scene", "runs", "runs/1", "company", "rehearse"] {
      tab.visit("/shows/{id}/{screen}")
      found[screen] = spills(tab)
    }

    pick(tab, "B1")
    found["toast"] = spills(tab)
    for label in ["Company", "Copy the show"] { tab.click(label) }
    found["copy"] = spills(tab)
    for address in [Text("/"), "/join/{dee.send(Server.company.code(id))}"] {
      tab.visit(address)
      found[address] = spills(tab)
    }

    desk = dee.open_tab("/shows/{id}")
    found["waiting"] = spills(desk)
    desk.click("Company")
    desk.click("Dismiss {name.trim()} (2)")
    found["question"] = spills(desk)
    found["people"] = spills(signed_in("admin").open_tab("/people"))
    found.retain((_, boxes) => not boxes.is_empty())
    expect found == Map()
  })
}

// ## A full stage

// Returns the show's id, its director, and Amy, who is the second of six actors and enters on B1.
fn epic() -> (Text, TestClient, TestClient) {
  grand = Scene {
    columns: 8,
    rows: 6,
    scenery: [],
    entrances: squares("A1 B1 C1 A6 H1 H6"),
    cues: List.filled_by(
      8,
      i => cue_of("The lamps are lit and the ghost walks, {i}", 3 * i + 3, "A1 B1 B2 C2 G2 G5 B5"),
    ),
  }

  dee = joined("Dee")
  id = dee.send(Server.shows.create("Dusk", grand))
  cast = ["Ann", "Amy", "Al", "Sam", "Sue", "Bo"].map(name => cast_in(dee, id, name))
  (id, dee, cast[1])
}

test "six figures have six labels, and just my own has a star" with test_tabs {
  play(() => {
    (id, dee, amy) = epic()
    tab = amy.open_tab("/shows/{id}")
    expect starred(tab) == ["Entrance 2 on B1"]
    dee.send(Server.runs.start(id))
    for screen in ["", "/rehearse", "/runs/1"] {
      tab.visit("/shows/{id}{screen}")
      expect tab.texts(css(".actor text")) == ["A", "Am", "Al", "S", "Su", "B"]
      expect starred(tab) == ["Amy on B1"] and starred(dee.open_tab("/shows/{id}{screen}")) == []
    }
  })
}

const parts_of_a_run: List<Text> = [
  css(".proscenium"), css(".panel button"), css(".call"), css(".alert"),
]

// Lists the parts that would have to be scrolled to, in a window that's 800 pixels high.
fn out_of_sight(tab: BrowserTab, parts: [Text] = parts_of_a_run) -> List<Text> {
  parts.filter(
    part => tab.bounding_boxes(part).any(box => box.y < 0.0 or box.y + box.height > 800.0)
  )
}

test "the stage, Commit, who has stepped and a warning all show, despite eight cues"
    with test_tabs {
  play(() => {
    (id, dee, amy) = epic()
    dee.send(Server.runs.start(id))
    amy.send(Server.pencil.draw(id, 1, squares("B1 C1")))
    expect out_of_sight(amy.open_tab("/shows/{id}")) == []
  })
}

// Starts a run on a stage of this size, with the same cues, in place of any that's going.
fn start_resized_run(dee: TestClient, id: Str, columns: Columns, rows: Rows) {
  entrances = squares("A1 B1 C1 A3 B3 C3")
  revise(dee, id, it => { it = Scene { ..it, columns, rows, entrances } })
  if dee.send(Server.runs.latest(id)) is some(run) { dee.send(Server.runs.stop(id, run.number)) }
  dee.send(Server.runs.start(id))
  wait(2s)
}

test "an actor and the director see all of those on a stage of any shape" with test_tabs {
  set_time_limit(5m)
  play(() => {
    (id, dee, amy) = epic()
    (desk, tab) = (dee.open_tab("/shows/{id}"), amy.open_tab("/shows/{id}"))
    for columns in [3, 5, 8] {
      for rows in 3..=6 {
        start_resized_run(dee, id, columns, rows)
        pick(tab, "C1")
        wait(2s)
        expect out_of_sight(tab) == [] and out_of_sight(desk) == []
      }
    }
  })
}

// Says what makes the stage hard to read, if anything does.
fn clutter(tab: BrowserTab) -> Text? {
  words = tab.bounding_boxes(css(".square :is(.name, .due, .chalk)"))
  drawn = tab.bounding_boxes(css(".figure :is(path, polygon, text)"))
  for index, box in words {
    if drawn.any(figure => figure.overlaps(box)) { return "a figure meets a tag or a name" }
    if words[..index].any(other => other.overlaps(box)) { return "a tag meets another or a name" }
  }

  letters = tab.bounding_boxes(css(".figure text"))
  if (words + letters).any(box => box.height < 11.0) { "some text is tiny" } else { none }
}

test "on a phone, no tag hides a figure or a square's name on the largest stage" with test_tabs {
  play(() => {
    (id, dee, amy) = epic()
    dee.send(Server.runs.start(id))
    tab = amy.open_tab("/shows/{id}")
    tab.resize(390, 800)
    expect clutter(tab) is none
  })
}

test "a stage of any width can be read, with shadows and the widest tags" with test_tabs {
  set_time_limit(5m)
  play(() => {
    (id, dee, amy) = epic()
    tab = amy.open_tab("/shows/{id}")
    for columns in 3..=8 {
      start_resized_run(dee, id, columns, min(columns, 6))
      tab.click("Look at beat 20")
      for width in [390, 900, 1280] {
        tab.resize(width, 800)
        expect clutter(tab) is none
      }
    }
  })
}

// ## Prompts

// Six actors with the widest labels are on a stage this wide, and all eight cues are prompted. A
// line is too late, and there's a warning. Returns the show's id and its director.
fn fully_prompted(columns: Columns, name: Str) -> (Text, TestClient) {
  cues = List.filled_by(8, i => cue_of("Tableau {i}", 3 * i + 3, "A1 B1 C1 A3 B3 C3"))
  entrances = squares("A1 B1 C1 A3 B3 C3")
  var still = Scene { columns, rows: min(columns, 6), scenery: [], entrances, cues }
  still.cues[0] = cue_of("Step down", 2, "A1 B1 C1 A2 B2 C2")
  dee = joined("Dee")
  book = book_of(["A1 A2 A2 A1", "B1 B2 B2 B1", "C1 C2 C2 C1", "A3", "B3", "C3"])
  id = dee.send(Server.shows.create("Dusk", still, book))
  cast = ["Wa", "Wm", "Ww", "Ma", "Mm", "Mw"].map(start => {
    admit(dee, id, joined_as(start.lower_ascii(), UserName("{start}{name}")))
  })

  dee.send(Server.runs.start(id))
  for cue in still.cues { dee.send(Server.prompts.give(id, 1, cue.beat)) }
  cast[0].send(Server.runs.step(id, 1, 1, at("A2")))
  cast[1].send(Server.runs.step(id, 1, 1, at("A1")))
  cast[1].send(Server.pencil.draw(id, 1, squares("B1 A1 A2")))
  (id, dee)
}

test "a prompt's labels can be read on a stage of any width, and hide nothing" with test_tabs {
  set_time_limit(5m)
  play(() => {
    (id, dee) = fully_prompted(each(3..=8), "")
    tab = dee.open_tab("/shows/{id}")
    for beat in [2, 20] {
      tab.click("Look at beat {beat}")
      wait(1s)
      for width in [390, 900, 1280] {
        tab.resize(width, 800)
        labels = tab.bounding_boxes(css(".square .filler"))
        expect labels.size == 12 and labels.all(box => box.width >= 15.0 and box.height >= 10.0)
        expect clutter(tab) is none and not tab.overflows_horizontally(css(".due, .chalk"))
      }
    }

    expect out_of_sight(tab) == []
  })
}

test "a prompt's key shows on a desk and on a phone, and pushes nothing out of sight"
    with test_tabs {
  play(() => {
    show = on_book()
    show.dee.send(Server.prompts.give(show.id, 1, 4))
    show.ann.send(Server.pencil.draw(show.id, 1, squares("A1 B1 C1 D1 E1")))  // for a warning
    tab = show.ann.open_tab("/shows/{show.id}")
    for width in [390, 1280] {
      tab.resize(width, 800)
      boxes = tab.bounding_boxes(css(".prompt-key :is(.chalk, .meaning)"))
      expect boxes.size == 4 and out_of_sight(tab, [css(".prompt-key li")]) == []
      expect boxes.all(
        box => box.height >= 11.0 and box.x >= 0.0 and box.x + box.width <= F64(width)
      )
    }

    expect out_of_sight(tab) == []
  })
}

test "the key to a prompt on beat 1 fits a desk and a phone too" with test_tabs {
  play(() => {
    show = prompted_step(1)
    tab = show.ann.open_tab("/shows/{show.id}")
    expect out_of_sight(tab, [css(".proscenium, .panel button, .call, .prompt-key li")]) == []
    expect spills(tab) == []
  })
}

test "a prompt's lines fit with the widest names, and so do the book and the list of runs"
    with test_tabs {
  set_time_limit(5m)
  play(() => {
    (id, dee) = fully_prompted(8, "W".repeat(98))
    tab = dee.open_tab("/")
    for screen in ["", "/runs", "/runs/1", "/book"] {
      tab.visit("/shows/{id}{screen}")
      expect spills(tab) == []
      if screen == "" { expect tab.is_visible("too late") }
    }
  })
}

// ## The editor

const save_and_warning: List<Text> = [
  css("button", text: "Save the scene"),
  css(".alert", text: "The prompt book won't fit this scene."),
]

test "Save and the book's warning show without scrolling, despite eight cues" with test_tabs {
  set_time_limit(2m)
  play(() => {
    (id, dee) = fully_prompted(8, "")
    tab = dee.open_tab("/shows/{id}/scene")
    tab.click("Scenery")
    pick(tab, "A2")
    expect out_of_sight(tab, save_and_warning) == []

    // The cue's fields have to be scrolled to.
    tab.click("Cue name")
    wait(2s)
    expect out_of_sight(tab, save_and_warning) == []

    // A save that's refused says why where it can be read.
    pick(tab, "A1 B1 C1 B2 C2")
    wait(2s)
    tab.reload()
    wait(2s)
    tab.click("Save the scene")
    wait(2s)
    refusal = css(".form-error", text: "“Step down” needs at least one mark.")
    expect out_of_sight(tab, [refusal]) == []
  })
}
