import tasks
import test_tabs { BrowserTab }
import server/scenarios { becomes_true, wait }
import ../share/samples {
  book_of, cue_of, duet, duet_book, leaping_book, losing_book, losing_steps, other_book,
  other_winning_steps, short_book, up_to_the_bow, winning_steps,
}
import ../share/scene { Scene }
import ../share/square { at }
import ./account { joined }
import ./helpers {
  cast_in, on_stage, perform, revise, revising, saved_book, Troupe, troupe, with_book,
}
import ./main { play }
import ./reading { book_status, figures, pick }
import ./runs
import ./shows

with scenarios

fn book_actors(show: Troupe) -> Size? { show.ann.send(Server.shows.playbill(show.id)).book_actors }

test "a book is refused from an actor, or if it misses a cue or leaps, and the old one stays" {
  play(() => {
    show = with_book()
    expect show.ann.send(Server.books.keep(show.id, duet_book())) fails e and e.kind is :forbidden
    for book in [losing_book(), leaping_book()] {
      expect show.dee.send(Server.books.keep(show.id, book)) fails e
        and e.message == "Those steps don't win the scene as it's saved now."
    }

    expect saved_book(show) == duet_book()
  })
}

test "a book replaces any other, and an actor only learns how many it's for" {
  play(() => {
    show = with_book()
    _ = show.dee.send(Server.books.keep(show.id, other_book()))
    expect saved_book(show) == other_book() and book_actors(show) == 2
    expect show.ann.send(Server.books.current(show.id)) is none
  })
}

test "a book that races a scene that it can't win is refused or lost" {
  play(() => {
    show = troupe()
    racing = [
      show.dee.new_call(Server.books.keep(show.id, duet_book())),
      show.dee.new_call(revising(show.id, it => it.scenery.push(at("B1")))),
    ]
    statuses = simulate(only: [], () => tasks.map_index(2, i => racing[i].send().status()))
    expect statuses == [200, 200] or statuses == [400, 200]
    expect saved_book(show) is none and book_actors(show) is none
  })
}

// ## Winning runs

test "a run that hits every cue becomes the book, unless the scene has changed" with test_tabs {
  play(() => {
    (dee, solo) = (joined("Dee"), Scene { ..duet(), cues: [cue_of("Meet", 2, "A1 C1")] })
    id = dee.send(Server.shows.create("Dusk", solo))
    ann = cast_in(dee, id, "Ann")
    dee.send(Server.runs.start(id))
    ann.send(Server.runs.step(id, 1, 1, at("B1")))
    is_revised = each(false, true)
    if is_revised { revise(dee, id, it => it.scenery.push(at("A3"))) }
    ann.send(Server.runs.step(id, 1, 2, at("C1")))
    expect book_status(ann.open_tab("/shows/{id}"))
      == if is_revised { "No prompt book yet" } else { "Can be won with 1 actor" }
  })
}

test "a run that's won on a called beat becomes the book too" {
  play(() => {
    show = on_stage()
    perform(show, "{up_to_the_bow}  B2")
    expect saved_book(show) is none
    show.dee.send(Server.runs.call_beat(show.id, 1, 4))
    expect saved_book(show) == duet_book()
  })
}

test "a run that misses a cue doesn't become the book, and one that wins doesn't replace it" {
  play(() => {
    show = on_stage()
    perform(show, losing_steps)
    expect saved_book(show) is none
    show.dee.send(Server.runs.start(show.id))
    _ = show.dee.send(Server.books.keep(show.id, duet_book()))
    perform(show, other_winning_steps)
    expect saved_book(show) == duet_book()
  })
}

// ## Through the page

test "only the director can keep a winning rehearsal, and the company hears at once"
    with test_tabs {
  play(() => {
    show = troupe()
    rehearsing = "/shows/{show.id}/rehearse"
    tabs = [Text("/"), "/shows/{show.id}", copy rehearsing].map(it => show.ann.open_tab(it))
    expect tabs.all(tab => book_status(tab) == "No prompt book yet")
    pick(tabs[2], winning_steps)
    expect tabs[2].is_visible("A standing ovation!")
    expect not tabs[2].is_visible("Keep as the prompt book")

    desk = show.dee.open_tab(rehearsing)
    pick(desk, losing_steps)
    expect desk.is_visible("Warm applause") and not desk.is_visible("Keep as the prompt book")
    for _ in 0..2 { desk.click("Undo") }
    pick(desk, "B2 E2")
    desk.click("Keep as the prompt book")
    expect becomes_true(2s, () => tabs.all(tab => book_status(tab) == "Can be won with 2 actors"))
    expect saved_book(show) == duet_book()
  })
}

test "a curtain call says whether the scene can be won, until there's a different one"
    with test_tabs {
  play(() => {
    show = with_book()
    show.dee.send(Server.runs.start(show.id))
    tab = show.ann.open_tab("/shows/{show.id}")
    show.dee.send(Server.runs.stop(show.id, 1))
    expect becomes_true(2s, () => book_status(tab) == "Can be won with 2 actors")
    revise(show.dee, show.id, it => { it.columns = 6 })
    expect becomes_true(2s, () => tab.is_visible("See the next scene")) and book_status(tab) == ""
  })
}

test "the director can replay the book, even during a run, and an actor can't" with test_tabs {
  play(() => {
    show = on_stage()
    desk = show.dee.open_tab("/shows/{show.id}")
    desk.click("Book")
    expect desk.is_visible("No prompt book yet")
    _ = show.dee.send(Server.books.keep(show.id, short_book()))
    expect becomes_true(2s, () => desk.is_visible("Prompt book · Beat 4"))
    desk.click("Replay")
    wait(500ms)
    for (ann, bo) in [("A1", "E1"), ("B1", "E2"), ("C1", "D2")] {
      expect figures(desk, "actor") == "Ann on {ann}, Bo on {bo}"
      wait(1s)
    }

    desk.click("Look at beat 4")
    expect figures(desk, "actor") == "Ann on B2, Bo on E2"
    tab = show.ann.open_tab("/shows/{show.id}/book")
    expect tab.is_visible("Only Dee can read the prompt book.") and not tab.is_visible("Book")
  })
}

// ## Editing the scene

const warning = "The prompt book won't fit this scene."

// Saves the editor's scene, and gives what Ann then reads.
fn status_after_saving(show: Troupe, desk: BrowserTab) -> Text {
  desk.click("Save the scene")
  expect desk.address() == "/shows/{show.id}"
  book_status(show.ann.open_tab("/shows/{show.id}"))
}

fn place(desk: BrowserTab, tool: Str, square: Str) {
  desk.click(tool)
  pick(desk, square)
}

type Harmless = rename | scenery | entrance | later_cue | undone

test "an edit that the book still wins keeps it, with no warning" with test_tabs {
  play(() => {
    show = with_book()
    desk = show.dee.open_tab("/shows/{show.id}/scene")
    match each(Harmless.all) {
      :rename => desk.type("Cue name", "Curtsy")
      :scenery => place(desk, "Scenery", "A3")
      :entrance => place(desk, "Entrances", "A3")
      :later_cue => {
        desk.click("Add a cue")
        pick(desk, "B2")
      }
      :undone => for beat in ["1", "4"] { desk.type("On beat", beat) }
    }

    expect not desk.is_visible(warning)
    expect status_after_saving(show, desk) == "Can be won with 2 actors"
    expect saved_book(show) == duet_book()
  })
}

type Harmful = scenery | later_beat | smaller_stage

test "an edit that the book can't win gets a warning, and saving it loses the book" with test_tabs {
  play(() => {
    show = with_book()
    desk = show.dee.open_tab("/shows/{show.id}/scene")
    match each(Harmful.all) {
      :scenery => place(desk, "Scenery", "B1")
      :later_beat => desk.type("On beat", "5")
      :smaller_stage => desk.type("Columns", "4")
    }

    expect desk.is_visible(warning) and saved_book(show) == duet_book()
    expect status_after_saving(show, desk) == "No prompt book yet"
    desk.click("Scene")
    expect not desk.is_visible(warning)
  })
}

test "removing the last cue shortens the book for good" with test_tabs {
  play(() => {
    show = with_book()
    desk = show.dee.open_tab("/shows/{show.id}/scene")
    desk.click("Remove this cue")
    expect status_after_saving(show, desk) == "Can be won with 2 actors"
    expect saved_book(show) == book_of(["A1 B1 C1", "E1 E2 D2"])
    desk.click("Scene")
    desk.click("Add a cue")
    desk.type("On beat", "4")
    pick(desk, "C1 B2 E2")
    expect desk.is_visible(warning)
  })
}

// ## Improvising

// Starts a run, in which Ann and Bo follow the show's book.
fn follow_the_book(show: Troupe) {
  tracks = saved_book(show)?.tracks else panic("the show has no book")
  show.dee.send(Server.runs.start(show.id))
  for beat in 1..tracks[0].size {
    perform(show, tracks.map(track => track[beat].name()).join(" "))
  }
}

test "an improvised scene brings its book, even after a reload and an edit" with test_tabs {
  play(() => {
    show = if each(true, false) { with_book() } else { troupe() }
    desk = show.dee.open_tab("/shows/{show.id}/scene")
    for level in ["Gentle", "Fiendish"] {
      desk.click(level)
      wait(2s)
    }

    desk.reload()
    wait(2s)
    desk.type("Cue name", "Curtsy")
    expect not desk.is_visible(warning)
    expect status_after_saving(show, desk) == "Can be won with 2 actors"
    follow_the_book(show)
    tab = show.bo.open_tab("/shows/{show.id}")
    expect tab.is_visible("A standing ovation!") and tab.is_visible("The company hit 6 of 6 cues.")
  })
}

test "Cancel keeps the old book, and the next save doesn't bring the improvised one"
    with test_tabs {
  play(() => {
    show = with_book()
    desk = show.dee.open_tab("/shows/{show.id}/scene")
    desk.click("Fiendish")
    wait(2s)
    desk.click("Cancel")
    expect saved_book(show) == duet_book()
    desk.click("Scene")
    wait(2s)
    desk.type("Cue name", "Curtsy")
    desk.click("Save the scene")
    expect saved_book(show) == duet_book()
  })
}

test "an improvised scene's book is lost to an edit that it can't win" with test_tabs {
  play(() => {
    show = troupe()
    desk = show.dee.open_tab("/shows/{show.id}/scene")
    desk.click("Gentle")
    desk.type("On beat", "1")
    wait(2s)
    if each(false, true) { desk.reload() }
    wait(2s)
    expect desk.is_visible(warning) and status_after_saving(show, desk) == "No prompt book yet"
  })
}

test "a new show's scene brings its book" with test_tabs {
  play(() => {
    desk = joined("Dee").open_tab("/")
    desk.type("Title", "Dusk")
    desk.type("Actors, besides you", "3")
    desk.click("Start the show")
    expect book_status(desk) == "Can be won with 3 actors"
  })
}

test "a new show is refused if the book that it brings doesn't win" {
  play(() => {
    dee = joined("Dee")
    expect dee.send(Server.shows.create("Dusk", duet(), book_of(["A1", "E1"]))) fails e
      and e.kind is :invalid
    expect dee.send(Server.shows.mine()).is_empty()
  })
}
