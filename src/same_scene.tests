// The order in which a scene was set doesn't make it a different one.
import test_tabs { BrowserTab, css }
import server/scenarios { wait }
import ../share/samples { cluttered_duet, duet_book, Listed, reordered, winning_steps }
import ./copies
import ./helpers { on_book, on_stage, perform, revise, Troupe, troupe }
import ./main { play }
import ./reading { book_status, pick }
import ./runs
import ./books

with scenarios

fn choose_cue(desk: BrowserTab, name: Str) { desk.click(css(".cue b", text: name)) }

// Saves what Dee does in the editor, and gives her tab, which is then on the stage.
fn after_editing(show: Troupe, make_edits: fn(BrowserTab)) -> BrowserTab {
  desk = show.dee.open_tab("/shows/{show.id}/scene")
  make_edits(desk)
  desk.click("Save the scene")
  expect desk.address() == "/shows/{show.id}"
  wait(2s)
  desk
}

fn stays_on_stage(tab: BrowserTab) -> Bool {
  tab.is_visible("A standing ovation!")
    and book_status(tab) == "Can be won with 2 actors"
    and not tab.is_visible("See the next scene")
}

test "a run still becomes the book and stays up, though squares and cues were taken off and put back"
    with test_tabs {
  play(() => {
    show = troupe()
    revise(show.dee, show.id, it => { it = cluttered_duet() })
    show.dee.send(Server.runs.start(show.id))
    tab = show.ann.open_tab("/shows/{show.id}")
    _ = after_editing(show, desk => {
      desk.click("Scenery")
      pick(desk, "C2 C2")
      desk.click("Marks")
      choose_cue(desk, "Bow")
      pick(desk, "C1 C1")
      choose_cue(desk, "Meet")
      for label in ["Remove this cue", "Add a cue"] { desk.click(label) }
      desk.type("Cue name", "Meet")
      desk.type("On beat", "2")
      pick(desk, "A1 C1 D2")
    })

    perform(show, winning_steps)
    wait(2s)
    expect stays_on_stage(tab)
    tab.reload()
    expect stays_on_stage(tab)
    copy_id = show.ann.send(Server.copies.make(show.id, "Dawn"))
    expect show.ann.send(Server.books.current(copy_id)) == duet_book()

    saver = after_editing(show, desk => {
      choose_cue(desk, "Bow")
      pick(desk, "B2 B2")
    })

    expect stays_on_stage(tab) and stays_on_stage(saver)
  })
}

test "a new title leaves the curtain call up" with test_tabs {
  play(() => {
    show = on_book()
    perform(show, winning_steps)
    desk = after_editing(show, editor => editor.type("Title", "Twilight"))
    expect desk.texts(css("h1")) == ["Twilight"]
    expect stays_on_stage(desk) and desk.is_visible("Run it again")
  })
}

test "entrances in another order, or a renamed cue, make a different scene" with test_tabs {
  play(() => {
    show = on_stage()
    tab = show.ann.open_tab("/shows/{show.id}")
    saver = after_editing(show, desk => {
      if each(true, false) {
        desk.click("Entrances")
        pick(desk, "A1 A1")
      } else {
        choose_cue(desk, "Bow")
        desk.type("Cue name", "Curtsy")
      }
    })

    perform(show, winning_steps)
    wait(2s)
    for watcher in [tab, saver] {
      expect watcher.is_visible("A standing ovation!")
      watcher.click("See the next scene")
      expect book_status(watcher) == "No prompt book yet"
    }
  })
}

// Going by way of another scene leaves the show in one order and its run in another, as an older
// build did with any such save.
test "whatever is set in another order, and whenever, the run stays up and becomes the book"
    with test_tabs {
  play(() => {
    show = troupe()
    revise(show.dee, show.id, it => { it = cluttered_duet() })
    show.dee.send(Server.runs.start(show.id))
    (listed, is_during_run) = (each(Listed.all), each(true, false))
    if not is_during_run { perform(show, winning_steps) }
    revise(show.dee, show.id, it => { it.columns = 6 })
    revise(show.dee, show.id, it => { it = reordered(listed) })
    if is_during_run { perform(show, winning_steps) }
    desk = show.dee.open_tab("/shows/{show.id}")
    expect stays_on_stage(desk) and desk.is_visible("Run it again")
  })
}

test "saving the same scene disturbs no rehearsal, and no other editor" with test_tabs {
  play(() => {
    show = troupe()
    revise(show.dee, show.id, it => { it = cluttered_duet() })
    tab = show.ann.open_tab("/shows/{show.id}/rehearse")
    pick(tab, "B1 E2  C1")
    desk = show.dee.open_tab("/shows/{show.id}/scene")
    pick(desk, "B1")
    revise(show.dee, show.id, it => { it = reordered(each(Listed.all)) })
    wait(2s)
    expect tab.is_visible("Bo's step for beat 2")
    desk.click("Save the scene")
    expect desk.address() == "/shows/{show.id}"
  })
}
