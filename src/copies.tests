import tasks
import test_tabs { BrowserTab, css }
import server/scenarios { TestClient, wait }
import ../share/prompt_book { Book }
import ../share/samples {
  book_of, cue_of, duet, duet_book, losing_steps, other_book, other_winning_steps, trio_book,
  winning_steps,
}
import ../share/square { at, names_of }
import ./account { joined, signed_in }
import ./books
import ./company
import ./helpers {
  cast_in, cast_of, drawing, on_book, on_stage, perform, revise, revising, rows_of, saved_book,
  saved_scene, tracks_of, Troupe, troupe, with_book,
}
import ./history
import ./main { play }
import ./prompts
import ./reading { book_status, figures, pick, prompt_lines, squares_with, starred }
import ./runs
import ./shows
import ./whispers

with scenarios

// Copies the show as "Dawn", and returns the copy's id.
fn copy_by(member: TestClient, show: Troupe) -> Text {
  member.send(Server.copies.make(show.id, "Dawn"))
}

// Has the newest first.
fn titles(member: TestClient) -> List<Text> {
  member.send(Server.shows.mine()).map(poster => poster.show.title)
}

test "a copy has the scene and a code of its own, but no cast, runs or whispers" {
  play(() => {
    show = on_stage()
    Troupe { id, dee, ann, bo } = show
    perform(show, losing_steps)
    bo.send(Server.whispers.send(id, "So close"))
    (old_code, old_rows) = (dee.send(Server.company.code(id)), rows_of(id))

    dawn = copy_by(ann, show)
    expect rows_of(id) == old_rows
    scenarios.kill()
    scenarios.start([])

    copied = ann.send(Server.shows.playbill(dawn))
    expect copied.is_director and copied.scene == duet() and copied.book_actors is none
    expect copied.cast.is_empty() and ann.send(Server.history.list(dawn)).is_empty()
    expect ann.send(Server.whispers.recent(dawn)).is_empty()
    expect titles(ann) == ["Dawn", "Dusk"] and titles(dee) == ["Dusk"] and titles(bo) == ["Dusk"]
    expect cast_of(ann, id) == ["Ann", "Bo"]

    cy = joined("Cy")
    expect cy.send(Server.company.join(old_code)) == id
    expect cy.send(Server.company.join(ann.send(Server.company.code(dawn)))) == dawn
  })
}

test "the director's copy has the book, whatever becomes of the original" with test_tabs {
  play(() => {
    show = with_book()
    Troupe { id, dee, .. } = show
    dawn = copy_by(dee, show)
    desk = dee.open_tab("/shows/{dawn}")
    expect book_status(desk) == "Can be won with 2 actors"
    revise(dee, id, it => it.scenery.push(at("B1")))
    expect dee.send(Server.books.current(id)) is none
    dee.send(Server.shows.close(id))

    expect saved_scene(dee, dawn) == duet() and dee.send(Server.books.current(dawn)) == duet_book()
    for name in ["Cy", "Ed"] { _ = cast_in(dee, dawn, name) }
    desk.click("Raise the curtain")
    desk.click("Prompt Bow on beat 4")
    expect prompt_lines(desk) == ["C1: Cy's shadow", "B2: Cy", "E2: Ed"]
    expect dee.send(Server.runs.latest(dawn))?.number == 1
  })
}

test "understudies play a copy's book until friends join, and no figure has a star" with test_tabs {
  play(() => {
    show = with_book()
    dawn = copy_by(show.dee, show)
    desk = show.dee.open_tab("/shows/{dawn}/book")
    expect desk.is_visible("Prompt book · Beat 4")
    expect figures(desk, "actor") == "Viola on B2, Puck on E2" and starred(desk) == []
    _ = cast_in(show.dee, dawn, "Cy")
    wait(2s)
    expect figures(desk, "actor") == "Cy on B2, Puck on E2" and starred(desk) == []
  })
}

test "an actor who is out keeps their copy, and is refused another as any outsider is" {
  play(() => {
    show = troupe()
    Troupe { id, dee, bo, .. } = show
    dawn = copy_by(bo, show)
    if each(true, false) {
      dee.send(Server.company.dismiss(id, dee.send(Server.shows.playbill(id)).cast[1].id))
    } else {
      bo.send(Server.company.leave(id))
    }

    for outsider in [copy bo, joined("Mal"), signed_in("admin")] {
      for wanted in [copy id, "no-such-show"] {
        expect outsider.send(Server.copies.make(wanted, "Noon")) fails e
          and e.kind is :not_found
          and e.message == "That show has closed, or you aren't in its company."
      }
    }

    expect titles(bo) == ["Dawn"]
    expect saved_scene(bo, dawn) == duet()
    revise(bo, dawn, it => { it.cues[0].name = "Curtsy" })
    expect saved_scene(bo, dawn).running_order().map(cue => cue.name) == ["Meet", "Curtsy"]
    bo.send(Server.shows.close(dawn))
    expect saved_scene(dee, id) == duet()
  })
}

test "of two copies that race for someone's twentieth show, one is refused" {
  play(() => {
    show = troupe()
    for _ in 0..19 { _ = show.ann.send(Server.shows.create("Noon", duet())) }
    replies = tasks.map_index(2, _ => show.ann.post_call(Server.copies.make(show.id, "Dawn")))
    refusal = "You already direct 20 shows. Close one to make room."
    expect replies.count(reply => reply.contains(refusal)) == 1
    expect titles(show.ann).count(title => title == "Dawn") == 1
    _ = copy_by(show.bo, show)
  })
}

test "a copy that races a revision gets a scene with that scene's book" {
  play(() => {
    show = with_book()
    racing = [
      show.dee.new_call(Server.copies.make(show.id, "Dawn")),
      show.dee.new_call(revising(show.id, it => it.scenery.push(at("B1")))),
    ]
    statuses = simulate(only: [], () => tasks.map_index(2, i => racing[i].send().status()))
    expect statuses == [200, 200]
    copied = show.dee.send(Server.shows.mine())[0].show
    expect copied.title == "Dawn" and (copied.scene == duet()) == (copied.book_actors == 2)
  })
}

// ## The book of an actor's copy

fn book_of_anns_copy(show: Troupe) -> Book? {
  show.ann.send(Server.books.current(copy_by(show.ann, show)))
}

fn stop_and_show(show: Troupe, number: Int) {
  show.dee.send(Server.runs.stop(show.id, number))
  show.dee.send(Server.prompts.show_solution(show.id, number))
}

test "an actor's copy has no book while it's a secret, and has it once it's been shown" {
  play(() => {
    show = on_book()
    for beat in [2, 4] { show.dee.send(Server.prompts.give(show.id, 1, beat)) }
    expect book_of_anns_copy(show) is none
    perform(show, losing_steps)
    expect book_of_anns_copy(show) is none
    show.dee.send(Server.prompts.show_solution(show.id, 1))
    expect book_of_anns_copy(show) == duet_book()
  })
}

test "an actor's copy has the book that came from the company's first winning run" {
  play(() => {
    show = on_stage()
    perform(show, winning_steps)
    show.dee.send(Server.runs.start(show.id))
    perform(show, other_winning_steps)
    expect book_of_anns_copy(show) == duet_book() and saved_book(show) == duet_book()
  })
}

test "an actor's copy has the steps that they've seen, and never a book that they haven't" {
  play(() => {
    show = on_book()
    perform(show, other_winning_steps)
    expect book_of_anns_copy(show) == other_book()

    show.dee.send(Server.prompts.show_solution(show.id, 1))
    _ = show.dee.send(Server.books.keep(show.id, other_book()))
    show.dee.send(Server.runs.start(show.id))
    expect book_of_anns_copy(show) == duet_book()
    stop_and_show(show, 2)
    expect book_of_anns_copy(show) == other_book()
  })
}

type Since = fewer_cues | scenery_in_the_way | book_for_three | book_lost

test "steps that were seen only go with a copy if they fit the saved scene and its book's cast" {
  play(() => {
    show = on_book()
    if each(true, false) { stop_and_show(show, 1) } else { perform(show, winning_steps) }

    _ = show.dee.send(Server.books.keep(show.id, other_book()))
    since = each(Since.all)
    revise(show.dee, show.id, it => match since {
      :fewer_cues => { _ = it.cues.remove(0) }
      :scenery_in_the_way => {
        it.cues = [cue_of("Meet", 2, "A1 C1 D2")]
        it.scenery.push(at("E2"))
      }
      :book_for_three => it.entrances.push(at("A3"))
      :book_lost => it.scenery.push(at("D1"))
    })

    if since is :book_for_three { _ = show.dee.send(Server.books.keep(show.id, trio_book())) }

    expect (saved_book(show) is none) == (since is :book_lost)
    expect book_of_anns_copy(show)
      == if since is :fewer_cues { book_of(["A1 B1 C1", "E1 E2 D2"]) } else { none }
  })
}

// ## Through the page

// Opens the Company screen, and presses "Copy the show".
fn asked_to_copy(member: TestClient, show: Troupe) -> BrowserTab {
  tab = member.open_tab("/shows/{show.id}/company")
  tab.click("Copy the show")
  tab
}

test "a double press makes one copy and opens it, even on a bad network" with test_tabs {
  play(() => {
    show = on_stage()
    perform(show, losing_steps)
    show.bo.send(Server.whispers.send(show.id, "So close"))
    tab = asked_to_copy(show.ann, show)
    expect tab.value("Title") == "Dusk"
    tab.type("Title", "Dawn")
    tab.set_network(each(:ok, :lost_reply(1), :late_request(5s), :repeat(5s)))
    tab.double_click("Make the copy")
    wait(10s)
    expect titles(show.ann) == ["Dawn", "Dusk"]
    expect tab.texts(css(".marquee hgroup > *")) == ["Dawn", "You direct"]
    expect tab.is_visible("The curtain is down") and book_status(tab) == "No prompt book yet"
    expect squares_with(tab, "scenery") == "C2" and not tab.screen().contains("So close")

    tab.back()
    tab.click("Copy the show")
    expect tab.value("Title") == "Dusk"
  })
}

test "a copy can't be made again while it opens, or cancelled while it's made" with test_tabs {
  play(() => {
    show = troupe()
    tab = asked_to_copy(show.ann, show)
    tab.set_network(:late_request(1s))
    tab.click("Make the copy")
    tab.press("escape")
    expect tab.is_disabled("Cancel")

    tab.set_network(:late_reply(5s), only: "/_calls/runs/latest")
    wait(1500ms)
    expect titles(show.ann).size == 2 and tab.is_visible("The cast")
    expect not tab.is_visible("Make the copy")
    wait(10s)
    expect tab.is_visible("You direct")
  })
}

test "a copy that's made during a run has the saved scene, and leaves the run alone"
    with test_tabs {
  play(() => {
    show = on_stage()
    perform(show, "B1")
    show.bo.send(drawing(show, "E1 E2 D2"))
    revise(show.dee, show.id, it => it.scenery.push(at("A3")))
    desk = show.dee.open_tab("/shows/{show.id}/scene")
    desk.click("Scenery")
    pick(desk, "B3")
    wait(2s)

    old_rows = rows_of(show.id)
    for tab in [show.bo.open_tab("/shows/{show.id}"), copy desk] {
      for label in ["Company", "Copy the show", "Make the copy"] { tab.click(label) }
      expect tab.is_visible("The curtain is down") and squares_with(tab, "scenery") == "C2 A3"
      tab.click("Scene")
      wait(2s)
      expect squares_with(tab, "scenery") == "C2 A3"
    }

    expect rows_of(show.id) == old_rows and tracks_of(show) == ["A1, B1", "E1"]
    expect show.bo.send(Server.runs.latest(show.id))?.routes.map(route => names_of(route))
      == ["A1, B1", "E1, E2, D2"]
    desk.visit("/shows/{show.id}/scene")
    wait(2s)
    expect squares_with(desk, "scenery") == "C2 A3 B3"
  })
}

test "a copy's title has the usual limits, and Cancel makes nothing" with test_tabs {
  play(() => {
    show = troupe()
    tab = asked_to_copy(show.ann, show)
    for title in [Text(" "), "é".repeat(61)] {
      tab.type("Title", title)
      tab.click("Make the copy")
      expect tab.is_visible("Enter a title of up to 60 characters.")
    }

    tab.type("Title", "")
    tab.click("Make the copy")
    tab.type("Title", "Dawn")
    if each(true, false) { tab.click("Cancel") } else { tab.press("escape") }
    wait(2s)
    expect titles(show.ann) == ["Dusk"] and not tab.is_visible("Make the copy")

    tab.click("Copy the show")
    expect tab.value("Title") == "Dusk"
    tab.type("Title", "é".repeat(60))
    tab.click("Make the copy")
    expect titles(show.ann) == ["é".repeat(60), "Dusk"]
  })
}

test "someone who directs twenty shows is told why they can't copy one" with test_tabs {
  play(() => {
    show = troupe()
    for _ in 0..20 { _ = copy_by(show.ann, show) }
    tab = asked_to_copy(show.ann, show)
    tab.click("Make the copy")
    expect tab.texts(css("dialog .form-error"))
      == ["You already direct 20 shows. Close one to make room."]
    tab.click("Cancel")
    expect not tab.is_visible("Make the copy")
  })
}

test "only an actor is told that the book may stay behind, and only if there is one"
    with test_tabs {
  play(() => {
    has_book = each(true, false)
    show = if has_book { with_book() } else { troupe() }
    told = [copy show.ann, copy show.dee].map(
      member => asked_to_copy(member, show).screen().contains("the director's secret")
    )
    expect told == [has_book, false]
  })
}
