import calls { Edit }
import tasks
import test_tabs
import server/scenarios { TestClient }
import ../share/prompt_book { Book, book_of, duet_book }
import ../share/scene { cue_of, duet, Scene }
import ../share/square { at, squares }
import ./account { joined, signed_in }
import ./books { saved_book, with_book }
import ./company { cast_in, cast_of, Troupe, troupe }
import ./history
import ./main { play }
import ./prompts { lines, on_book }
import ./reading { book_status }
import ./runs { on_stage, perform }
import ./shows { revision, Script }
import ./whispers

with scenarios

// Copies the show as "Dawn", and returns the copy's id.
fn copy_by(member: TestClient, show: Troupe) -> Text {
  member.send(Server.copies.make(show.id, "Dawn"))
}

fn scene_of(member: TestClient, id: Str) -> Scene { member.send(Server.shows.playbill(id)).scene }

// Has the newest first.
fn titles(member: TestClient) -> List<Text> {
  member.send(Server.shows.mine()).map(poster => poster.show.title)
}

test "a copy has the scene and a code of its own, but no cast, runs or whispers" {
  play(() => {
    show = on_stage()
    Troupe { id, dee, ann, bo } = show
    perform(show, "B1 E2  C1 D2  B1 E2  A1 E2")
    bo.send(Server.whispers.send(id, "So close"))
    (old_code, old_rows) = (dee.send(Server.company.code(id)), rows_of(id))

    dawn = copy_by(ann, show)
    expect rows_of(id) == old_rows
    scenarios.kill()
    scenarios.start([])

    copied = ann.send(Server.shows.playbill(dawn))
    expect copied.is_director and copied.scene == duet() and copied.book_actors is none
    expect copied.cast.is_empty() and ann.send(Server.history.list(dawn)).is_empty()
    expect ann.send(Server.whispers.recent(dawn)).is_empty()
    expect titles(ann) == ["Dawn", "Dusk"] and titles(dee) == ["Dusk"] and titles(bo) == ["Dusk"]
    expect cast_of(ann, id) == ["Ann", "Bo"]

    cy = joined("Cy")
    expect cy.send(Server.company.join(old_code)) == id
    expect cy.send(Server.company.join(ann.send(Server.company.code(dawn)))) == dawn
  })
}

// Every row on the disk that's saved under this show.
fn rows_of(show_id: Str) -> List<scenarios.StoredRow> {
  scenarios.stored_rows().filter(row => row.key.contains(show_id))
}

test "the director's copy has the book, whatever becomes of the original" with test_tabs {
  play(() => {
    show = with_book()
    Troupe { id, dee, .. } = show
    dawn = copy_by(dee, show)
    desk = dee.open_tab("/shows/{dawn}")
    expect book_status(desk) == "Can be won with 2 actors"
    _ = dee.send(Server.shows.revise(id, revision(it => it.scenery.push(at("B1")))))
    expect dee.send(Server.books.current(id)) is none
    dee.send(Server.shows.close(id))

    expect scene_of(dee, dawn) == duet() and dee.send(Server.books.current(dawn)) == duet_book()
    for name in ["Cy", "Ed"] { _ = cast_in(dee, dawn, name) }
    desk.click("Raise the curtain")
    desk.click("Prompt Bow on beat 4")
    expect lines(desk) == ["C1: Cy's shadow", "B2: Cy", "E2: Ed"]
    expect dee.send(Server.runs.latest(dawn))?.number == 1
  })
}

test "an actor who is out keeps their copy, and is refused another as any outsider is" {
  play(() => {
    show = troupe()
    Troupe { id, dee, bo, .. } = show
    dawn = copy_by(bo, show)
    if each(true, false) {
      dee.send(Server.company.dismiss(id, dee.send(Server.shows.playbill(id)).cast[1].id))
    } else {
      bo.send(Server.company.leave(id))
    }

    for outsider in [copy bo, joined("Mal"), signed_in("admin")] {
      for wanted in [copy id, "no-such-show"] {
        expect outsider.send(Server.copies.make(wanted, "Noon")) fails e
          and e.kind is :not_found
          and e.message == "That show has closed, or you aren't in its company."
      }
    }

    expect titles(bo) == ["Dawn"]
    was = Script { title: "Dawn", scene: duet() }
    var renamed = copy was
    renamed.scene.cues[0].name = "Curtsy"
    _ = bo.send(Server.shows.revise(dawn, Edit.of(was, renamed)))
    expect scene_of(bo, dawn).running_order().map(cue => cue.name) == ["Meet", "Curtsy"]
    bo.send(Server.shows.close(dawn))
    expect scene_of(dee, id) == duet()
  })
}

test "of two copies that race for someone's twentieth show, one is refused" {
  play(() => {
    show = troupe()
    for _ in 0..19 { _ = show.ann.send(Server.shows.create("Noon", duet())) }
    replies = tasks.map_index(2, _ => show.ann.post_call(Server.copies.make(show.id, "Dawn")))
    refusal = "You already direct 20 shows. Close one to make room."
    expect replies.count(reply => reply.contains(refusal)) == 1
    expect titles(show.ann).count(title => title == "Dawn") == 1
    _ = copy_by(show.bo, show)
  })
}

test "a copy that races a revision gets a scene with that scene's book" {
  play(() => {
    show = with_book()
    racing = [
      show.dee.new_call(Server.copies.make(show.id, "Dawn")),
      show.dee.new_call(Server.shows.revise(show.id, revision(it => it.scenery.push(at("B1"))))),
    ]
    statuses = simulate(only: [], () => tasks.map_index(2, i => racing[i].send().status()))
    expect statuses == [200, 200]
    copied = show.dee.send(Server.shows.mine())[0].show
    expect copied.title == "Dawn" and (copied.scene == duet()) == (copied.book_actors == 2)
  })
}

// ## The book of an actor's copy

fn book_of_anns_copy(show: Troupe) -> Book? {
  show.ann.send(Server.books.current(copy_by(show.ann, show)))
}

// Another way to win the duet, in which Bo goes by D1.
fn other_book() -> Book { book_of(["A1 B1 C1 B1 B2", "E1 D1 D2 E2 E2"]) }

fn stop_and_show(show: Troupe, number: Int) {
  show.dee.send(Server.runs.stop(show.id, number))
  show.dee.send(Server.prompts.show_solution(show.id, number))
}

test "an actor's copy has no book while it's a secret, and has it once it's been shown" {
  play(() => {
    show = on_book()
    for beat in [2, 4] { show.dee.send(Server.prompts.give(show.id, 1, beat)) }
    expect book_of_anns_copy(show) is none
    perform(show, "B1 E2  C1 D2  B1 E2  A1 E2")
    expect book_of_anns_copy(show) is none
    show.dee.send(Server.prompts.show_solution(show.id, 1))
    expect book_of_anns_copy(show) == duet_book()
  })
}

test "an actor's copy has the book that came from the company's first winning run" {
  play(() => {
    show = on_stage()
    perform(show, "B1 E2  C1 D2  B1 E2  B2 E2")
    show.dee.send(Server.runs.start(show.id))
    perform(show, "B1 D1  C1 D2  B1 E2  B2 E2")
    expect book_of_anns_copy(show) == duet_book() and saved_book(show) == duet_book()
  })
}

test "an actor's copy has the steps that they've seen, and never a book that they haven't" {
  play(() => {
    show = on_book()
    perform(show, "B1 D1  C1 D2  B1 E2  B2 E2")
    expect book_of_anns_copy(show) == other_book()

    show.dee.send(Server.prompts.show_solution(show.id, 1))
    show.dee.send(Server.books.keep(show.id, other_book()))
    show.dee.send(Server.runs.start(show.id))
    expect book_of_anns_copy(show) == duet_book()
    stop_and_show(show, 2)
    expect book_of_anns_copy(show) == other_book()
  })
}

type Since = fewer_cues | scenery_in_the_way | book_for_three | book_lost

test "steps that were seen only go with a copy if they fit the saved scene and its book's cast" {
  play(() => {
    show = on_book()
    if each(true, false) {
      stop_and_show(show, 1)
    } else {
      perform(show, "B1 E2  C1 D2  B1 E2  B2 E2")
    }

    show.dee.send(Server.books.keep(show.id, other_book()))
    since = each(Since.all)
    change = revision(it => match since {
      :fewer_cues => { _ = it.cues.remove(0) }
      :scenery_in_the_way => {
        it.cues = [cue_of("Meet", 2, "A1 C1 D2")]
        it.scenery.push(at("E2"))
      }
      :book_for_three => it.entrances.push(at("A3"))
      :book_lost => it.scenery.push(at("D1"))
    })

    _ = show.dee.send(Server.shows.revise(show.id, change))
    if since is :book_for_three {
      trio_book = Book { tracks: duet_book().tracks + [squares("A3")] }
      show.dee.send(Server.books.keep(show.id, trio_book))
    }

    expect (saved_book(show) is none) == (since is :book_lost)
    expect book_of_anns_copy(show)
      == if since is :fewer_cues { book_of(["A1 B1 C1", "E1 E2 D2"]) } else { none }
  })
}
