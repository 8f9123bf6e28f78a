import test_tabs { css }
import server/scenarios
import ../share/samples { duet, duet_book }
import ../share/square { squares }
import ./account { joined }
import ./company
import ./helpers { admit, on_stage, perform, revise, revising, rows_of, Troupe, troupe }
import ./main { play }
import ./reading { squares_with }
import ./runs
import ./books
import ./pencil
import ./whispers

with scenarios

test "a director starts a show, which has a scene of the size that they asked for" with test_tabs {
  play(() => {
    tab = joined("Dee").open_tab("/")
    expect tab.is_visible("The stage is dark")
    tab.type("Title", "Dusk")
    tab.type("Actors, besides you", "3")
    tab.type("Difficulty", "Tricky")
    tab.click("Start the show")
    expect tab.count(css(".square")) == 30 and tab.count(css(".actor")) == 3
    tab.click("The Late Shadow")
    expect tab.texts(css(".poster p")) == ["You direct · 4 cues · 0 actors"]
      and tab.is_visible("Not run yet")
  })
}

test "the stage shows the scenery, and the marks of the cue that's chosen" with test_tabs {
  play(() => {
    dee = joined("Dee")
    tab = dee.open_tab("/shows/{dee.send(Server.shows.create("Dusk", duet()))}")
    expect tab.texts(css(".cue b")) == ["Meet", "Bow"]
    expect tab.texts(css(".cue-beat")) == ["beat 2", "beat 4"]
    expect tab.texts(css(".cue-words small")) == ["A1, C1, D2", "C1, B2, E2"]
    expect tab.texts(css("[data-square=C1] .due, [data-square=C1] .chalk")) == ["beat 2", "then 4"]
    expect squares_with(tab, "scenery") == "C2" and squares_with(tab, "mark") == "A1 C1 D2"
    expect tab.texts(css(".square:has(.chalk) .name")) == ["C1", "B2", "E2"]
    tab.click(css(".cue b", text: "Bow"))
    expect squares_with(tab, "mark") == "C1 B2 E2"
  })
}

test "a stranger can't list a show or open it" {
  play(() => {
    (id, mal) = (joined("Dee").send(Server.shows.create("Dusk", duet())), joined("Mal"))
    expect mal.send(Server.shows.mine()).is_empty()
    expect mal.send(Server.shows.playbill(id)) fails e and e.kind is :not_found
  })
}

test "moving a mark during a run doesn't change that run's score" {
  play(() => {
    show = on_stage()
    perform(show, "B1 E1  C1 E1")
    revise(show.dee, show.id, it => it.cues[1].marks.truncate(2))
    expect show.ann.send(Server.runs.latest(show.id))?.performance.score() == 0
  })
}

test "a revision is refused from an actor, from a screen that's behind, or if it can't be played" {
  play(() => {
    Troupe { id, dee, ann, .. } = troupe()
    expect revise(dee, id, it => it.cues[0].marks.clear()) fails e
      and e.message == "“Bow” needs at least one mark."
    widening = revising(id, it => { it.columns = 6 })
    expect ann.send(widening) fails e and e.kind is :forbidden
    _ = dee.send(widening)
    expect dee.send(revising(id, it => { it.rows = 4 })) fails e and e.code == "changed_elsewhere"
  })
}

test "only the director closes a show, and its runs and its code go with it" {
  play(() => {
    Troupe { id, dee, ann, .. } = on_stage()
    code = dee.send(Server.company.code(id))
    expect ann.send(Server.shows.close(id)) fails e and e.kind is :forbidden
    dee.send(Server.shows.close(id))
    expect ann.send(Server.runs.latest(id)) fails e
      and e.message.starts_with("That show has closed")
    expect ann.send(Server.company.join(code)) fails e and e.kind is :not_found
  })
}

test "closing a show deletes all of its rows, and none of another show's" {
  play(() => {
    Troupe { id, dee, ann, bo } = troupe()
    other_id = dee.send(Server.shows.create("Dawn", duet()))
    for actor in [copy ann, bo] { _ = admit(dee, other_id, actor) }
    for show_id in [copy id, copy other_id] {
      _ = dee.send(Server.books.keep(show_id, duet_book()))
      dee.send(Server.runs.start(show_id))
      ann.send(Server.pencil.draw(show_id, 1, squares("A1 B1")))
      ann.send(Server.whispers.send(show_id, "Psst"))
      expect rows_of(show_id).map(row => row.table).sorted()
        == ["books", "invitations", "routes", "run_books", "runs", "shows", "whispers"]
    }

    other_rows = rows_of(other_id)
    dee.send(Server.shows.close(id))
    expect rows_of(id).is_empty() and rows_of(other_id) == other_rows
  })
}

fn badges(member: scenarios.TestClient) -> List<Text> {
  member.open_tab("/").texts(css(".poster .badge"))
}

test "the list of shows says whose step it is, and then how the run went" with test_tabs {
  play(() => {
    show = on_stage()
    perform(show, "B1 E2  C1 D2  B1")
    expect badges(show.bo) == ["Your step"] and badges(show.ann) == ["The curtain is up"]
    show.dee.send(Server.runs.stop(show.id, 1))
    expect badges(show.dee) == ["Last run: 1 of 2 hit"]
  })
}
