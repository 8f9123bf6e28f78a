// Helpers that set up a show, act in it and ask the server about it. Those that use a page are in
// reading.tests.
import calls { Edit, ExportCall }
import server/scenarios { TestClient }
import ../share/prompt_book { Book }
import ../share/samples { book_of, cue_of, duet, duet_book }
import ../share/scene { CueBeat, Scene }
import ../share/square { at, names_of, squares }
import ./account { joined }
import ./books
import ./company
import ./pencil
import ./prompts
import ./runs { RunView }
import ./shows { Script }

// ## Settings

// Dee directs Ann and Bo in the duet, in the show that has this id.
pub data Troupe { id: Text, dee: TestClient, ann: TestClient, bo: TestClient }

pub fn troupe() -> Troupe {
  dee = joined("Dee")
  id = dee.send(Server.shows.create("Dusk", duet()))
  (ann, bo) = (cast_in(dee, id, "Ann"), cast_in(dee, id, "Bo"))
  Troupe { id, dee, ann, bo }
}

// The troupe, once Dee has kept the duet's book.
pub fn with_book() -> Troupe {
  show = troupe()
  _ = show.dee.send(Server.books.keep(show.id, duet_book()))
  show
}

// The troupe, with the curtain up on its first run.
pub fn on_stage() -> Troupe {
  show = troupe()
  show.dee.send(Server.runs.start(show.id))
  show
}

// The troupe, with the curtain up on a first run that has the duet's book.
pub fn on_book() -> Troupe {
  show = with_book()
  show.dee.send(Server.runs.start(show.id))
  show
}

// A run whose only cue is on this beat, and has been prompted. In its book, Ann steps to B1.
pub fn prompted_step(beat: CueBeat) -> Troupe {
  show = troupe()
  revise(show.dee, show.id, it => { it.cues = [cue_of("Step", beat, "B1")] })
  _ = show.dee.send(Server.books.keep(show.id, book_of(["A1 B1", "E1"])))
  show.dee.send(Server.runs.start(show.id))
  show.dee.send(Server.prompts.give(show.id, 1, beat))
  show
}

// ## What the company does

pub fn cast_in(director: TestClient, show_id: Str, name: Str) -> TestClient {
  admit(director, show_id, joined(name))
}

pub fn admit(director: TestClient, show_id: Str, take actor: TestClient) -> TestClient {
  _ = actor.send(Server.company.join(director.send(Server.company.code(show_id))))
  actor
}

// Makes this change to the scene as it's saved now.
pub fn revise(director: TestClient, show_id: Str, change: fn(edit Scene)) {
  saved = director.send(Server.shows.playbill(show_id))
  _ = director.send(revising(show_id, change, Script { title: saved.title, scene: saved.scene }))
}

// Gives the request without sending it, as from an editor that was opened on `seen`.
pub fn revising(
  show_id: Str,
  change: fn(edit Scene),
  seen: Script = Script { title: "Dusk", scene: duet() },
) -> ExportCall<Script> {
  var revised = copy seen
  change(edit revised.scene)
  Server.shows.revise(show_id, Edit.of(seen, revised))
}

pub fn stepping(show: Troupe, beat: Size, to: Str) -> ExportCall<()> {
  Server.runs.step(show.id, 1, beat, at(to))
}

pub fn drawing(show: Troupe, route: Str) -> ExportCall<()> {
  Server.pencil.draw(show.id, 1, squares(route))
}

// Has Ann and Bo take these steps by turns, in the latest run.
pub fn perform(show: Troupe, steps: Str) {
  run = latest_run(show)
  for turn, to in steps.words().list() {
    actor = if turn % 2 == 0 { show.ann } else { show.bo }
    actor.send(Server.runs.step(show.id, run.number, run.performance.beat() + 1 + turn / 2, at(to)))
  }
}

// ## What the server has

pub fn cast_of(member: TestClient, id: Str) -> List<Text> {
  member.send(Server.shows.playbill(id)).cast.map(actor => actor.name)
}

pub fn saved_scene(member: TestClient, id: Str) -> Scene {
  member.send(Server.shows.playbill(id)).scene
}

pub fn saved_book(show: Troupe) -> Book? { show.dee.send(Server.books.current(show.id)) }

pub fn latest_run(show: Troupe) -> RunView {
  show.dee.send(Server.runs.latest(show.id)) else panic("no run has started")
}

pub fn tracks_of(show: Troupe) -> List<Text> {
  latest_run(show).performance.tracks.map(track => names_of(track))
}

// Every row on the disk that's saved under this show.
pub fn rows_of(show_id: Str) -> List<scenarios.StoredRow> {
  scenarios.stored_rows().filter(row => row.key.contains(show_id))
}
