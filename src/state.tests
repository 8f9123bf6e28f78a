// These tests break each rule in `State.rules` on purpose. The mutations never do, so nothing else
// would notice if a rule were weakened or removed.
import ../share/performance { duet_with }
import ../share/scene { duet }

fn show_by(director_id: Str) -> Show { Show { title: "Dusk", director_id, scene: duet() } }

// Returns whether the rules let `user_id` make this edit, starting from a State in which Dee
// directs Ann and Bo. Their first run was stopped, and in the second Ann has taken a step.
fn is_allowed(user_id: Str, role: Int = 0, make_edit: fn(edit State)) -> Bool {
  var before = State {}
  before.shows.insert("show", Show { ..show_by("dee"), cast: ["ann", "bo"] })
  before.runs.insert(("show", 1), Run { ..run_of(["A1", "E1"]), is_stopped: true })
  before.runs.insert(("show", 2), run_of(["A1 B1", "E1"]))
  var after = copy before, tx = saved_state.fake_tx(user_id, Moment.epoch(), role)
  make_edit(edit after)
  saved_state.run_rules(before, after, edit tx)
  tx.broken_rule is none  // It's an Error, whose text() is the rule's message, or else its name.
}

test "only staff can set someone else's name" {
  expect is_allowed("ann", current => current.names.put("ann", "Ann"))
  expect not is_allowed("bo", current => current.names.put("ann", "Ann"))
  expect is_allowed("bo", Role.staff.rank(), current => current.names.put("ann", "Ann"))
}

test "whoever starts a show directs it" {
  anns_show = show_by("ann")
  expect is_allowed("ann", current => current.shows.put("new", anns_show))
  expect not is_allowed("bo", current => current.shows.put("new", anns_show))
  expect not is_allowed("ann", current => current.shows.put("show", anns_show))
}

fn may_edit_show(user_id: Str, change: fn(edit Show)) -> Bool {
  is_allowed(user_id, current => { _ = current.shows.update("show", change) })
}

test "only the director changes a show, though actors come and go" {
  expect may_edit_show("dee", show => { show.title = "Dawn" })
  expect not may_edit_show(each("ann", "mal"), show => { show.title = "Dawn" })
  expect may_edit_show(each("dee", "ann"), show => { show.cast = ["bo"] })
  expect not may_edit_show(each("bo", "mal"), show => { show.cast = ["bo"] })
  expect is_allowed("dee", current => current.shows.remove("show"))
  expect not is_allowed("ann", current => current.shows.remove("show"))
}

test "nobody is put in a cast by someone else" {
  expect may_edit_show("cy", show => show.cast.push("cy"))
  expect not may_edit_show(each("dee", "ann"), show => show.cast.push("cy"))
}

test "only the director issues an invitation code" {
  invitation = Private("show", Invitation { code: "OPEN-SESAME" })
  expect is_allowed("dee", current => current.invitations.put("show", invitation))
  expect not is_allowed(each("ann", "mal"), current => current.invitations.put("show", invitation))
}

fn run_of(tracks: [Str]) -> Run {
  Run { cast: ["ann", "bo"], performance: duet_with(tracks), started: Moment.epoch() }
}

fn may_save_run(user_id: Str, number: Int, run: Run) -> Bool {
  is_allowed(user_id, current => current.runs.put(("show", number), run))
}

test "a committed step is final" {
  anyone = each("ann", "dee")
  expect not may_save_run(anyone, 2, run_of([each("A1", "A1 A2"), "E1"]))
  expect not may_save_run(anyone, 2, Run { ..run_of(["A1 B1", "E1"]), cast: ["bo", "ann"] })
  expect not is_allowed(anyone, current => current.runs.remove(("show", 2)))

  var easier = run_of(["A1 B1", "E1"])
  easier.performance.scene.cues.truncate(1)
  expect not may_save_run(anyone, 2, easier)
}

test "a run that's over stays as it ended" {
  expect not may_save_run("dee", 1, run_of(["A1", "E1"]))
  expect not may_save_run("ann", 1, Run { ..run_of(["A1 B1", "E1"]), is_stopped: true })
}

test "only an actor moves themselves" {
  expect may_save_run("bo", 2, run_of(["A1 B1", "E1 E2"]))
  expect not may_save_run(each("ann", "dee", "mal"), 2, run_of(["A1 B1", "E1 E2"]))
  expect may_save_run("dee", 2, run_of(["A1 B1", "E1 E1"]))
  expect not may_save_run("ann", 2, run_of(["A1 B1", "E1 E1"]))
  expect not may_save_run("dee", 3, run_of(["A1 B1", "E1"]))
}

test "only the director starts a run, or stops it without leaving" {
  user_id = each("dee", "ann", "mal")
  stopped = Run { ..run_of(["A1 B1", "E1"]), is_stopped: true }
  expect may_save_run(user_id, 2, stopped) == (user_id == "dee")
  expect may_save_run(user_id, 3, run_of(["A1", "E1"])) == (user_id == "dee")
}

test "nobody pencils someone else's route" {
  user_id = each("ann", "bo", "dee")
  route = Route { run_number: 2, squares: duet_with(["A1 B1 C1"]).tracks[0] }
  expect is_allowed(user_id, current => current.routes.put(("show", "ann"), route))
    == (user_id == "ann")
}

fn may_whisper(user_id: Str, author_id: Str) -> Bool {
  whisper = Private("show", Whisper { text: "Psst", sent: Moment.epoch() })
  is_allowed(user_id, current => current.whispers.put(("show", "1", author_id), whisper))
}

test "only the company whispers, each in their own name" {
  expect may_whisper("ann", "ann") and may_whisper("dee", "dee")
  expect not may_whisper("dee", "ann") and not may_whisper("mal", "mal")
}
