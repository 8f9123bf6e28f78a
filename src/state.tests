// These tests break each part of each rule in `State.rules` on purpose. The mutations never do, so
// nothing else would notice if a rule were weakened or removed. Each says which rule has to refuse
// the change, so that one rule can't cover for another.
import ../share/samples { duet, duet_book, duet_with, losing_book, other_book }
import ../share/scene { CueBeat }

fn show_by(director_id: Str) -> Show { Show { title: "Dusk", director_id, scene: duet() } }

fn run_of(tracks: [Str]) -> Run {
  Run { cast: ["ann", "bo"], performance: duet_with(tracks), started: Moment.epoch() }
}

fn stopped(run: Run) -> Run { Run { ..run, is_stopped: true } }

fn route_of(track: Str) -> Route {
  Route { run_number: 2, squares: duet_with([track]).tracks[0] }
}

fn code_of(code: Str) -> Private<Invitation> { Private("show", Invitation { code }) }

fn stored_book(book: Book) -> Private<SavedBook> { Private("show", SavedBook { book }) }

// A run's book, with the cues on these beats prompted.
fn taken_book(beats: [CueBeat]) -> RunBook {
  RunBook {
    sealed: stored_book(duet_book()),
    prompts: beats.map(beat => Prompt { beat, fillers: [] }),
  }
}

fn shown(book: RunBook) -> RunBook { RunBook { ..book, is_shown: true } }

fn psst() -> Private<Whisper> {
  Private("show", Whisper { text: "Psst", sent: Moment.epoch() })
}

// Dee directs Ann and Bo. Their first run was stopped, and in the second Ann has taken a step. Bo
// has pencilled a route, and has whispered. The show has a book, which both runs took, and Dee
// has prompted the last cue of the second.
fn mid_run() -> State {
  var current = State {}
  current.shows.insert("show", Show { ..show_by("dee"), cast: ["ann", "bo"] })
  current.invitations.insert("show", code_of("OPEN-SESAME"))
  current.books.insert("show", stored_book(duet_book()))
  current.runs.insert(("show", 1), stopped(run_of(["A1", "E1"])))
  current.runs.insert(("show", 2), run_of(["A1 B1", "E1"]))
  current.run_books.insert(("show", 1), taken_book([]))
  current.run_books.insert(("show", 2), taken_book([4]))
  current.routes.insert(("show", "bo"), route_of("E1 E2"))
  current.whispers.insert(("show", "1", "bo"), psst())
  current
}

// Names the first rule that keeps `user_id` from making this edit, or returns none if they may.
fn refusal(user_id: Str, role: Int = 0, make_edit: fn(edit State)) -> Text? {
  refusal_from(mid_run(), user_id, role, make_edit)
}

fn refusal_from(before: State, user_id: Str, role: Int = 0, make_edit: fn(edit State)) -> Text? {
  var after = copy before, tx = saved_state.fake_tx(user_id, Moment.epoch(), role)
  make_edit(edit after)
  saved_state.run_rules(before, after, edit tx)
  tx.broken_rule.map(broken => "{broken}")
}

test "only staff can set someone else's name" {
  rule = "only staff can set someone else's name"
  expect refusal("ann", current => current.names.put("ann", "Ann")) is none
  expect refusal("bo", current => current.names.put("ann", "Ann")) == rule
  expect refusal("bo", Role.staff.rank(), current => current.names.put("ann", "Ann")) is none
}

// ## Shows

fn editing_show(user_id: Str, change: fn(edit Show)) -> Text? {
  refusal(user_id, current => { _ = current.shows.update("show", change) })
}

type Leftover = nothing | invitation | book | runs | run_books | routes | whispers

fn closing(user_id: Str, leaving: Leftover = :nothing) -> Text? {
  refusal(user_id, current => {
    current.shows.remove("show")
    if leaving != :invitation { current.invitations.clear() }
    if leaving != :book { current.books.clear() }
    if leaving != :runs { current.runs.clear() }
    if leaving != :run_books { current.run_books.clear() }
    if leaving != :routes { current.routes.clear() }
    if leaving != :whispers { current.whispers.clear() }
  })
}

test "whoever starts a show directs it" {
  (rule, anns_show) = ("whoever starts a show directs it", show_by("ann"))
  expect refusal("ann", current => current.shows.put("new", anns_show)) is none
  expect refusal("bo", current => current.shows.put("new", anns_show)) == rule
  expect refusal(each("ann", "dee"), current => current.shows.put("show", anns_show)) == rule
}

test "only the director changes a show, though actors come and go" {
  rule = "only the director changes a show, though actors come and go"
  other = each("bo", "mal")
  expect editing_show("dee", show => { show.title = "Dawn" }) is none
  expect editing_show(other, show => { show.title = "Dawn" }) == rule
  expect editing_show("dee", show => { show.scene.columns = 6 }) is none
  expect editing_show(other, show => { show.scene.columns = 6 }) == rule
  expect editing_show(other, show => show.scene.cues[1].marks.truncate(2)) == rule
  expect editing_show(each("dee", "ann"), show => { show.cast = ["bo"] }) is none
  expect editing_show(other, show => { show.cast = ["bo"] }) == rule
  expect editing_show("mal", show => show.cast.reverse()) == rule
  expect closing("dee") is none and closing(other) == rule
}

test "nobody is put in a cast by someone else" {
  expect editing_show("cy", show => show.cast.push("cy")) is none
  expect editing_show("dee", show => show.cast.push("cy"))
    == "nobody is put in a cast by someone else"
  expect editing_show("ann", show => show.cast.push("cy"))
    == "only the director changes a show, though actors come and go"
}

test "a cast has each actor once, in the order that they joined" {
  rule = "a cast has each actor once, in the order that they joined"
  expect editing_show("bo", show => show.cast.push("bo")) == rule
  expect editing_show(each("bo", "dee"), show => show.cast.reverse()) == rule
  expect editing_show("cy", show => show.cast.insert(0, "cy")) == rule
}

test "only the director issues an invitation code" {
  (rule, other) = ("only the director issues an invitation code", each("ann", "mal"))
  expect refusal("dee", current => current.invitations.put("show", code_of("NEW"))) is none
  expect refusal(other, current => current.invitations.put("show", code_of("NEW"))) == rule
  expect refusal(other, current => current.invitations.remove("show")) == rule
}

// ## Prompt books

fn saving_book(user_id: Str, book: Book) -> Text? {
  refusal(user_id, current => current.books.put("show", stored_book(book)))
}

const book_rule = "only the director changes a show's book, though a winning run gives it one"

test "only the director changes a show's book" {
  other = each("ann", "mal")
  expect saving_book("dee", other_book()) is none and saving_book(other, other_book()) == book_rule
  expect refusal("dee", current => current.books.remove("show")) is none
  expect refusal(other, current => current.books.remove("show")) == book_rule
}

fn won_run() -> Run {
  performance = Performance { scene: duet(), tracks: duet_book().tracks }
  Run { cast: ["ann", "bo"], performance, started: Moment.epoch() }
}

// Only Ann's last step is still to come.
fn nearly_won_run() -> Run {
  var run = won_run()
  _ = run.performance.tracks[0].pop()
  run
}

type Snag = none_at_all | has_a_book | other_steps | other_scene | won_earlier

test "an actor's winning step gives a show its first book, of that run's steps" {
  snag = each(Snag.all)
  var before = mid_run()
  before.runs.put(("show", 2), nearly_won_run())
  before.books.clear()
  match snag {
    :has_a_book => before.books.put("show", stored_book(other_book()))
    :other_scene => _ = before.shows.update("show", show => { show.scene.columns = 6 })
    :won_earlier => before.runs.put(("show", 2), won_run())
    else => {}
  }

  book = if snag is :other_steps { other_book() } else { duet_book() }
  expect refusal_from(before, "ann", current => {
    if snag != :won_earlier { current.runs.put(("show", 2), won_run()) }
    current.books.put("show", stored_book(book))
  }) == if snag is :none_at_all { none } else { book_rule }
}

test "a run that wins its show's scene leaves it with a book, in whatever order that was set" {
  var before = mid_run()
  before.runs.put(("show", 2), nearly_won_run())
  before.books.clear()
  if each(false, true) {
    _ = before.shows.update("show", show => show.scene.cues.reverse())
  }

  expect refusal_from(before, "ann", current => { current.runs.put(("show", 2), won_run()) })
    == "a run that wins its show's scene leaves the show with a book"
}

test "a book wins its show's scene" {
  rule = "a book wins its show's scene"
  expect saving_book("dee", losing_book()) == rule
  expect editing_show("dee", show => { show.scene.cues[0].beat = 5 }) == rule
}

// ## Runs

fn saving_run(user_id: Str, number: Int, run: Run) -> Text? {
  refusal(user_id, current => current.runs.put(("show", number), run))
}

// Dee stops the second run, and starts this one.
fn starting(run: Run, number: Int = 3, book: RunBook? = taken_book([])) -> Text? {
  refusal("dee", current => {
    current.runs.put(("show", 2), stopped(run_of(["A1 B1", "E1"])))
    current.runs.put(("show", number), run)
    if book is some(taken) { current.run_books.put(("show", number), taken) }
  })
}

test "a committed step is final" {
  (rule, anyone) = ("a committed step is final", each("ann", "dee"))
  expect saving_run(anyone, 2, run_of([each("A1", "A1 A2"), "E1"])) == rule
  expect saving_run(anyone, 2, Run { ..run_of(["A1 B1", "E1"]), cast: ["bo", "ann"] }) == rule
  expect refusal(anyone, current => current.runs.remove(("show", 2))) == rule

  var easier = run_of(["A1 B1", "E1"])
  easier.performance.scene.cues.truncate(1)
  expect saving_run(anyone, 2, easier) == rule
}

test "a run that's over stays as it ended" {
  rule = "a run that's over stays as it ended"
  expect saving_run("dee", 1, run_of(["A1", "E1"])) == rule
  expect saving_run("ann", 1, stopped(run_of(["A1 B1", "E1"]))) == rule

  finished = run_of(["A1 A1 A1 A1 A1", "E1 E1 E1 E1 E1"])
  var before = mid_run()
  before.runs.put(("show", 2), finished)
  expect refusal_from(before, "dee", current => current.runs.put(("show", 2), stopped(finished)))
    == rule
}

test "only an actor moves themselves" {
  rule = "only an actor moves themselves"
  expect saving_run("bo", 2, run_of(["A1 B1", "E1 E2"])) is none
  expect saving_run(each("ann", "dee", "mal"), 2, run_of(["A1 B1", "E1 E2"])) == rule
  expect saving_run("dee", 2, run_of(["A1 B1", "E1 E1"])) is none
  expect saving_run("dee", 2, run_of(["A1 B1", "E1 E1 E1"])) == rule
  expect saving_run("ann", 2, run_of(["A1 B1", "E1 E1"])) == rule
  expect saving_run("dee", 3, run_of(["A1 B1", "E1"])) == rule
}

const curtain_rule = "only the director starts a run, or stops it without leaving"

test "only the director starts a run, or stops it without leaving" {
  other = each("ann", "mal")
  expect saving_run("dee", 2, stopped(run_of(["A1 B1", "E1"]))) is none
  expect saving_run(other, 2, stopped(run_of(["A1 B1", "E1"]))) == curtain_rule
  expect starting(run_of(["A1", "E1"])) is none
  expect saving_run(other, 3, run_of(["A1", "E1"])) == curtain_rule
}

test "a run opens with its show's scene and cast, each on their entrance" {
  rule = "a run opens with its show's scene and cast, each on their entrance"
  opening = run_of(["A1", "E1"])
  expect starting(run_of(each(["E1", "A1"], ["A1", "E2"]))) == rule
  expect starting(Run { ..opening, cast: ["bo", "ann"] }) == rule
  expect starting(Run { ..opening, cast: ["ann"], performance: duet_with(["A1"]) }) == rule

  var easier = copy opening
  easier.performance.scene.cues.truncate(1)
  expect starting(easier) == rule
}

test "only the cast pencils, each their own route" {
  (rule, other) = ("only the cast pencils, each their own route", each("ann", "dee"))
  expect refusal("bo", current => current.routes.put(("show", "bo"), route_of("E1 D1"))) is none
  expect refusal(other, current => current.routes.put(("show", "bo"), route_of("E1 D1"))) == rule
  expect refusal(other, current => current.routes.remove(("show", "bo"))) == rule
  expect refusal("ann", current => current.routes.put(("show", "ann"), route_of("A1 B1"))) is none
  expect refusal("bo", current => current.routes.put(("show", "ann"), route_of("A1 B1"))) == rule
  expect refusal("bo", current => current.routes.put(("gone", "bo"), route_of("E1"))) == rule

  not_cast = each("dee", "mal")
  expect refusal(not_cast, current => current.routes.put(("show", not_cast), route_of("A1")))
    == rule
}

// ## Prompts

test "a run takes its show's book as the curtain rises, and keeps it" {
  rule = "a run takes its show's book as the curtain rises, and keeps it"
  (opening, other) = (run_of(["A1", "E1"]), RunBook { sealed: stored_book(other_book()) })
  expect starting(opening, book: none) == rule and starting(opening, book: other) == rule
  expect starting(opening, book: each(taken_book([4]), shown(taken_book([])))) == rule
  expect refusal("dee", current => current.run_books.put(("show", 1), other)) == rule
  expect refusal("dee", current => current.run_books.remove(("show", 1))) == rule
  expect refusal("dee", current => current.run_books.put(("show", 3), taken_book([]))) == rule

  var before = mid_run()
  before.run_books.clear()
  expect refusal_from(before, "dee", current => current.run_books.put(("show", 2), taken_book([])))
    == rule
}

test "a run doesn't take a book that's for another number of actors" {
  var before = mid_run()
  before.runs.put(("show", 2), stopped(run_of(["A1", "E1"])))
  _ = before.shows.update("show", show => show.cast.truncate(1))
  takes_it = each(false, true)
  expect refusal_from(before, "dee", current => {
    solo = Run { cast: ["ann"], performance: duet_with(["A1"]), started: Moment.epoch() }
    current.runs.put(("show", 3), solo)
    if takes_it { current.run_books.put(("show", 3), taken_book([])) }
  })
    == if takes_it {
      "a run takes its show's book as the curtain rises, and keeps it"
    } else {
      none
    }
}

fn prompting(user_id: Str, number: Int, beats: [CueBeat], before: State = mid_run()) -> Text? {
  refusal_from(
    before,
    user_id,
    current => current.run_books.put(("show", number), taken_book(beats)),
  )
}

test "only the director prompts, before a cue is played, and a prompt is final" {
  rule = "only the director prompts, before a cue is played, and a prompt is final"
  expect prompting("dee", 2, [4, 2]) is none and prompting(each("ann", "mal"), 2, [4, 2]) == rule
  expect prompting("dee", 2, []) == rule and prompting("dee", 2, [2]) == rule
  expect prompting("dee", 2, [4, 4]) == rule and prompting("dee", 1, [2]) == rule

  var later = mid_run()
  later.runs.put(("show", 2), run_of(["A1 B1 C1", "E1 E2 D2"]))
  expect prompting("dee", 2, [4, 2], before: later) == rule
}

test "only the director shows a solution, once its run is over, and for good" {
  rule = "only the director shows a solution, once its run is over, and for good"
  user_id = each("dee", "ann", "mal")
  expect refusal(user_id, current => current.run_books.put(("show", 1), shown(taken_book([]))))
    == if user_id == "dee" { none } else { rule }
  expect refusal("dee", current => current.run_books.put(("show", 2), shown(taken_book([4]))))
    == rule

  var before = mid_run()
  before.run_books.put(("show", 1), shown(taken_book([])))
  expect refusal_from(before, "dee", current => current.run_books.put(("show", 1), taken_book([])))
    == rule
}

// ## Whispers

fn whispering(user_id: Str, author_id: Str, show_id: Str = "show") -> Text? {
  refusal(user_id, current => current.whispers.put((show_id, "2", author_id), psst()))
}

test "only the company whispers, each in their own name" {
  rule = "only the company whispers, each in their own name"
  expect whispering("ann", "ann") is none and whispering("dee", "dee") is none
  expect whispering("dee", "ann") == rule and whispering("mal", "mal") == rule
  expect whispering("ann", "ann", show_id: "no show") == rule
  expect refusal("dee", current => current.whispers.remove(("show", "1", "bo"))) == rule
}

// ## Quotas

const quota_rule = "no table grows past its quota"

test "a director gets no new show after their twentieth, but can still edit the ones they have" {
  count = each(19, 20, 21)
  var before = mid_run()
  for number in 1..=count { before.shows.put("{number}", show_by("ann")) }
  expect refusal_from(before, "ann", current => current.shows.put("new", show_by("ann")))
    == if count < 20 { none } else { quota_rule }
  renamed = Show { ..show_by("ann"), title: "Dawn" }
  expect refusal_from(before, "ann", current => current.shows.put("1", renamed)) is none
}

test "a show gets no new run after its two hundredth" {
  (count, opening) = (each(199, 200), run_of(["A1", "E1"]))
  var before = mid_run()
  before.books.clear()
  for number in 1..=count { before.runs.put(("show", number), stopped(opening)) }
  expect refusal_from(before, "dee", current => current.runs.put(("show", count + 1), opening))
    == if count < 200 { none } else { quota_rule }
}

// Bo has whispered this many times, and the ids run from "000".
fn after_whispers(count: Int) -> State {
  var current = mid_run()
  current.whispers.clear()
  for number in 0..count {
    current.whispers.put(("show", number.zero_pad(3), "bo"), psst())
  }

  current
}

test "a show's whispers don't grow past a hundred" {
  count = each(99, 100, 101)
  expect refusal_from(after_whispers(count), "ann", current => {
    current.whispers.put(("show", "999", "ann"), psst())
  }) == if count < 100 { none } else { quota_rule }
}

test "someone else's whisper goes only once a hundred newer ones have pushed it out of view" {
  (count, dropped, user_id) = (each(99, 100, 101), each("000", "002"), each("ann", "mal"))
  expect refusal_from(after_whispers(count), user_id, current => {
    current.whispers.remove(("show", dropped, "bo"))
    if user_id == "ann" { current.whispers.put(("show", "999", "ann"), psst()) }
  })
    == if count >= 100 and dropped == "000" and user_id == "ann" {
      none
    } else {
      "only the company whispers, each in their own name"
    }
}

// ## Invariants

test "each row belongs to a show" {
  rule = "each row belongs to a show"

  // A private row that had another owner could be read by that show's company.
  whisper = Private("other", Whisper { text: "Psst", sent: Moment.epoch() })
  expect refusal("bo", current => current.whispers.put(("show", "2", "bo"), whisper)) == rule
  invitation = Private("other", Invitation { code: "NEW" })
  expect refusal("dee", current => current.invitations.put("show", invitation)) == rule
  book = Private("other", SavedBook { book: duet_book() })
  expect refusal("dee", current => current.books.put("show", book)) == rule

  var stored = mid_run()
  stored.run_books.put(("show", 1), RunBook { sealed: book })
  expect rows_have_a_show(State {}, mid_run()) and not rows_have_a_show(State {}, stored)
}

// In a change, other rules refuse these first. A start only has the invariants.
test "a server doesn't start on a row that has no show" {
  empty = State {}
  var stored = copy empty
  orphan = each(Leftover.nothing, :invitation, :book, :runs, :run_books, :routes, :whispers)
  match orphan {
    :nothing => {}
    :invitation => stored.invitations.put("show", code_of("NEW"))
    :book => stored.books.put("show", stored_book(duet_book()))
    :runs => stored.runs.put(("show", 1), stopped(run_of(["A1", "E1"])))
    :run_books => stored.run_books.put(("show", 1), taken_book([]))
    :routes => stored.routes.put(("show", "bo"), route_of("E1"))
    :whispers => stored.whispers.put(("show", "1", "bo"), psst())
  }

  expect rows_have_a_show(empty, stored) == (orphan == :nothing)
}

test "a closed show leaves nothing" {
  expect closing("dee", leaving: each(:invitation, :book, :runs, :run_books, :routes, :whispers))
    == "a closed show leaves nothing"
}

// Whether a server would start on these rows, after this edit.
fn is_valid_after(make_edit: fn(edit State)) -> Bool {
  var edited = mid_run()
  make_edit(edit edited)
  edited.has_valid_runs()
}

test "a show's runs are numbered from 1, and only the latest can be going" {
  opening = run_of(["A1", "E1"])
  expect is_valid_after(_ => {})
  expect not is_valid_after(current => current.runs.put(("show", each(1, 3)), opening))
  expect not is_valid_after(current => current.runs.put(("show", 3), stopped(opening)))

  (number, next) = (each(0, 3, 4), each(copy opening, stopped(opening)))
  expect is_valid_after(current => {
    current.runs.put(("show", 2), stopped(opening))
    current.runs.put(("show", number), next)
  }) == (number == 3)
}

test "a run can't be going without one of its actors" {
  is_stopped = each(true, false)
  expect is_valid_after(current => {
    _ = current.shows.update("show", show => { show.cast = [each("ann", "bo"), "cy"] })
    _ = current.runs.update(("show", 2), run => { run.is_stopped = is_stopped })
  }) == is_stopped
}
