// How saved rows may change, whichever mutation changes them. `State.rules` applies each of these.
part of state

fn State.is_directed_by(self, show_id: Str, user_id: Str) -> Bool {
  @shows.get(show_id)?.director_id == user_id
}

// ## Shows

fn starter_directs(before: State, after: State, user_id: Str) -> Bool {
  after.shows.all_changes(before.shows, (_, old_show, new_show) => {
    new_show is none or new_show?.director_id == (old_show?.director_id else user_id)
  })
}

fn director_changes_show(before: State, after: State, user_id: Str) -> Bool {
  after.shows.all_changes(before.shows, (_, old_show, new_show) => {
    was = old_show else return true
    was.director_id == user_id or (new_show is some(now) and differs_only_in(user_id, was, now))
  })
}

// Whether two versions of a show are the same, apart from whether this actor is in the cast.
fn differs_only_in(actor_id: Str, was: Show, now: Show) -> Bool {
  now.title == was.title
    and now.scene == was.scene
    and now.cast.filter(id => id != actor_id) == was.cast.filter(id => id != actor_id)
}

fn cast_by_choice(before: State, after: State, user_id: Str) -> Bool {
  after.shows.all_changes(before.shows, (_, old_show, new_show) => {
    now = new_show else return true
    now.cast.all(id => id == user_id or (old_show is some(was) and was.cast.has(id)))
  })
}

// A cast's order decides who gets which entrance.
fn cast_stays_in_order(before: State, after: State, user_id: Str) -> Bool {
  after.shows.all_changes(before.shows, (_, old_show, new_show) => {
    (some(was), some(now)) = (old_show, new_show) else return true
    stayed = was.cast.filter(id => now.cast.has(id))
    now.cast == stayed or (not was.cast.has(user_id) and now.cast == stayed + [Text(user_id)])
  })
}

fn director_invites(before: State, after: State, user_id: Str) -> Bool {
  after.invitations.all_changes(before.invitations, (show_id, _, _) => {
    before.is_directed_by(show_id, user_id) or after.is_directed_by(show_id, user_id)
  })
}

// ## Prompt books

fn director_changes_book(before: State, after: State, user_id: Str) -> Bool {
  after.books.all_changes(before.books, (show_id, old_book, new_book) => {
    before.is_directed_by(show_id, user_id)
      or after.is_directed_by(show_id, user_id)
      or (old_book is none
        and unsealed(show_id, new_book) is some(book)
        and was_just_played(book, show_id, before, after))
  })
}

// Whether this change left one of the show's runs with just these steps, in the show's scene.
fn was_just_played(book: Book, show_id: Str, before: State, after: State) -> Bool {
  show = after.shows.get(show_id) else return false
  not after.runs.all_changes(before.runs, (key, _, run) => {
    played = run?.performance else return true
    key.0 != show_id or played.tracks != book.tracks or not played.scene.is_same_as(show.scene)
  })
}

fn winning_runs_leave_a_book(before: State, after: State) -> Bool {
  after.runs.all_changes(before.runs, (key, _, new_run) => {
    (some(run), some(show)) = (new_run, after.shows.get(key.0)) else return true
    after.books.has(key.0)
      or not run.performance.is_finished()
      or not run.performance.scene.is_same_as(show.scene)
      or not (Book { tracks: run.performance.tracks }).wins(show.scene)
  })
}

// ## Runs

fn runs_open_as_set(before: State, after: State) -> Bool {
  after.runs.all_changes(before.runs, (key, old_run, new_run) => {
    (none, some(run)) = (old_run, new_run) else return true
    after.shows.get(key.0) is some(show) and is_opening_of(show, run)
  })
}

fn is_opening_of(show: Show, run: Run) -> Bool {
  if run.cast != show.cast or run.performance.scene != show.scene { return false }
  for actor, track in run.performance.tracks {
    if track.size != 1 or show.scene.entrances.get(actor) != track[0] { return false }
  }

  not run.cast.is_empty()
}

// A run can only go when its whole show does.
fn steps_are_final(before: State, after: State) -> Bool {
  after.runs.all_changes(before.runs, (key, old_run, new_run) => {
    was = old_run else return true
    now = new_run else return not after.shows.has(key.0)
    now.cast == was.cast and now.performance.continues(was.performance)
  })
}

fn ended_runs_stay(before: State, after: State) -> Bool {
  after.runs.all_changes(before.runs, (_, old_run, new_run) => {
    new_run is none or not (old_run is some(was) and was.is_over())
  })
}

// All that a director can do to an actor is have them stand still for a beat.
fn actors_move_themselves(before: State, after: State, user_id: Str) -> Bool {
  after.runs.all_changes(before.runs, (key, old_run, new_run) => {
    now = new_run else return true
    was = old_run else return now.performance.tracks.all(track => track.size == 1)
    moves_nobody_else(user_id, was, now, may_hold: before.is_directed_by(key.0, user_id))
  })
}

fn moves_nobody_else(user_id: Str, was: Run, now: Run, may_hold: Bool) -> Bool {
  for actor, old_track in was.performance.tracks {
    new_track = now.performance.tracks.get(actor) else return false
    if new_track == old_track or was.cast[actor] == user_id { continue }
    if not (may_hold and new_track == old_track + [end_of(old_track)]) { return false }
  }

  true
}

fn director_works_curtain(before: State, after: State, user_id: Str) -> Bool {
  after.runs.all_changes(before.runs, (key, old_run, new_run) => {
    if before.is_directed_by(key.0, user_id) { return true }
    (some(was), some(now)) = (old_run, new_run) else return false
    has_left = after.shows.get(key.0) is some(show) and not show.cast.has(user_id)
    now.is_stopped == was.is_stopped or (was.cast.has(user_id) and has_left)
  })
}

fn routes_are_own(before: State, after: State, user_id: Str) -> Bool {
  after.routes.all_changes(before.routes, (key, _, new_route) => {
    (show_id, actor_id) = key
    show = after.shows.get(show_id) else return new_route is none
    actor_id == user_id and (new_route is none or show.cast.has(user_id))
  })
}

// ## Prompts

fn runs_keep_their_book(before: State, after: State) -> Bool {
  after.runs.all_changes(before.runs, (key, old_run, new_run) => {
    (none, some(run)) = (old_run, new_run) else return true
    after.run_books.has(key) or not after.has_book_for(key.0, run)
  })
    and after.run_books.all_changes(before.run_books, (key, old_book, new_book) => {
      now = new_book else return not after.shows.has(key.0)
      if old_book is some(was) { return now.sealed == was.sealed }
      not before.runs.has(key)
        and after.runs.get(key) is some(run)
        and after.has_book_for(key.0, run)
        and after.books.get(key.0) == now.sealed
        and now.prompts.is_empty()
        and not now.is_shown
    })
}

fn State.has_book_for(self, show_id: Str, run: Run) -> Bool {
  unsealed(show_id, @books.get(show_id))?.tracks.size == run.cast.size
}

fn director_prompts(before: State, after: State, user_id: Str) -> Bool {
  after.run_books.all_changes(before.run_books, (key, old_book, new_book) => {
    (some(was), some(now)) = (old_book, new_book) else return true
    if now.prompts == was.prompts { return true }
    added = now.prompts.last() else return false
    run = before.runs.get(key) else return false
    before.is_directed_by(key.0, user_id)
      and now.prompts == was.prompts + [added]
      and was.prompts.all(earlier => earlier.beat != added.beat)
      and not run.is_over()
      and not run.performance.is_played(added.beat)
  })
}

fn director_shows_solution(before: State, after: State, user_id: Str) -> Bool {
  after.run_books.all_changes(before.run_books, (key, old_book, new_book) => {
    (some(was), some(now)) = (old_book, new_book) else return true
    if now.is_shown == was.is_shown { return true }
    now.is_shown
      and before.is_directed_by(key.0, user_id)
      and before.runs.get(key)?.is_over() == true
  })
}

// ## Whispers

fn whispers_are_own(before: State, after: State, user_id: Str) -> Bool {
  after.whispers.all_changes(before.whispers, (key, _, new_whisper) => {
    (show_id, _, author_id) = key
    show = after.shows.get(show_id) else return new_whisper is none
    show.includes(user_id)
      and (author_id == user_id or (new_whisper is none and is_pushed_out(key, before, after)))
  })
}

// Whether this was its show's oldest whisper, and a hundred others are left.
fn is_pushed_out(key: (Text, Text, Text), before: State, after: State) -> Bool {
  before.whispers.keys_in(:under(key.0)).first() == key and after.whispers.count_under(key.0) >= 100
}

// ## Quotas

// The limits are written out as README.md gives them, so that a slip in a constant is noticed. Only
// a new row is tested, so someone who is already over a limit keeps what they have.
fn quotas_are_kept(before: State, after: State) -> Bool {
  // A new table won't compile until it's listed here. An account has one name, a show has one code
  // and one book, a run has one book, and an actor has one route in each show.
  State { names: _, shows, invitations: _, books: _, runs, run_books: _, routes: _, whispers } =
    after
  shows.all_new_values(
    before.shows,
    show => show.director_id,
    director_id => shows.count_by(it => it.director, director_id) <= 20,
  )
    and runs.all_changes(before.runs, (key, old_run, _) => {
      old_run is not none or runs.count_under(key.0) <= 200
    })
    and whispers.all_changes(before.whispers, (key, old_whisper, _) => {
      old_whisper is not none
        or whispers.count_under(key.0) <= max(100, before.whispers.count_under(key.0))
    })
}
