// How the saved rows have to agree with each other. Each change is proved to keep these, and
// `State.invariants` tests them on all of the rows when a new build starts.
part of state

// A reference takes two rules, since it can be broken by saving a row or by closing its show.
fn rows_have_a_show(before: State, after: State) -> Bool {
  after.runs.all_changes(before.runs, (key, _, run) => run is none or after.shows.has(key.0))
    and after.routes.all_changes(before.routes, (key, _, route) => {
      route is none or after.shows.has(key.0)
    })
    and after.whispers.all_changes(before.whispers, (key, _, whisper) => {
      whisper is none or (whisper?.owner == key.0 and after.shows.has(key.0))
    })
    and after.invitations.all_changes(before.invitations, (show_id, _, invitation) => {
      invitation is none or (invitation?.owner == show_id and after.shows.has(show_id))
    })
    and after.books.all_changes(before.books, (show_id, _, book) => {
      book is none or (book?.owner == show_id and after.shows.has(show_id))
    })
    and after.run_books.all_changes(before.run_books, (key, old_book, new_book) => {
      owner = new_book?.sealed.owner else return true
      (owner == key.0 or owner == old_book?.sealed.owner) and after.shows.has(key.0)
    })
}

fn closed_shows_leave_nothing(before: State, after: State) -> Bool {
  // A new table won't compile until it's listed here.
  State { names: _, shows, invitations, books, runs, run_books, routes, whispers } = after
  shows.all_changes(before.shows, (show_id, _, show) => {
    if show is not none { return true }
    not invitations.has(show_id)
      and not books.has(show_id)
      and runs.count_under(show_id) == 0
      and run_books.count_under(show_id) == 0
      and routes.count_under(show_id) == 0
      and whispers.count_under(show_id) == 0
  })
}

// ## Prompt books

// This is what "Can be won" promises. It can be broken by saving a book or by saving a scene.
fn books_win(before: State, after: State) -> Bool {
  after.books.all_changes(before.books, (show_id, _, _) => not after.has_losing_book(show_id))
    and after.shows.all_changes(before.shows, (show_id, old_show, new_show) => {
      old_show?.scene == new_show?.scene or not after.has_losing_book(show_id)
    })
}

fn State.has_losing_book(self, show_id: Str) -> Bool {
  show = @shows.get(show_id) else return false
  unsealed(show_id, @books.get(show_id)) is some(book) and not book.wins(show.scene)
}

// ## Runs that are going

// A show's runs are numbered from 1. Only the latest can still be going, and then only while all of
// its actors are in the cast.
spec fn State.is_valid(self) -> Bool {
  every key: (Text, Int) {
    if @runs.row(key) is some(run) { @is_in_order(key.0, key.1, run) }
  }
}

spec fn State.is_in_order(self, show_id: Text, number: Int, run: Run) -> Bool {
  latest = @runs.count_in(:under(show_id))
  1 <= number <= latest
    and if not run.is_over() {
      number == latest
        and @shows.row(show_id) is some(show)
        and every actor_id in run.cast { show.cast.has(actor_id) }
    }
}

pub proof fn a_new_state_is_valid() { claim State {}.is_valid() }

// This reads every run, so it's only for a start. Each change is proved to keep the state valid.
fn State.has_valid_runs(self) -> Bool {
  claim result == @is_valid()

  for key in @runs.all().keys() {
    (show_id, number) = key
    run = @runs.get(key) else continue
    latest = @run_count(show_id)
    if not 1 <= number <= latest { return false }
    if run.is_over() { continue }
    show = @shows.get(show_id) else return false
    if number != latest or not run.cast.all(actor_id => show.cast.has(actor_id)) { return false }
  }

  true
}
