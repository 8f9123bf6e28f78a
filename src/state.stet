// What the server saves. rules.stet says how it may change, and invariants.stet how its rows agree.
// Rows are held in memory, and each change is synced to a log on disk before the reply is sent.
part invariants
part rules

import server/members
import server/private_rows { Private }
import server/saved_state
import server/store
import ../share/performance { end_of, Performance, Track }
import ../share/prompt { Prompt }
import ../share/prompt_book { Book }
import ../share/scene { max_actors, ReadyScene }
import ./invitation_code
import ./roles { Role }

// A form shows the message that follows each `where`.
pub type UserName = Text
  where not it.is_blank() and it.char_count() <= 100, "Enter a name of up to 100 characters."

pub type Title = Text
  where not it.is_blank() and it.char_count() <= 60, "Enter a title of up to 60 characters."

// `cast` has the actors' ids, in the order that they joined. `arrivals` keeps that order for former
// actors too, to number namesakes by. An older show has none until someone next joins it.
pub data Show {
  title: Title,
  director_id: Text,
  scene: ReadyScene,
  cast: List<Text> = [],
  arrivals: List<Text> = [],
} where cast.size <= max_actors and not cast.has(director_id)

pub fn Show.includes(self, user_id: Str) -> Bool {
  claim result == (user_id == @director_id or any actor_id in @cast { actor_id == user_id })

  user_id == @director_id or @cast.has(user_id)
}

pub data ShowIndexes { member: store.Index<Text>, director: store.Index<Text> }

pub ShowIndexes is store.Indexes<Text, Show> {
  fn add_keys(edit self, _id: Text, show: Show) {
    @director.add(show.director_id)
    @member.add(show.director_id)
    for actor_id in show.cast { @member.add(actor_id) }
  }
}

pub data Invitation { code: Text }

pub data InvitationIndexes { code_hash: store.Index<[u8; 32]> }

pub InvitationIndexes is store.Indexes<Text, Private<Invitation>> {
  fn add_keys(edit self, _show_id: Text, stored: Private<Invitation>) {
    code_hash = invitation_code.hash(stored.read_for_index(@code_hash).code)
    @code_hash.add_unique(code_hash)
  }
}

pub data SavedBook { book: Book }

// One try at a show's scene. It has its own copy of the scene and the cast, so later changes to the
// show leave it alone. `cast` has the id of each track's actor.
pub data Run {
  cast: List<Text>,
  performance: Performance,
  started: Moment,
  is_stopped: Bool = false,
} where cast.size == performance.tracks.size and performance.is_fair()

// What the `where` above is for. This isn't proved if that, or `is_fair`, is ever weakened.
pub proof fn no_saved_run_breaks_the_rules(run: Run) {
  spec tracks = run.performance.tracks
  claim run.cast.size == tracks.size
  claim every track in tracks {
    every place in track { run.performance.scene.is_open(place) }
  }

  claim every track in tracks {
    every beat in 1..track.size { track[beat].is_a_step_from(track[beat - 1]) }
  }

  // Nobody gets two steps ahead, and two actors are never on one square on the same beat.
  claim every one in tracks {
    every other in tracks { one.size <= other.size + 1 }
  }

  claim every actor, track in tracks {
    every other in 0..actor {
      every beat, place in track { tracks[other].get(beat) != place }
    }
  }
}

pub fn Run.is_over(self) -> Bool {
  claim result == (@is_stopped or @performance.is_played(@performance.scene.last_beat()))
  claim never panics
  claim terminates

  @is_stopped or @performance.is_finished()
}

// The book that a run took as its curtain rose, and what the director has let out of it. It's kept
// apart from the run, so that helping the company can't touch their steps.
pub data RunBook { sealed: Private<SavedBook>, prompts: List<Prompt> = [], is_shown: Bool = false }

pub data Route { run_number: Int, squares: Track }

pub type WhisperText = Text
  where not it.is_blank() and it.char_count() <= 280, "Whisper up to 280 characters."

pub data Whisper { text: WhisperText, sent: Moment }

// A private row's owner is its show.
pub type State {
  // By user id. Show these to others, and not email addresses.
  pub names: store.Table<Text, UserName> = store.Table(),
  pub shows: store.Table<Text, Show, store.InMemory, ShowIndexes> = store.Table(),  // by id
  // By show.
  pub invitations: store.Table<Text, Private<Invitation>, store.InMemory, InvitationIndexes> =
    store.Table(),
  pub books: store.Table<Text, Private<SavedBook>> = store.Table(),  // by show
  pub runs: store.Table<(Text, Int), Run> = store.Table(),           // by show and number
  pub run_books: store.Table<(Text, Int), RunBook> = store.Table(),  // by show and number
  pub routes: store.Table<(Text, Text), Route> = store.Table(),      // by show and actor
  // By show, id and author. The author is in the key so that the rules needn't read the row.
  pub whispers: store.Table<(Text, Text, Text), Private<Whisper>> = store.Table(),
}

pub State is store.Tables

// A show's runs are numbered from 1, so this is also the number of its latest.
pub fn State.run_count(self, show_id: Str) -> Int { @runs.count_under(show_id) }

// This is for the rules alone. An export gets a book from access.stet.
fn unsealed(show_id: Str, stored: Private<SavedBook>?) -> Book? {
  sealed = try stored
  sealed.read(private_rows.read_as(show_id))?.book
}

// For claims to say what's in a book.
pub spec fn State.book_of(self, show_id: Text) -> Book? { unsealed(show_id, @books.row(show_id)) }

pub spec fn RunBook.book(self, show_id: Text) -> Book? { unsealed(show_id, @sealed) }

pub const database = saved_state.Database<State>.new()

// Users sign in with an email address that they've shown is theirs. Their session is in a cookie.
pub const store_options: saved_state.Options = saved_state.Options {
  members: members.Options {
    token_transport: :cookie,
    names: :confirmed_emails,
    // So that an admin who leaves can be removed by another. Any admin can then demote or disable
    // the rest, so say that in your README.
    top_role: Role.admin.rank(),
  },
}

pub State is saved_state.Stored {
  keeps_members = true
  keeps_jobs = true
  staff_role = Role.staff.rank()  // The lowest rank for an export that takes `Staff`.

  // This runs after every change, whichever mutation, job or sign-up made it. If a rule is broken,
  // nothing is saved.
  fn rules(before: State, after: State, edit tx: saved_state.Tx) {
    // A new table won't compile until it's listed here. Give it a rule, or write `name: _`.
    State {
      names,
      shows: _,
      invitations: _,
      books: _,
      runs: _,
      run_books: _,
      routes: _,
      whispers: _,
    } = after

    only_own_name = names.all_changes(before.names, (member_id, _, _) => member_id == tx.user_id)
    tx.guard_rule(
      "only staff can set someone else's name",
      only_own_name or tx.role >= Role.staff.rank(),
    )

    user_id = copy tx.user_id
    kept_director =
      tx.keeps_rule("whoever starts a show directs it", starter_directs(before, after, user_id))
    proved require kept_director

    kept_show = tx.keeps_rule(
      "only the director changes a show, though actors come and go",
      director_changes_show(before, after, user_id),
    )
    proved require kept_show

    kept_cast = tx.keeps_rule(
      "nobody is put in a cast by someone else",
      cast_by_choice(before, after, user_id),
    )
    proved require kept_cast

    kept_order = tx.keeps_rule(
      "a cast has each actor once, in the order that they joined",
      cast_stays_in_order(before, after, user_id),
    )
    proved require kept_order

    kept_codes = tx.keeps_rule(
      "only the director issues an invitation code",
      director_invites(before, after, user_id),
    )
    proved require kept_codes

    kept_books = tx.keeps_rule(
      "only the director changes a show's book, though a winning run gives it one",
      director_changes_book(before, after, user_id),
    )
    proved require kept_books

    kept_wins = tx.keeps_rule(
      "a run that wins its show's scene leaves the show with a book",
      winning_runs_leave_a_book(before, after),
    )
    proved require kept_wins

    kept_final = tx.keeps_rule("a committed step is final", steps_are_final(before, after))
    proved require kept_final

    kept_ended =
      tx.keeps_rule("a run that's over stays as it ended", ended_runs_stay(before, after))
    proved require kept_ended

    kept_moves = tx.keeps_rule(
      "only an actor moves themselves",
      actors_move_themselves(before, after, user_id),
    )
    proved require kept_moves

    kept_curtain = tx.keeps_rule(
      "only the director starts a run, or stops it without leaving",
      director_works_curtain(before, after, user_id),
    )
    proved require kept_curtain

    kept_opening = tx.keeps_rule(
      "a run opens with its show's scene and cast, each on their entrance",
      runs_open_as_set(before, after),
    )
    proved require kept_opening

    kept_run_books = tx.keeps_rule(
      "a run takes its show's book as the curtain rises, and keeps it",
      runs_keep_their_book(before, after),
    )
    proved require kept_run_books

    kept_prompts = tx.keeps_rule(
      "only the director prompts, before a cue is played, and a prompt is final",
      director_prompts(before, after, user_id),
    )
    proved require kept_prompts

    kept_solutions = tx.keeps_rule(
      "only the director shows a solution, once its run is over, and for good",
      director_shows_solution(before, after, user_id),
    )
    proved require kept_solutions

    kept_routes = tx.keeps_rule(
      "only the cast pencils, each their own route",
      routes_are_own(before, after, user_id),
    )
    proved require kept_routes

    kept_whispers = tx.keeps_rule(
      "only the company whispers, each in their own name",
      whispers_are_own(before, after, user_id),
    )
    proved require kept_whispers

    kept_quotas = tx.keeps_rule("no table grows past its quota", quotas_are_kept(before, after))
    proved require kept_quotas

    // The mutations keep the runs in order by themselves, without the guard in `invariants`.
    if not tx.skips_proof {
      proved require if before.is_valid() { after.is_valid() }
    }
  }

  fn invariants(before: State, after: State, edit checks: saved_state.Checks) {
    kept_owners = checks.keeps_rule("each row belongs to a show", rows_have_a_show(before, after))
    proved require kept_owners

    kept_closing =
      checks.keeps_rule("a closed show leaves nothing", closed_shows_leave_nothing(before, after))
    proved require kept_closing

    kept_winning = checks.keeps_rule("a book wins its show's scene", books_win(before, after))
    proved require kept_winning

    checks.guard_rule(
      "a show has one run going at a time, which stops if one of its actors goes",
      before.runs.size() > 0 or after.has_valid_runs(),
    )
    proved require if before.is_valid() and checks.have_passed() { after.is_valid() }
  }
}
