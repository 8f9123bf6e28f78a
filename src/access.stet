// Who may see and do what. Queries and mutations get their rows from these functions, and don't
// test the user themselves.

import calls
import server/backend { User }
import server/private_rows { Private }
import ../share/prompt_book { Book }
import ./invitation_code
import ./state { Route, Run, RunBook, SavedBook, Show, State, Whisper }

// Someone who is in a show's company. Only this module can make one.
pub check Member { pub readonly show_id: Text, pub readonly show: Show, user_id: Text }

// A stranger is told the same whether or not the show exists.
pub fn member(db: State, user: User, show_id: Str) -> Member {
  claim succeeds == (db.shows.row(show_id) is some(saved) and saved.includes(user.id))
  claim if succeeds { result.show_id == show_id and result.user_id == user.id }
  claim if succeeds { db.shows.row(show_id) == result.show }

  if db.shows.get(show_id) is some(show) and show.includes(user.id) {
    return Member { show_id, show, user_id: user.id }
  }

  fail calls.not_found("That show has closed, or you aren't in its company.")
}

pub fn Member.is_director(self) -> Bool { @show.director_id == @user_id }

pub fn Member.place_in_cast(self) -> Size? { @show.cast.find(@user_id) }

// Has one for each show that the user is in, with the newest first.
pub fn memberships(db: State, user: User) -> List<Member> {
  db.shows.all_with_key(it => it.member, user.id).reversed().keys().map(id => member(db, user, id))
}

pub fn director(db: State, user: User, show_id: Str) -> Member {
  claim succeeds == (db.shows.row(show_id)?.director_id == user.id)

  asking = member(db, user, show_id)
  if not asking.is_director() { fail calls.forbidden("Only the director can do that.") }
  asking
}

pub fn Member.run(self, db: State, number: Int) -> Run {
  db.runs.get((@show_id, number)) else fail calls.not_found("This show has no run {number}.")
}

pub fn Member.run_book(self, db: State, number: Int) -> RunBook? {
  db.run_books.get((@show_id, number))
}

pub fn Member.route_of(self, db: State, actor_id: Str) -> Route? {
  db.routes.get((@show_id, actor_id))
}

// Which of the run's actors this member is, if any.
pub fn Member.part_in(self, run: Run) -> Size? { run.cast.find(@user_id) }

pub fn Member.own_part(self, run: Run) -> Size {
  if @is_director() { fail calls.forbidden("The director doesn't take steps.") }
  @part_in(run)
    else fail calls.forbidden("This run began before you joined. You're in the next one.")
}

// This is the only way to look inside a whisper. It returns none for another show's. It doesn't
// take any other private row, since an actor could then open the invitation too.
pub fn open(reader: Member, stored: Private<Whisper>) -> read Whisper? {
  from stored

  claim if result is not none { stored.owner == reader.show_id }

  stored.read(private_rows.read_as(reader.show_id))
}

// This is the only way to read a saved code. It returns none for an actor.
pub fn Member.invitation_code(self, db: State) -> Text? {
  claim if result is not none {
    @show.director_id == @user_id and db.invitations.row(@show_id)?.owner == @show_id
  }

  if not @is_director() { return none }
  stored = try db.invitations.get(@show_id)
  stored.read(private_rows.read_as(@show_id))?.code
}

// Apart from a solution, this is the only way to read a book's steps. It returns none for an actor.
pub fn open_book(reader: Member, stored: Private<SavedBook>) -> Book? {
  claim (result is not none)
    == (reader.show.director_id == reader.user_id and stored.owner == reader.show_id)

  if not reader.is_director() { return none }
  stored.read(private_rows.read_as(reader.show_id))?.book
}

// Returns none unless the director has shown this run's book to the company.
pub fn Member.solution(self, db: State, number: Int) -> Book? {
  claim if result is not none {
    db.run_books.row((@show_id, number)) is some(taken)
      and taken.is_shown
      and taken.sealed.owner == @show_id
  }

  taken = try @run_book(db, number)
  if not taken.is_shown { return none }
  taken.sealed.read(private_rows.read_as(@show_id))?.book
}

// How many actors the show's book is for, which is all that an actor may know of it.
pub fn Member.book_actors(self, db: State) -> Size? {
  claim result == db.book_of(@show_id)?.tracks.size

  stored = try db.books.get(@show_id)
  stored.read(private_rows.read_as(@show_id))?.book.tracks.size
}

// Whoever has a show's code may see its title and company, and join it. Returns its id too.
pub fn invited_to(db: State, code: Str) -> (Text, Show) {
  (show_id, _) = db.invitations.find(it => it.code_hash, invitation_code.hash(code))
    else fail calls.not_found(
      "That code doesn't open any show. Ask the director for the latest one."
    )
  (show_id, db.shows.get(show_id) else panic("an invitation goes with its show"))
}
