// Copying a show's scene into a new show, which whoever copies it directs.
import server/backend { Tx, User }
import ../share/prompt_book { Book }
import ./access
import ./access { Member }
import ./books
import ./shows { Title }
import ./state { Show, State }

// Returns the copy's id.
export mutation make(user: User, edit db: State, edit tx: Tx, id: Text, title: Title) -> Text {
  claim if (old db.shows.row(id)) is some(original) and original.includes(user.id) {
    if is_intact(old db, id, original) {
      succeeds == ((old db.shows).count_by(it => it.director, user.id) < 20)
    }
  } else {
    fails
  }

  claim if succeeds {
    (old db.shows.row(id)) is some(original)
      and db.shows.row(result)
        == Show { title, director_id: user.id, scene: original.scene, cast: [], arrivals: [] }
  }

  claim if succeeds { only_adds(result, old db, db) }
  claim if succeeds { db.invitations.row(result)?.owner == result }

  claim if succeeds and (old db.shows.row(id)) is some(original) {
    if original.director_id == user.id {
      db.book_of(result) == (old db).book_of(id)?.fitted_to(original.scene)
    } else {
      if db.book_of(result) is some(kept) { was_seen(old db, id, original, kept) }
    }
  }

  member = access.member(db, user, id)
  book = if member.is_director() { books.book_for(db, member) } else { seen_book(db, member) }
  shows.create(user, edit db, edit tx, title, member.show.scene, book)
}

// The store's rules keep this true: none of the show's runs is missing, and its book wins.
spec fn is_intact(db: State, show_id: Text, show: Show) -> Bool {
  (every number in 1..=db.run_count(show_id) { db.runs.row((show_id, number)) is not none })
    and if db.book_of(show_id) is some(book) { book.wins(show.scene) }
}

// Whether this show is new, and nothing was saved but it, its code and its book.
spec fn only_adds(show_id: Text, before: State, after: State) -> Bool {
  before.shows.row(show_id) is none
    and after.shows.differs_only_at(before.shows, show_id)
    and after.invitations.differs_only_at(before.invitations, show_id)
    and after.books.differs_only_at(before.books, show_id)
    and identical(after, State {
      ..before,
      shows: after.shows,
      invitations: after.invitations,
      books: after.books,
    })
}

// Whether the book is just the steps of one of the show's runs, or of a solution that was shown.
spec fn was_seen(db: State, show_id: Text, show: Show, book: Book) -> Bool {
  any number in 1..=db.run_count(show_id) {
    (db.runs.row((show_id, number)) is some(run)
        and (Book { tracks: run.performance.tracks }).fitted_to(show.scene) == book)
      or (db.run_books.row((show_id, number)) is some(taken)
        and taken.is_shown
        and taken.book(show_id)?.fitted_to(show.scene) == book)
  }
}

// An actor could replay their copy's book, so it's made from steps that the company has seen. Those
// aren't compared with the show's book, since even a match would give that away.
fn seen_book(db: State, member: Member) -> Book? {
  claim if is_intact(db, member.show_id, member.show) { succeeds }
  claim if succeeds and result is some(kept) {
    kept.wins(member.show.scene) and was_seen(db, member.show_id, member.show, kept)
  }

  actors = try member.book_actors(db)
  (scene, latest) = (member.show.scene, db.run_count(member.show_id))
  for number in reverse 1..=latest {
    shown = member.solution(db, number) else continue
    if shown.tracks.size == actors and shown.fitted_to(scene) is some(book) { return book }
  }

  for number in 1..=latest {
    played = member.run(db, number).performance
    if played.tracks.size != actors or not played.is_won() { continue }
    if Book.of(played).fitted_to(scene) is some(book) { return book }
  }

  none
}
