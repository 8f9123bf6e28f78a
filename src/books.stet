// A show's prompt book.
import calls
import server/backend { User }
import server/private_rows { Private }
import ../share/performance { Performance }
import ../share/prompt_book { Book }
import ../share/scene { Scene }
import ./access
import ./access { Member }
import ./state { SavedBook, State }

// An actor gets none, whether or not there's a book.
export query current(user: User, db: State, id: Text) -> Book? {
  claim if succeeds and result is not none { db.shows.row(id)?.director_id == user.id }

  book_for(db, access.member(db, user, id))
}

pub fn book_for(db: State, member: Member) -> Book? {
  stored = try db.books.get(member.show_id)
  access.open_book(member, stored)
}

export mutation keep(user: User, edit db: State, id: Text, book: Book) {
  claim if (old db.shows.row(id)) is some(saved)
      and saved.director_id == user.id
      and book.fitted_to(saved.scene) is some(kept) {
    succeeds and db.book_of(id) == kept
  } else {
    fails and identical(db, old db)
  }

  show = access.director(db, user, id).show
  set(edit db, id, fitted(book, show.scene))
}

// A run that hits every cue becomes the book, if the show has none and still has that scene.
pub fn learn_from(edit db: State, member: Member, played: Performance) {
  if not played.is_finished() or not played.scene.is_same_as(member.show.scene) { return }
  book = Book { tracks: played.tracks }
  if not db.books.has(member.show_id) and book.wins(member.show.scene) {
    set(edit db, member.show_id, book)
  }
}

pub fn fitted(book: Book, scene: Scene) -> Book {
  book.fitted_to(scene)
    else fail calls.invalid("Those steps don't win the scene as it's saved now.")
}

pub fn set(edit db: State, show_id: Str, take book: Book?) {
  if book is some(kept) {
    db.books.put(show_id, Private(show_id, SavedBook { book: kept }))
  } else {
    db.books.remove(show_id)
  }
}
