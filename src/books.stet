// A show's prompt book.
import calls
import server/backend { User }
import server/private_rows { Private }
import ../share/performance { Performance }
import ../share/prompt_book { Book }
import ../share/scene { Scene }
import ./access
import ./access { Member }
import ./state { SavedBook, State }

// An actor gets none, whether or not there's a book.
export query current(user: User, db: State, id: Text) -> Book? {
  claim if succeeds and result is not none { db.shows.row(id)?.director_id == user.id }

  book_for(db, access.member(db, user, id))
}

pub fn book_for(db: State, member: Member) -> Book? {
  stored = try db.books.get(member.show_id)
  access.open_book(member, stored)
}

// Keeps the book, unless the show has one that's in its way. The reply is that one's number of
// actors, for the page to ask about, so none means that the new book was kept.
export mutation keep(
  user: User,
  edit db: State,
  id: Text,
  book: Book,
  replacing: Size? = none,
) -> Size? {
  spec had = (old db).book_of(id)?.tracks.size
  claim if (old db.shows.row(id)) is some(saved)
      and saved.director_id == user.id
      and book.fitted_to(saved.scene) is some(kept) {
    succeeds
      and if replacing is none or had is none or had == replacing or had == book.tracks.size {
        result is none and db.book_of(id) == kept
      } else {
        result == had and identical(db, old db)
      }
  } else {
    fails and identical(db, old db)
  }

  director = access.director(db, user, id)
  new_book = fitted(book, director.show.scene)
  in_the_way = book_in_the_way(db, director, new_book, replacing)
  if in_the_way is none { set(edit db, id, new_book) }
  in_the_way
}

// Gives the number of actors in the show's book, if that has to stay. It may go if it's for as many
// as the new one, or for the number that the director agreed to be `replacing`. A request that
// names no number replaces any book.
fn book_in_the_way(db: State, director: Member, new_book: Book, replacing: Size?) -> Size? {
  agreed = try replacing
  actors = try director.book_actors(db)
  if actors == new_book.tracks.size or actors == agreed { none } else { actors }
}

// A run that hits every cue becomes the book, if the show has none and still has that scene.
pub fn learn_from(edit db: State, member: Member, played: Performance) {
  if not played.is_finished() or not played.scene.is_same_as(member.show.scene) { return }
  book = Book.of(played)
  if not db.books.has(member.show_id) and book.wins(member.show.scene) {
    set(edit db, member.show_id, book)
  }
}

pub fn fitted(book: Book, scene: Scene) -> Book {
  book.fitted_to(scene)
    else fail calls.invalid("Those steps don't win the scene as it's saved now.")
}

pub fn set(edit db: State, show_id: Str, take book: Book?) {
  if book is some(kept) {
    db.books.put(show_id, Private(show_id, SavedBook { book: kept }))
  } else {
    db.books.remove(show_id)
  }
}
