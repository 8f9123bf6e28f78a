// Copying a show's scene into a new show, which whoever copies it directs.
import server/backend { Tx, User }
import ./access
import ./books
import ./shows { Title }
import ./state { State }

// Returns the copy's id.
export mutation make(user: User, edit db: State, edit tx: Tx, id: Text, title: Title) -> Text {
  member = access.member(db, user, id)
  book = books.book_for(db, member)
  shows.create(user, edit db, edit tx, title, member.show.scene, book)
}
