// Copying a show's scene into a new show, which whoever copies it directs.
import server/backend { Tx, User }
import ../share/prompt_book { Book }
import ./access
import ./access { Member }
import ./books
import ./shows { Title }
import ./state { State }

// Returns the copy's id.
export mutation make(user: User, edit db: State, edit tx: Tx, id: Text, title: Title) -> Text {
  member = access.member(db, user, id)
  book = if member.is_director() { books.book_for(db, member) } else { seen_book(db, member) }
  shows.create(user, edit db, edit tx, title, member.show.scene, book)
}

// An actor could replay their copy's book, so it's made from steps that the company has seen. Those
// aren't compared with the show's book, since even a match would give that away.
fn seen_book(db: State, member: Member) -> Book? {
  actors = try member.book_actors(db)
  (scene, latest) = (member.show.scene, db.run_count(member.show_id))
  for number in reverse 1..=latest {
    shown = member.solution(db, number) else continue
    if shown.tracks.size == actors and shown.fitted_to(scene) is some(book) { return book }
  }

  for number in 1..=latest {
    played = member.run(db, number).performance
    if played.tracks.size != actors or played.score() < played.scene.cues.size { continue }
    if (Book { tracks: played.tracks }).fitted_to(scene) is some(book) { return book }
  }

  none
}
