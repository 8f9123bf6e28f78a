// How a director helps the company, from the book that a run took.
import calls
import server/backend { User }
import ../share/prompt { Prompt }
import ./access
import ./access { Member }
import ./runs
import ./state { RunBook, State }

// Prompts the cue that's on this beat.
export mutation give(user: User, edit db: State, id: Text, number: Int, beat: Int) {
  claim identical(db, State { ..old db, run_books: db.run_books })  // It touches no run or route.

  director = access.director(db, user, id)
  played = runs.run_in_play(db, director, number).performance
  var taken = book_of_run(db, director, number)
  cue = played.scene.cue_on(beat) else fail calls.invalid("There's no cue on beat {beat}.")
  if played.is_played(beat) { fail calls.invalid("“{cue.name}” has already been played.") }
  if taken.prompts.any(given => given.beat == beat) { return }

  book = access.open_book(director, taken.sealed) else panic("a run's book belongs to its show")
  taken.prompts.push(Prompt(book.performed(played.scene), cue))
  db.run_books.put((id, number), taken)
}

fn book_of_run(db: State, member: Member, number: Int) -> RunBook {
  member.run_book(db, number) else fail calls.invalid("That run has no prompt book.")
}
