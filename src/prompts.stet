// How a director helps the company, from the book that a run took.
import calls
import server/backend { User }
import ../share/prompt { Prompt }
import ./access
import ./access { Member }
import ./runs { RunView }
import ./state { RunBook, State }

// Prompts the cue that's on this beat.
export mutation give(user: User, edit db: State, id: Text, number: Int, beat: Int) {
  claim identical(db, State { ..old db, run_books: db.run_books })  // It touches no run or route.
  claim if (old db.shows.row(id))?.director_id == user.id
      and runs.going_run(old db, id, number) is some(run)
      and (old db.run_books.row((id, number))) is some(was)
      and run.performance.scene.cue_on(beat) is some(due)
      and not run.performance.is_played(beat) {
    succeeds
      and if was.prompts.any(given => given.beat == beat) {
        identical(db, old db)
      } else {
        was.book(id) is some(kept)
          and db.run_books.row((id, number))?.prompts
            == was.prompts + [Prompt(kept.performed(run.performance.scene), due)]
      }
  } else {
    fails
  }

  director = access.director(db, user, id)
  played = runs.run_in_play(db, director, number).performance
  var taken = book_of_run(db, director, number)
  cue = played.scene.cue_on(beat) else fail calls.invalid("There's no cue on beat {beat}.")
  if played.is_played(beat) {
    fail calls.invalid("{cue.quoted_name()} has already been played.")
  }

  if taken.prompts.any(given => given.beat == beat) { return }

  book = access.open_book(director, taken.sealed) else panic("a run's book belongs to its show")
  taken.prompts.push(Prompt(book.performed(played.scene), cue))
  db.run_books.put((id, number), taken)
}

export mutation show_solution(user: User, edit db: State, id: Text, number: Int) {
  claim identical(db, State { ..old db, run_books: db.run_books })
  claim succeeds
    == ((old db.shows.row(id))?.director_id == user.id
      and (old db.runs.row((id, number)))?.is_over() == true
      and (old db.run_books.row((id, number))) is not none)
  claim if succeeds { db.run_books.row((id, number))?.is_shown == true }

  director = access.director(db, user, id)
  if not director.run(db, number).is_over() {
    fail calls.invalid("The solution can only be shown once the run is over.")
  }

  db.run_books.put((id, number), RunBook { ..book_of_run(db, director, number), is_shown: true })
}

// The run as it would have gone by its book.
export query solution(user: User, db: State, id: Text, number: Int) -> RunView {
  member = access.member(db, user, id)
  run = RunView(db, member, number)
  book = member.solution(db, number)
    else fail calls.forbidden("The director hasn't shown a solution to that run.")
  performed = book.performed(run.performance.scene)
  RunView { ..run, performance: performed, routes: performed.tracks, prompts: [] }
}

fn book_of_run(db: State, member: Member, number: Int) -> RunBook {
  member.run_book(db, number) else fail calls.invalid("That run has no prompt book.")
}
