// Starting, revising and closing a show, and reading the ones that someone is in.
import calls { Edit }
import server/backend { Tx, User }
import ../share/prompt_book { Book }
import ../share/scene { ReadyScene, Scene }
import ./access
import ./access { Member }
import ./books
import ./company
import ./roster { Roster }
import ./runs
import ./state { Show, State }

pub type Title = state.Title

pub data Actor { key id: Text, name: Text }

// A show, as one member of its company sees it.
pub data Playbill {
  key id: Text,
  title: Text,
  director: Text,
  cast: List<Actor>,
  scene: Scene,
  book_actors: Size?,  // How many actors its prompt book is for, if it has one.
  is_director: Bool,
  my_part: Size?,  // The member's index in `cast`.
}

fn Playbill.new(db: State, member: Member) -> Playbill {
  names = Roster(db, member.show_id, member.show)
  Playbill {
    id: member.show_id,
    title: member.show.title,
    director: names.name_of(member.show.director_id),
    cast: member.show.cast.map(id => Actor { id, name: names.name_of(id) }),
    scene: member.show.scene,
    book_actors: member.book_actors(db),
    is_director: member.is_director(),
    my_part: member.place_in_cast(),
  }
}

// How a show stands, for the list of someone's shows.
pub type Standing = not_run | my_step | under_way | ended(hit: Int, cues: Int)

pub data Poster { show: Playbill, standing: Standing }

export query mine(user: User, db: State) -> List<Poster> {
  claim if succeeds {
    every poster in result {
      db.shows.row(poster.show.id) is some(show) and show.includes(user.id)
    }
  }

  access.memberships(db, user)
    .map(member => Poster { show: Playbill(db, member), standing: standing(db, member) })
}

fn standing(db: State, member: Member) -> Standing {
  run = runs.latest_for(db, member) else return :not_run
  if run.is_over {
    return :ended(run.performance.score(), run.performance.scene.cues.size)
  }

  if run.my_part is some(me) and not run.performance.has_stepped(me) {
    :my_step
  } else {
    :under_way
  }
}

export query playbill(user: User, db: State, id: Text) -> Playbill {
  Playbill(db, access.member(db, user, id))
}

const max_directed = 20

export mutation create(
  user: User,
  edit db: State,
  edit tx: Tx,
  title: Title,
  scene: ReadyScene,
  book: Book? = none,
) -> Text {
  claim succeeds
    == ((old db.shows).count_by(it => it.director, user.id) < 20
      and (book is none or book?.fitted_to(scene) is not none))
  claim if succeeds {
    db.shows.row(result) == Show { title, director_id: user.id, scene }
      and db.book_of(result) == book?.fitted_to(scene)
  }

  if db.shows.count_by(it => it.director, user.id) >= max_directed {
    fail calls.invalid("You already direct {max_directed} shows. Close one to make room.")
  }

  id = tx.new_id()
  db.shows.insert(id, Show { title, director_id: user.id, scene })
  books.set(edit db, id, book.map(steps => books.fitted(steps, scene)))
  company.issue_code(edit db, edit tx, id)
  id
}

// What a director can revise. `new_book` comes with a scene that has just been improvised, and
// takes the saved one's place.
pub data Script { title: Title, scene: Scene, new_book: Book? = none }

// A run that's under way keeps the scene that it began with.
export mutation revise(user: User, edit db: State, id: Text, change: Edit<Script>) -> Script {
  claim if succeeds {
    any Edit<Script>.over(_, _, _) returned typed {
      db.shows.row(id)?.scene == result.scene
        and db.book_of(id) == (typed.new_book else (old db).book_of(id))?.fitted_to(result.scene)
    }
  }

  director = access.director(db, user, id)
  show = director.show
  var revised = change.over(Script { title: show.title, scene: show.scene })
  revised.scene = revised.scene.cropped()
  if revised.scene.problem() is some(problem) { fail calls.invalid(problem) }

  // A rehearsal, or an editor in another tab, would take a new order for a change.
  if revised.scene.is_same_as(show.scene) { revised.scene = show.scene }
  db.shows.put(id, Show { ..show, title: revised.title, scene: revised.scene })
  book: Book? = revised.new_book.take() else books.book_for(db, director)
  books.set(edit db, id, book?.fitted_to(revised.scene))
  revised
}

export mutation close(user: User, edit db: State, id: Text) {
  _ = access.director(db, user, id)
  db.shows.remove(id)
  db.invitations.remove(id)
  db.books.remove(id)
  _ = db.runs.remove_range(:under(id))
  _ = db.run_books.remove_range(:under(id))
  _ = db.routes.remove_range(:under(id))
  _ = db.whispers.remove_range(:under(id))
}
