// Starting a show, and listing the ones that someone is in.
import server/backend { Tx, User }
import ./access
import ./state { Show, State }

pub type Title = state.Title

// A show as it's listed on the first screen.
pub data Poster { key id: Text, title: Text }

export query mine(user: User, db: State) -> List<Poster> {
  access.shows_of(db, user).map(((id, show)) => Poster { id, title: show.title })
}

export mutation create(user: User, edit db: State, edit tx: Tx, title: Title) -> Text {
  id = tx.new_id()
  db.shows.insert(id, Show { title, director_id: user.id })
  id
}
