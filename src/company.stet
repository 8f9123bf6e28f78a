// Inviting friends to a show, and joining or leaving its cast.
import calls
import server/backend { Tx, User }
import server/private_rows { Private }
import ../share/scene { max_actors }
import ./access
import ./access { Member }
import ./invitation_code
import ./roster { Roster }
import ./state { State }

// `joined_show_id` is there for someone who is in the company already.
pub data Invitation { title: Text, director: Text, cast: List<Text>, joined_show_id: Text? }

// Any earlier code stops working. A new id can't be guessed, and this one is never shown.
pub fn issue_code(edit db: State, edit tx: Tx, show_id: Str) {
  new_code = invitation_code.from_secret(tx.new_id())
  db.invitations.put(show_id, Private(show_id, state.Invitation { code: new_code }))
}

export query code(user: User, db: State, id: Text) -> Text {
  access.director(db, user, id).invitation_code(db) else panic("every show has a code")
}

export mutation renew_code(user: User, edit db: State, edit tx: Tx, id: Text) {
  issue_code(edit db, edit tx, access.director(db, user, id).show_id)
}

export query invitation(user: User, db: State, code: Text) -> Invitation {
  (show_id, show) = access.invited_to(db, code)
  names = Roster(db, show_id, show)
  Invitation {
    title: show.title,
    director: names.name_of(show.director_id),
    cast: names.names_of(show.cast),
    joined_show_id: if show.includes(user.id) { show_id } else { none },
  }
}

// Returns the show's id.
export mutation join(user: User, edit db: State, code: Text) -> Text {
  // The show whose current code this is, if any.
  spec invited = (old db.invitations).rows_with(it => it.code_hash, invitation_code.hash(code))
  claim every id: Text {
    if invited.has(id) and (old db.shows.row(id)) is some(was) {
      succeeds == (was.includes(user.id) or was.cast.size < 6)
    }
  }

  claim if succeeds {
    invited.has(result) and db.shows.row(result)?.includes(user.id) == true
  }

  (show_id, show) = access.invited_to(db, code)
  if show.includes(user.id) { return show_id }
  if show.cast.size >= max_actors {
    fail calls.invalid("That show's cast is full. It has room for {max_actors} actors.")
  }

  arrivals = roster.named_actors(db, show_id, show).filter(id => id != user.id) + [user.id]
  db.shows.put(show_id, state.Show { ..show, cast: show.cast + [user.id], arrivals })
  show_id
}

spec fn is_in_cast(db: State, show_id: Text, actor_id: Text) -> Bool {
  db.shows.row(show_id) is some(show) and show.cast.has(actor_id)
}

export mutation leave(user: User, edit db: State, id: Text) {
  claim succeeds == is_in_cast(old db, id, user.id)
  claim not is_in_cast(db, id, user.id)

  leaver = access.member(db, user, id)
  if leaver.is_director() {
    fail calls.forbidden("A director can close their show, but can't leave it.")
  }

  remove_actor(edit db, leaver, user.id)
}

// The code changes too, even if the actor has just left, or they could walk straight back in.
export mutation dismiss(user: User, edit db: State, edit tx: Tx, id: Text, actor_id: Text) {
  claim succeeds == ((old db.shows.row(id))?.director_id == user.id)
  claim if succeeds {
    not is_in_cast(db, id, actor_id) and issue_code(show_id: id) called
  }

  claim if succeeds { only_loses(actor_id, old db, db, id) }

  remove_actor(edit db, access.director(db, user, id), actor_id)
  issue_code(edit db, edit tx, id)
}

// The store's rules would let a dismissal take the rest of the cast, or the whole show, with it.
spec fn only_loses(actor_id: Text, before: State, after: State, show_id: Text) -> Bool {
  before.shows.row(show_id) is some(was)
    and after.shows.row(show_id) is some(now)
    and now.title == was.title
    and now.scene == was.scene
    and every other in was.cast { other == actor_id or now.cast.has(other) }
}

// A run can't go on without one of its actors, so it stops.
fn remove_actor(edit db: State, asking: Member, actor_id: Str) {
  cast = asking.show.cast.filter(id => id != actor_id)
  db.shows.put(asking.show_id, state.Show { ..asking.show, cast })
  _ = db.runs.update((asking.show_id, db.run_count(asking.show_id)), run => {
    if run.cast.has(actor_id) and not run.is_over() { run.is_stopped = true }
  })
}
