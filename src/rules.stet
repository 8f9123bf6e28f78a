// How saved rows may change, whichever mutation changes them. `State.rules` applies each of these.
part of state

fn State.is_directed_by(self, show_id: Str, user_id: Str) -> Bool {
  @shows.get(show_id)?.director_id == user_id
}

// ## Shows

fn starter_directs(before: State, after: State, user_id: Str) -> Bool {
  after.shows.all_changes(before.shows, (_, old_show, new_show) => {
    new_show is none or new_show?.director_id == (old_show?.director_id else user_id)
  })
}

fn director_changes_show(before: State, after: State, user_id: Str) -> Bool {
  after.shows.all_changes(before.shows, (_, old_show, new_show) => {
    was = old_show else return true
    was.director_id == user_id or (new_show is some(now) and differs_only_in(user_id, was, now))
  })
}

// Whether two versions of a show are the same, apart from whether this actor is in the cast.
fn differs_only_in(actor_id: Str, was: Show, now: Show) -> Bool {
  now.title == was.title
    and now.scene == was.scene
    and now.cast.filter(id => id != actor_id) == was.cast.filter(id => id != actor_id)
}

fn cast_by_choice(before: State, after: State, user_id: Str) -> Bool {
  after.shows.all_changes(before.shows, (_, old_show, new_show) => {
    now = new_show else return true
    now.cast.all(id => id == user_id or (old_show is some(was) and was.cast.has(id)))
  })
}

fn director_invites(before: State, after: State, user_id: Str) -> Bool {
  after.invitations.all_changes(before.invitations, (show_id, _, _) => {
    before.is_directed_by(show_id, user_id) or after.is_directed_by(show_id, user_id)
  })
}
