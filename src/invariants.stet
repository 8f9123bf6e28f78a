// How the saved rows have to agree with each other. `State.invariants` applies each of these after
// every change, and to all of the rows when a new build starts.
part of state

// A reference takes two rules, since it can be broken by saving a row or by closing its show.
fn rows_have_a_show(before: State, after: State) -> Bool {
  after.runs.all_changes(before.runs, (key, _, run) => run is none or after.shows.has(key.0))
    and after.routes.all_changes(before.routes, (key, _, route) => {
      route is none or after.shows.has(key.0)
    })
    and after.whispers.all_changes(before.whispers, (key, _, whisper) => {
      whisper is none or (whisper?.owner == key.0 and after.shows.has(key.0))
    })
    and after.invitations.all_changes(before.invitations, (show_id, _, invitation) => {
      invitation is none or (invitation?.owner == show_id and after.shows.has(show_id))
    })
}

fn closed_shows_leave_nothing(before: State, after: State) -> Bool {
  // A new table won't compile until it's listed here.
  State { names: _, shows, invitations, runs, routes, whispers } = after
  shows.all_changes(before.shows, (show_id, _, show) => {
    if show is not none { return true }
    not invitations.has(show_id)
      and runs.count_under(show_id) == 0
      and routes.count_under(show_id) == 0
      and whispers.count_under(show_id) == 0
  })
}
