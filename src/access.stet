// Who may see and do what. Queries and mutations get their rows from these functions, and don't
// test the user themselves.

import server/backend { User }
import ./state { Show, State }

// The shows that the user is in, by id, with the newest first.
pub fn shows_of(db: State, user: User) -> List<(Text, Show)> {
  db.shows.all_with_key(it => it.member, user.id).reversed().to_list()
}
