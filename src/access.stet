// Who may see and do what. Queries and mutations get their rows from these functions, and don't
// test the user themselves.

import calls
import server/backend { User }
import ./state { Show, State }

// Someone who is in a show's company. Only this module can make one.
pub check Member { pub readonly show_id: Text, pub readonly show: Show, user_id: Text }

// A stranger is told the same whether or not the show exists.
pub fn member(db: State, user: User, show_id: Str) -> Member {
  if db.shows.get(show_id) is some(show) and show.director_id == user.id {
    return Member { show_id, show, user_id: user.id }
  }

  fail calls.not_found("That show has closed, or you aren't in its company.")
}

pub fn Member.is_director(self) -> Bool { @show.director_id == @user_id }

// Has one for each show that the user is in, with the newest first.
pub fn memberships(db: State, user: User) -> List<Member> {
  db.shows.all_with_key(it => it.member, user.id).reversed().keys().map(id => member(db, user, id))
}
