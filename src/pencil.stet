// The routes that actors pencil in, for the rest of the company to see.
import calls
import server/backend { User }
import ../share/forecast
import ../share/performance { Track }
import ./access
import ./runs
import ./state { Route, State }

// Replaces the actor's route. To rub it all out, they send just their track.
export mutation draw(user: User, edit db: State, id: Text, number: Int, route: Track) {
  claim succeeds
    == (runs.going_run(old db, id, number) is some(going)
      and runs.part_of(old db, user, id, number) is some(me)
      and forecast.fits(route, going.performance, me))
  claim if succeeds {
    db.routes.row((id, user.id)) == Route { run_number: number, squares: route }
  }

  claim identical(db.runs, old db.runs)  // It claims no square.

  member = access.member(db, user, id)
  run = runs.run_in_play(db, member, number)
  if not forecast.fits(route, run.performance, member.own_part(run)) {
    fail calls.invalid("That route can't be walked from where you now stand. Pencil it again.")
  }

  db.routes.put((id, user.id), Route { run_number: number, squares: route })
}
