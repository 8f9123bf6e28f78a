// Running a scene. Each call names its run and its beat, so one from a screen that's behind is
// refused, and isn't applied to whatever is being played by then.
import calls
import server/backend { Tx, User }
import ../share/forecast
import ../share/performance { Performance, Track }
import ../share/square { Square }
import ./access
import ./access { Member }
import ./account
import ./state { Run, State }

// A run, as one member of the company sees it. `cast` has the name of each track's actor, and
// `my_part` is the index of the member's own.
pub data RunView {
  number: Int,
  cast: List<Text>,
  performance: Performance,
  routes: List<Track>,
  my_part: Size?,
  is_over: Bool,
}

pub fn RunView.new(db: State, member: Member, number: Int) -> RunView {
  run = member.run(db, number)
  RunView {
    number,
    cast: cast_names(db, run),
    performance: run.performance,
    routes: current_routes(db, member, number, run),
    my_part: member.part_in(run),
    is_over: run.is_over(),
  }
}

// An actor who has pencilled nothing that still applies gets their track.
fn current_routes(db: State, member: Member, number: Int, run: Run) -> List<Track> {
  var routes = copy run.performance.tracks
  if run.is_over() { return routes }
  for actor, actor_id in run.cast {
    route = member.route_of(db, actor_id) else continue
    if route.run_number == number and forecast.fits(route.squares, run.performance, actor) {
      routes[actor] = route.squares
    }
  }

  routes
}

pub fn cast_names(db: State, run: Run) -> List<Text> { run.cast.map(id => account.name_of(db, id)) }

pub fn latest_for(db: State, member: Member) -> RunView? {
  number = db.run_count(member.show_id)
  if number == 0 { none } else { RunView(db, member, number) }
}

export query latest(user: User, db: State, id: Text) -> RunView? {
  latest_for(db, access.member(db, user, id))
}

export mutation start(user: User, edit db: State, edit tx: Tx, id: Text) {
  show = access.director(db, user, id).show
  previous = db.run_count(id)
  if db.runs.get((id, previous)) is some(run) and not run.is_over() {
    fail calls.invalid("The curtain is already up.")
  }

  if show.scene.casting_problem(show.cast.size) is some(problem) { fail calls.invalid(problem) }
  opening = Performance(show.scene, show.cast.size)
  db.runs.insert((id, previous + 1), Run { cast: show.cast, performance: opening, started: tx.now })
}

pub fn run_in_play(db: State, member: Member, number: Int) -> Run {
  run = member.run(db, number)
  if run.is_over() {
    fail calls.invalid("The curtain has already come down on that run.")
  }

  run
}

export mutation step(user: User, edit db: State, id: Text, number: Int, beat: Size, to: Square) {
  member = access.member(db, user, id)
  run = run_in_play(db, member, number)
  part = member.own_part(run)
  var played = copy run.performance
  played.step(part, beat, to) catch refusal {
    fail calls.invalid(refusal.message(to, cast_names(db, run)))
  }

  db.runs.put((id, number), Run { ..run, performance: played })
}

export mutation call_beat(user: User, edit db: State, id: Text, number: Int, beat: Size) {
  run = run_in_play(db, access.director(db, user, id), number)
  var played = copy run.performance
  if played.is_played(beat) { fail calls.invalid("Beat {beat} has already been played.") }
  if not played.is_played(beat - 1) { fail calls.invalid("Beat {beat} isn't the next one.") }
  played.call_beat()
  db.runs.put((id, number), Run { ..run, performance: played })
}

export mutation stop(user: User, edit db: State, id: Text, number: Int) {
  run = run_in_play(db, access.director(db, user, id), number)
  db.runs.put((id, number), Run { ..run, is_stopped: true })
}
