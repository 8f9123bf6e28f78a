// Running a scene. Each call names its run and its beat, so one from a screen that's behind is
// refused, and isn't applied to whatever is being played by then.
import calls
import server/backend { Tx, User }
import ../share/forecast
import ../share/performance { Performance, Track }
import ../share/prompt { Prompt }
import ../share/square { Square }
import ./access
import ./access { Member }
import ./books
import ./roster { Roster }
import ./state { Run, RunBook, State }

// A run, as one member of the company sees it. `cast` has the name of each track's actor, and
// `my_part` is the index of the member's own.
pub data RunView {
  number: Int,
  cast: List<Text>,
  performance: Performance,
  routes: List<Track>,
  my_part: Size?,
  is_over: Bool,
  has_book: Bool = false,
  prompts: List<Prompt> = [],
  has_solution: Bool = false,  // Whether the director has shown its book.
}

pub fn RunView.new(db: State, member: Member, number: Int) -> RunView {
  claim if db.runs.row((member.show_id, number)) is some(saved) {
    succeeds
      and result.number == number
      and result.performance == saved.performance
      and result.routes == current_routes(db, member, number, saved)
      and result.is_over == saved.is_over()
  } else {
    fails
  }

  (run, book) = (member.run(db, number), member.run_book(db, number))
  RunView {
    number,
    cast: cast_names(db, member, run),
    performance: run.performance,
    routes: current_routes(db, member, number, run),
    my_part: member.part_in(run),
    is_over: run.is_over(),
    has_book: book is not none,
    prompts: book?.prompts else [],
    has_solution: book?.is_shown == true,
  }
}

// An actor who has pencilled nothing that still applies gets their track.
fn current_routes(db: State, member: Member, number: Int, run: Run) -> List<Track> {
  claim result.size == run.cast.size
  claim every actor, track in run.performance.tracks {
    result[actor]
      == if not run.is_over()
          and db.routes.row((member.show_id, run.cast[actor])) is some(saved)
          and saved.run_number == number
          and forecast.fits(saved.squares, run.performance, actor) {
            saved.squares
          } else {
            track
          }
  }

  var routes = copy run.performance.tracks
  if run.is_over() { return routes }
  for actor, actor_id in run.cast {
    route = member.route_of(db, actor_id) else continue
    if route.run_number == number and forecast.fits(route.squares, run.performance, actor) {
      routes[actor] = route.squares
    }
  }

  routes
}

fn cast_names(db: State, member: Member, run: Run) -> List<Text> {
  Roster(db, member.show_id, member.show).names_of(run.cast)
}

pub fn latest_for(db: State, member: Member) -> RunView? {
  number = db.run_count(member.show_id)
  if number == 0 { none } else { RunView(db, member, number) }
}

export query latest(user: User, db: State, id: Text) -> RunView? {
  latest_for(db, access.member(db, user, id))
}

// The store's rules say what no mutation may do, and one that refused everybody would keep them. So
// each of these claims when it's accepted, and what it then saves.
pub spec fn going_run(db: State, show_id: Text, number: Int) -> Run? {
  if db.runs.row((show_id, number)) is some(run) and not run.is_over() { run } else { none }
}

// The user's part in a run, if it's going and they're still in the show's cast.
pub spec fn part_of(db: State, user: User, show_id: Text, number: Int) -> Size? {
  (show, run) = (try db.shows.row(show_id), try going_run(db, show_id, number))
  if show.cast.has(user.id) { run.cast.find(user.id) } else { none }
}

const max_runs = 200

export mutation start(user: User, edit db: State, edit tx: Tx, id: Text) {
  spec count = old db.run_count(id)
  claim succeeds
    == ((old db.shows.row(id)) is some(saved)
      and saved.director_id == user.id
      and 1 <= saved.cast.size <= saved.scene.entrances.size
      and count < 200
      and going_run(old db, id, count) is none)
  claim if succeeds { going_run(db, id, count + 1) is not none }

  director = access.director(db, user, id)
  show = director.show
  previous = db.run_count(id)
  if db.runs.get((id, previous)) is some(run) and not run.is_over() {
    fail calls.invalid("The curtain is already up.")
  }

  if previous >= max_runs {
    fail calls.invalid("This show has had its {max_runs} runs. Start a new show to play on.")
  }

  if show.scene.casting_problem(show.cast.size) is some(problem) { fail calls.invalid(problem) }
  opening = Performance(show.scene, show.cast.size)
  db.runs.insert((id, previous + 1), Run { cast: show.cast, performance: opening, started: tx.now })
  if director.book_actors(db) == show.cast.size and db.books.get(id) is some(sealed) {
    db.run_books.insert((id, previous + 1), RunBook { sealed })
  }
}

pub fn run_in_play(db: State, member: Member, number: Int) -> Run {
  run = member.run(db, number)
  if run.is_over() {
    fail calls.invalid("The curtain has already come down on that run.")
  }

  run
}

// Any new step may win the run, and so give the show its book.
fn save_steps(edit db: State, member: Member, number: Int, take run: Run) {
  books.learn_from(edit db, member, run.performance)
  db.runs.put((member.show_id, number), run)
}

export mutation step(user: User, edit db: State, id: Text, number: Int, beat: Size, to: Square) {
  claim if going_run(old db, id, number) is some(was)
      and part_of(old db, user, id, number) is some(me) {
    succeeds == (was.performance.refusal(me, beat, to) is none)
      and if succeeds {
        db.runs.row((id, number)) is some(now)
          and now.performance.tracks[me] == was.performance.tracks[me] + [to]
      }
  } else {
    fails
  }

  member = access.member(db, user, id)
  run = run_in_play(db, member, number)
  part = member.own_part(run)
  var played = copy run.performance
  played.step(part, beat, to) catch refusal {
    fail calls.invalid(refusal.message(to, cast_names(db, member, run)))
  }

  save_steps(edit db, member, number, Run { ..run, performance: played })
}

export mutation call_beat(user: User, edit db: State, id: Text, number: Int, beat: Size) {
  claim succeeds
    == ((old db.shows.row(id))?.director_id == user.id
      and going_run(old db, id, number) is some(was)
      and beat == was.performance.beat() + 1)
  claim if succeeds {
    db.runs.row((id, number)) is some(now) and now.performance.beat() == beat
  }

  director = access.director(db, user, id)
  run = run_in_play(db, director, number)
  var played = copy run.performance
  if played.is_played(beat) { fail calls.invalid("Beat {beat} has already been played.") }
  if not played.is_played(beat - 1) { fail calls.invalid("Beat {beat} isn't the next one.") }
  played.call_beat()
  save_steps(edit db, director, number, Run { ..run, performance: played })
}

export mutation stop(user: User, edit db: State, id: Text, number: Int) {
  claim succeeds
    == ((old db.shows.row(id))?.director_id == user.id
      and going_run(old db, id, number) is not none)
  claim if succeeds { going_run(db, id, number) is none }

  run = run_in_play(db, access.director(db, user, id), number)
  db.runs.put((id, number), Run { ..run, is_stopped: true })
}
