// A show's earlier runs.
import fields
import server/backend { User }
import ../share/bidi
import ./access
import ./access { Member }
import ./roster { Roster }
import ./runs { RunView }
import ./state { State }

pub table Ending | label: Str {
  under_way      | "Under way"
  stopped        | "Stopped"
  finished       | "Finished"
  perfect        | "Standing ovation"
}

pub data RunSummary {
  number: Int,
  started: Moment,
  cast: Text,
  hit: Int,
  cues: Int,
  prompts: Int,
  ending: Ending,
}

pub RunSummary is fields.Fields

const listed_count = 100

// Lists the latest runs, with the newest first.
export query list(user: User, db: State, id: Text) -> List<RunSummary> {
  spec has_every_run = every number in 1..=db.run_count(id) {
    db.runs.row((id, number)) is not none
  }

  claim if has_every_run { succeeds == (db.shows.row(id)?.includes(user.id) == true) }
  claim if succeeds {
    result.size == min(db.run_count(id), 100)
      and every age, listed in result { listed.number == db.run_count(id) - age }
  }

  member = access.member(db, user, id)
  (latest, names) = (db.run_count(id), Roster(db, id, member.show))
  List.filled_by(min(latest, listed_count), age => summary(db, member, names, latest - age))
}

fn summary(db: State, member: Member, names: Roster, number: Int) -> RunSummary {
  run = member.run(db, number)
  RunSummary {
    number,
    started: run.started,
    cast: names.names_of(run.cast).map(name => bidi.isolated_name(name)).join(", "),
    hit: run.performance.score(),
    cues: run.performance.scene.cues.size,
    prompts: member.run_book(db, number)?.prompts.size else 0,
    ending: ending_of(run.is_over(), run.is_stopped, run.performance.is_won()),
  }
}

table ending_of(is_over: Bool, is_stopped: Bool, is_won: Bool) -> Ending {
  false | _     | _     => :under_way
  true  | true  | _     => :stopped
  true  | false | false => :finished
  true  | false | true  => :perfect
}

export query replay(user: User, db: State, id: Text, number: Int) -> RunView {
  RunView(db, access.member(db, user, id), number)
}
