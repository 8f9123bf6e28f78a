import ../share/samples { duet, duet_with }
import ./state { Run }

test "a show that was saved with no arrivals numbers its cast, and then its former actors" {
  var db = State {}
  for id in ["dee", "ann", "bo", "cy"] { db.names.insert(id, "Sam") }
  performance = duet_with(["A1", "E1"])
  db.runs.insert(("show", 1), Run { cast: ["ann", "cy"], performance, started: Moment.epoch() })
  show = Show { title: "Dusk", director_id: "dee", scene: duet(), cast: ["cy", "bo"] }
  expect Roster(db, "show", show).names_of(["dee", "cy", "bo", "ann"])
    == ["Sam", "Sam (2)", "Sam (3)", "Sam (4)"]
}
