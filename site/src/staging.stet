// All that the stage needs to draw a run, a rehearsal or a book. It has no run's number, so nothing
// that's given only this can send the server a request about a run.
import ../../share/performance { Performance, Track }
import ../../share/prompt { Prompt }
import ../../src/runs { RunView }

// `cast` has the name of each track's actor, and `my_part` is the index of the viewer's own.
pub data Staging {
  cast: List<Text>,
  performance: Performance,
  routes: List<Track>,
  my_part: Size?,
  is_over: Bool,
  prompts: List<Prompt>,
}

pub fn Staging.of_run(run: RunView) -> Staging {
  RunView { cast, performance, routes, my_part, is_over, prompts, .. } = run
  Staging { cast, performance, routes, my_part, is_over, prompts }
}

// For a rehearsal or a book, which nobody can pencil, prompt or stop.
pub fn Staging.of_steps(played: Performance, cast: [Text], my_part: Size? = none) -> Staging {
  Staging {
    cast,
    performance: played,
    routes: played.tracks,
    my_part,
    is_over: played.is_finished(),
    prompts: [],
  }
}
