// How the audience took a run or a rehearsal that's over.
import ../../share/performance { Performance }

pub view CurtainCall(played: Performance, children: view()) {
  <div role="status">
    <h2>{review(played.is_finished(), played.score(), played.scene.cues.size - played.score())}</h2>
    <small>
      "The company hit {played.score()} of {played.scene.cues.size.with_noun("cue", "cues")}."
    </small>
    children()
  </div>
}

table review(is_finished: Bool, hit: Int, missed: Int) -> Str {
  false | _ | _ => "The run was stopped"
  true  | _ | 0 => "A standing ovation!"
  true  | 0 | _ => "A cough from the back row"
  true  | _ | _ => "Warm applause"
}
