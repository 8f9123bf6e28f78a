// How the audience took a run or a rehearsal that's over.
import ../../share/performance { Performance }

pub view CurtainCall(played: Performance, children: view()) {
  <div role="status">
    <h2>{review(played.is_finished(), played.is_won(), played.score())}</h2>
    <small>
      "The company hit {played.score()} of {played.scene.cues.size.with_noun("cue", "cues")}."
    </small>
    children()
  </div>
}

table review(is_finished: Bool, is_won: Bool, hit: Int) -> Str {
  false | _     | _ => "The run was stopped"
  true  | true  | _ => "A standing ovation!"
  true  | false | 0 => "A cough from the back row"
  true  | false | _ => "Warm applause"
}
