// A scene's cues, in the order that they come.
import ../../share/scene { Cue, Scene }
import ../../share/square { names_of }

// `shown` is the cue whose marks are on the stage, `status` draws how a cue stands, and `notes` go
// under it.
pub view CueSheet(scene: Scene, shown: Cue?, status: view(Cue), notes: view(Cue), on.pick: Cue) {
  <ol class="cues">
    for index, cue in scene.running_order() key index {
      <li>
        <button type="button" class="plain cue" aria-pressed={shown == cue} on.click={on.pick(cue)}>
          <span class="cue-beat"><small>"beat "</small>"{cue.beat}"</span>
          <span class="cue-words">
            <b><bdi>{cue.name}</bdi></b><small>{names_of(cue.marks)}</small>
          </span>
          status(cue)
        </button>
        notes(cue)
      </li>
    }
  </ol>
}
