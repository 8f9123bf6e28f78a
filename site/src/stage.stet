// Draws a stage's floor, with its scenery and marks. figures.stet draws what stands on it.
import icons { Icon }
import ../../share/prompt { filler_on, Prompt }
import ../../share/scene { Cue, Scene }
import ../../share/square { Square }
import ./prompt_views { PromptTag }
import ./tags { Tag, TaggedCue, TagWords }

// `cue` is the one whose marks are shown, and `filled` has those to light up. `offered` has the
// squares that it makes sense to pick. `cast` has the names of the actors in `prompts`.
pub view Stage(
  scene: Scene,
  cue: Cue?,
  filled: [Square] = [],
  offered: [Square] = [],
  prompts: [Prompt] = [],
  cast: [Text] = [],
  is_pickable: Bool = false,
  on.pick: Square,
  children: view(),
) {
  live tagged_cues = cues_to_tag(scene, cue)

  <div class="proscenium" style.--columns={scene.columns} style.--rows={scene.rows}>
    <div class="boards" class.prompted={not prompts.is_empty()} role="group" aria-label="The stage">
      for place in scene.squares() key place.name() {
        <button
          type="button"
          class="plain square"
          class.mark={cue is some(shown) and shown.marks.has(place)}
          class.filled={filled.has(place)}
          class.offered={offered.has(place)}
          class.scenery={scene.scenery.has(place)}
          disabled={not is_pickable}
          data-square={place.name()}
          on.click={on.pick(place)}
        >
          <span class="name">{place.name()}</span>
          if scene.scenery.has(place) { <Prop place={place}/> }
          for tagged in @tagged_cues if tagged.cue.marks.has(place) {
            if filler_on(place, tagged.cue, prompts) is some(filler) {
              <PromptTag kind={tagged.kind} beat={tagged.cue.beat} filler={filler} cast={cast}/>
            } else {
              <Tag kind={tagged.kind} beat={tagged.cue.beat}/>
            }
          }
        </button>
      }
      <TagWords cues={@tagged_cues}/>
      children()
    </div>
  </div>
}

// A shadow has to be set two beats early, so the cue after this one is chalked in too.
fn cues_to_tag(scene: Scene, at_hand: Cue?) -> List<TaggedCue> {
  cue = at_hand else return []
  due = TaggedCue { kind: :due, cue }
  later = scene.next_cue(cue.beat + 1) else return [due]
  [due, TaggedCue { kind: :chalk, cue: later }]
}

// Which prop stands on a square is only for looks.
view Prop(place: Square) {
  <span class="prop" role="img" aria-label="scenery">
    match (place.column + place.row * 3) % 4 {
      0 => <Icon name={icons.armchair}/>
      1 => <Icon name={icons.tree_deciduous}/>
      2 => <Icon name={icons.lamp_floor}/>
      else => <Icon name={icons.piano}/>
    }
  </span>
}
