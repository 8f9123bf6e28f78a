// Draws a stage's floor, with its scenery and marks. figures.stet draws what stands on it.
import icons { Icon }
import ../../share/performance { shadow_delay }
import ../../share/prompt { Filler, Prompt }
import ../../share/scene { Cue, Scene }
import ../../share/square { Square }
import ./labels { labels_for }
import ./prompt_lines { FillerLabel }

// `cue` is the one whose marks are shown, and `filled` has those to light up. `offered` has the
// squares that it makes sense to pick. `cast` has the names of the actors in `prompts`.
pub view Stage(
  scene: Scene,
  cue: Cue?,
  filled: [Square] = [],
  offered: [Square] = [],
  prompts: [Prompt] = [],
  cast: [Text] = [],
  is_pickable: Bool = false,
  on.pick: Square,
  children: view(),
) {
  // A shadow has to be set two beats early, so the cue after this one is chalked in too.
  live later_cue = if cue is some(shown) { scene.next_cue(shown.beat + 1) } else { none }

  <div class="proscenium" style.--columns={scene.columns} style.--rows={scene.rows}>
    <div class="boards" class.prompted={not prompts.is_empty()} role="group" aria-label="The stage">
      for place in scene.squares() key place.name() {
        is_mark = cue is some(shown) and shown.marks.has(place)
        <button
          type="button"
          class="plain square"
          class.mark={is_mark}
          class.filled={filled.has(place)}
          class.offered={offered.has(place)}
          class.scenery={scene.scenery.has(place)}
          disabled={not is_pickable}
          data-square={place.name()}
          on.click={on.pick(place)}
        >
          <span class="name">{place.name()}</span>
          if scene.scenery.has(place) { <Prop place={place}/> }
          if is_mark and cue is some(shown) {
            <span class="due">
              <Tag
                word="beat"
                beat={shown.beat}
                filler={filler_on(place, shown, prompts)}
                cast={cast}
              />
            </span>
          }
          if @later_cue is some(later) and later.marks.has(place) {
            <span class="chalk">
              <Tag
                word="then"
                beat={later.beat}
                filler={filler_on(place, later, prompts)}
                cast={cast}
              />
            </span>
          }
        </button>
      }
      <div class="key" aria-hidden="true">
        <div>
          if cue is some(shown) { <span class="due">"beat {shown.beat}"</span> }
          if @later_cue is some(later) { <span class="chalk">"then {later.beat}"</span> }
        </div>
      </div>
      children()
    </div>
  </div>
}

fn filler_on(mark: Square, cue: Cue, prompts: [Prompt]) -> Filler? {
  given = try prompts.first_where(it => it.beat == cue.beat)
  given.fillers.first_where(it => it.mark == mark)
}

// Once a mark has been prompted, its filler's label takes the word's place.
view Tag(word: Str, beat: Int, filler: Filler?, cast: [Text]) {
  if filler is some(known) {
    <FillerLabel filler={known} cast={cast}/>
    <span class="word">" {beat}"</span>
  } else {
    <span class="word">"{word} "</span>"{beat}"
  }
}

// Says what a prompt's tags mean, if there's a prompt. Its examples come from the first.
pub view PromptKey(prompts: [Prompt], cast: [Text]) {
  given = prompts.first() else return
  example = given.fillers.first() else return
  label = labels_for(cast)[example.actor]
  beat = max(given.beat, shadow_delay)  // Until then, shadows are in the wings.

  <ul class="prompt-key" aria-label="What a prompt's tags mean">
    for is_shadow in [false, true] {
      who = if is_shadow { "{label}'s shadow" } else { "actor {label}" }
      <li>
        <span class="chalk" aria-hidden="true">
          <Tag word="then" beat={beat} filler={Filler { ..example, is_shadow }} cast={cast}/>
        </span>
        <span class="meaning">"Example prompt: {who} fills that mark on beat {beat}"</span>
      </li>
    }
  </ul>
}

// Which prop stands on a square is only for looks.
view Prop(place: Square) {
  <span class="prop" role="img" aria-label="scenery">
    match (place.column + place.row * 3) % 4 {
      0 => <Icon name={icons.armchair}/>
      1 => <Icon name={icons.tree_deciduous}/>
      2 => <Icon name={icons.lamp_floor}/>
      else => <Icon name={icons.piano}/>
    }
  </span>
}
