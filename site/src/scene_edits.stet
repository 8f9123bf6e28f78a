// What the editor's tools do to a scene, and what it warns of. A scene that's being edited still
// has what shrinking its stage has hidden.
import ../../share/scene { Columns, Cue, CueBeat, max_actors, max_beat, Rows, Scene }
import ../../share/square { names_of, Square }

pub table Tool | label: Str  | hint: Str {
  marks        | "Marks"     | "Pick the squares that the chosen cue needs filled."
  entrances    | "Entrances" | "Pick where each actor starts, for up to six."
  scenery      | "Scenery"   | "Pick the squares that nobody can stand on."
}

// Puts something on a square, or takes it off if it's there. Scenery can't share a square, so the
// newer of the two stays.
pub fn apply(edit scene: Scene, tool: Tool, cue: Size, place: Square) {
  match tool {
    :marks => {
      toggle(edit scene.cues[cue].marks, place)
      scene.scenery.retain(it => it != place)
    }
    :entrances => {
      if entrances_on_stage(scene) >= max_actors and not scene.entrances.has(place) { return }
      toggle(edit scene.entrances, place)
      scene.scenery.retain(it => it != place)
    }
    :scenery => {
      toggle(edit scene.scenery, place)
      scene.entrances.retain(it => it != place)
      for edit other in scene.cues { other.marks.retain(it => it != place) }
    }
  }
}

fn toggle(edit squares: List<Square>, place: Square) {
  if squares.has(place) { squares.retain(it => it != place) } else { squares.push(place) }
}

fn entrances_on_stage(scene: Scene) -> Int { scene.entrances.count(it => scene.contains(it)) }

// Hidden entrances come back in their order, and any that find the stage full are dropped.
pub fn resized(scene: Scene, columns: Columns, rows: Rows) -> Scene {
  spec untouched = Scene { ..scene, columns, rows }
  claim if entrances_on_stage(untouched) <= 6 { result == untouched }

  var sized = Scene { ..scene, columns, rows }
  var returning = scene.entrances.filter(it => sized.contains(it) and not scene.contains(it))
  while entrances_on_stage(sized) > max_actors and returning.pop() is some(last) {
    invariant if entrances_on_stage(untouched) <= 6 { sized == untouched }

    sized.entrances.retain(it => it != last)
  }

  sized
}

pub proof fn shrinking_and_growing_back_changes_nothing(
  scene: Scene,
  columns: Columns,
  rows: Rows,
) {
  require scene.cropped().entrances.size <= 6 and columns <= scene.columns and rows <= scene.rows
  claim resized(resized(scene, columns, rows), scene.columns, scene.rows) == scene
}

// The new cue comes three beats after the last, or else on the latest beat that's free.
pub fn add_cue(edit scene: Scene) {
  var beat: CueBeat = min(scene.last_beat() + 3, max_beat)
  while scene.cue_on(beat) is not none { beat -= 1 }
  scene.cues.push(Cue { name: "A new cue", beat, marks: [] })
}

// Finds the plainest reasons that a cue can't be hit. One that passes may still be impossible.
pub fn warning(scene: Scene, cue: Cue) -> Text? {
  most = scene.entrances.size * if cue.beat < 2 { 1 } else { 2 }
  if cue.marks.size > most {
    return "{cue.quoted_name()} has {cue.marks.size} marks, and the cast can only fill {most} on that beat."
  }

  in_reach = scene.in_reach(scene.entrances, cue.beat)
  too_far = cue.marks.filter(mark => not in_reach.has(mark))
  if too_far.is_empty() { return none }
  "Nobody can reach {names_of(too_far)} by beat {cue.beat}."
}
