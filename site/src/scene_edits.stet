// What the editor's tools do to a scene, and what it warns of.
import ../../share/scene { Cue, CueBeat, max_actors, max_beat, Scene }
import ../../share/square { names_of, Square }

pub table Tool | label: Str  | hint: Str {
  marks        | "Marks"     | "Pick the squares that the chosen cue needs filled."
  entrances    | "Entrances" | "Pick where each actor starts, for up to six."
  scenery      | "Scenery"   | "Pick the squares that nobody can stand on."
}

// Puts something on a square, or takes it off if it's there. Scenery can't share a square, so the
// newer of the two stays.
pub fn apply(edit scene: Scene, tool: Tool, cue: Size, place: Square) {
  match tool {
    :marks => {
      toggle(edit scene.cues[cue].marks, place)
      scene.scenery.retain(it => it != place)
    }
    :entrances => {
      if scene.entrances.size >= max_actors and not scene.entrances.has(place) { return }
      toggle(edit scene.entrances, place)
      scene.scenery.retain(it => it != place)
    }
    :scenery => toggle(edit scene.scenery, place)
  }
}

fn toggle(edit squares: List<Square>, place: Square) {
  if squares.has(place) { squares.retain(it => it != place) } else { squares.push(place) }
}

// Drops whatever an edit has left off the stage or under scenery.
pub fn tidied(scene: Scene) -> Scene {
  Scene {
    ..scene,
    scenery: scene.scenery.filter(it => scene.contains(it)),
    entrances: scene.entrances.filter(it => scene.is_open(it)),
    cues: scene.cues.map(cue => Cue { ..cue, marks: cue.marks.filter(it => scene.is_open(it)) }),
  }
}

// The new cue comes three beats after the last, or else on the latest beat that's free.
pub fn add_cue(edit scene: Scene) {
  var beat: CueBeat = min(scene.last_beat() + 3, max_beat)
  while scene.cue_on(beat) is not none { beat -= 1 }
  scene.cues.push(Cue { name: "A new cue", beat, marks: [] })
}

// Finds the plainest reasons that a cue can't be hit. One that passes may still be impossible.
pub fn warning(scene: Scene, cue: Cue) -> Text? {
  most = scene.entrances.size * if cue.beat < 2 { 1 } else { 2 }
  if cue.marks.size > most {
    return "“{cue.name}” has {cue.marks.size} marks, and the cast can only fill {most} on that beat."
  }

  in_reach = squares_in_reach(scene, cue.beat)
  too_far = cue.marks.filter(mark => not in_reach.has(mark))
  if too_far.is_empty() { return none }
  "Nobody can reach {names_of(too_far)} by beat {cue.beat}."
}

fn squares_in_reach(scene: Scene, beats: Int) -> List<Square> {
  var reached = copy scene.entrances
  for _ in 0..beats {
    for place in reached.flat_map(it => it.neighbors()) {
      if scene.is_open(place) and not reached.has(place) { reached.push(place) }
    }
  }

  reached
}
