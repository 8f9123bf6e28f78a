// Makes up scenes. It walks imaginary actors round a stage, and then chalks the marks under them
// and their shadows, so there's always a way to hit every cue.
import random { Rng }
import ./performance { end_of, Performance }
import ./prompt_book { Book }
import ./scene { Columns, Cue, CueBeat, max_actors, Rows, Scene }
import ./square { Square }

pub type ActorCount = Int where 1 <= it <= max_actors, "Choose from 1 to 6 actors."

pub table Level | label: Str | columns: Columns | rows: Rows | scenery_count: Size {
  gentle        | "Gentle"   | 5                | 4          | 1
  tricky        | "Tricky"   | 6                | 5          | 3
  fiendish      | "Fiendish" | 7                | 5          | 5
}

table cue_beats(level: Level) -> List<CueBeat> {
  :gentle   => [3, 6, 9]
  :tricky   => [3, 6, 8, 11]
  :fiendish => [3, 5, 8, 11, 12, 15]
}

// There are more marks than actors, so that a cue can't be hit without a shadow.
fn marks_per_cue(level: Level, actors: ActorCount) -> Size {
  match level {
    :gentle => actors + 1
    :tricky => actors + actors / 2 + 1
    :fiendish => actors * 2
  }
}

const cue_names: List<Text> = [
  "The lamps are lit", "A knock at the door", "The letter arrives", "Thunder, far off",
  "The masks come off", "A toast", "The clock strikes", "The duel", "An unwelcome guest",
  "The last waltz", "Footsteps above", "The ghost walks", "A secret is told", "Snow begins to fall",
]

// The book is a way to win the scene.
pub data Improvised { scene: Scene, book: Book }

// A scene's seed gives its book too, so there are too many for an actor to try them all.
const seed_count = 1 << 62

pub fn at_random(actors: ActorCount, level: Level) -> Improvised {
  from_seed(actors, level, Random.below(seed_count))
}

pub fn from_seed(actors: ActorCount, level: Level, seed: Int) -> Improvised {
  var rng = random.new(seed)
  var walk = Performance(unmarked_scene(actors, level, edit rng), actors)
  for beat in 1..=walk.scene.last_beat() {
    for actor in 0..actors { wander(edit walk, actor, beat, edit rng) }
  }

  for index in 0..walk.scene.cues.size {
    filled = walk.scene.squares().filter(it => walk.is_filled(it, walk.scene.cues[index].beat))
    marks = rng.sample(filled, min(filled.size, marks_per_cue(level, actors)))
    walk.scene.cues[index].marks = marks.sorted_by(mark => mark.name())
  }

  Improvised { scene: walk.scene, book: Book.of(walk) }
}

// The scenery stays off the edge, where the entrances are, so nobody starts walled in.
fn unmarked_scene(actors: ActorCount, level: Level, edit rng: Rng) -> Scene {
  var made = Scene {
    columns: level.columns,
    rows: level.rows,
    scenery: [],
    entrances: [],
    cues: [],
  }

  made.entrances = rng.sample(made.squares().filter(it => is_on_edge(it, level)), actors)
  made.scenery =
    rng.sample(made.squares().filter(it => not is_on_edge(it, level)), level.scenery_count)
  beats = cue_beats(level)
  for index, name in rng.sample(cue_names, beats.size) {
    made.cues.push(Cue { name, beat: beats[index], marks: [] })
  }

  made
}

fn is_on_edge(place: Square, level: Level) -> Bool {
  not (0 < place.column < level.columns - 1 and 0 < place.row < level.rows - 1)
}

// Steps away from the shadows if it can, which leaves more squares to put marks on.
fn wander(edit walk: Performance, actor: Size, beat: Size, edit rng: Rng) {
  here = end_of(walk.tracks[actor])
  allowed = here.neighbors().filter(to => walk.refusal(actor, beat, to) is none)
  in_the_light = allowed.filter(to => not walk.is_filled(to, beat))
  chosen = rng.choice(in_the_light) else rng.choice(allowed) else here
  walk.step(actor, beat, chosen) catch _ { panic("an actor can always stand still") }
}
