import ./prompt_book { Book }

test "an improvised scene is ready to play, and every cue can be hit" (
  actors: ActorCount,
  level: Level,
  seed: Int,
) {
  solution = solved_scene(actors, level, seed)
  made = new_scene(actors, level, seed)
  expect made.problem() is none and made.entrances.size == actors

  var replay = Performance(made, actors)
  for beat in 1..=made.last_beat() {
    for actor, track in solution.tracks { replay.step(actor, beat, track[beat]) }
  }

  expect replay.score() == made.cues.size
  expect Book { tracks: solution.tracks }.wins(made)
}

test "an improvised scene can't be won without shadows" (
  actors: ActorCount,
  level: Level,
  seed: Int,
) {
  expect new_scene(actors, level, seed).cues.any(cue => cue.marks.size > actors)
}
