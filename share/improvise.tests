test "an improvised scene is ready to play, and every cue can be hit" (
  actors: ActorCount,
  level: Level,
  seed: Int,
) {
  Improvised { scene: made, book } = from_seed(actors, level, seed)
  expect made.problem() is none and made.entrances.size == actors

  var replay = Performance(made, actors)
  for beat in 1..=made.last_beat() {
    for actor, track in book.tracks { replay.step(actor, beat, track[beat]) }
  }

  expect replay.score() == made.cues.size
  expect book.wins(made)
}

test "an improvised scene can't be won without shadows" (
  actors: ActorCount,
  level: Level,
  seed: Int,
) {
  expect from_seed(actors, level, seed).scene.cues.any(cue => cue.marks.size > actors)
}
