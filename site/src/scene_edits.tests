import ../../share/improvise { ActorCount, Level }
import ../../share/samples { cue_of, duet }
import ../../share/square { at, squares }

test "scenery replaces a mark or an entrance, and they replace it" {
  var edited = duet()
  apply(edit edited, :scenery, 0, at("A1"))
  apply(edit edited, each(:marks, :entrances), 0, at("C2"))
  expect edited.scenery == squares("A1") and edited.cues[1].marks == squares("C1 D2")
  expect edited.problem() is none
}

test "a new cue gets a free beat, even at the end of the longest scene" {
  var edited = Scene { ..duet(), cues: [cue_of("Late", 20, "A1")] }
  for _ in 0..3 { add_cue(edit edited) }
  expect edited.cues.map(cue => Int(cue.beat)) == [20, 23, 24, 22]
}

test "a cue is flagged if it has too many marks, or the way round the scenery is too long" {
  walled = Scene { ..duet(), entrances: squares("A1"), scenery: squares("B1 B2") }
  expect warning(walled, cue_of("Far", 5, "C1")) == "Nobody can reach C1 by beat 5."
  expect warning(walled, cue_of("Far", 6, "C1")) is none
  expect warning(walled, cue_of("Pair", 1, "A1 A2"))?.contains("can only fill 1") == true
  expect warning(walled, cue_of("Pair", 2, "A1 A2")) is none
}

test "a cue that can be hit is never flagged" (actors: ActorCount, level: Level, seed: Int) {
  solvable = improvise.from_seed(actors, level, seed).scene
  expect solvable.cues.all(cue => warning(solvable, cue) is none)
}
