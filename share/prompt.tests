import ./performance { can_be_walked, Track }
import ./prompt_book { Moves, wandering }
import ./samples { book_of, cue_of, duet, duet_book, duet_with }
import ./scene { Scene }
import ./square { at, squares }

fn lines(solution: Performance, cue: Cue) -> List<Text> {
  Prompt(solution, cue).fillers.map(it => "{it.mark.name()}: {it.who(["Ann", "Bo"])}")
}

test "a prompt names who fills each mark, in the cue's order" {
  solution = duet_book().performed(duet())
  expect lines(solution, duet().cues[0]) == ["C1: Ann's shadow", "B2: Ann", "E2: Bo"]
  expect lines(solution, duet().cues[1]) == ["A1: Ann's shadow", "C1: Ann", "D2: Bo"]
}

test "an actor is named in place of a shadow, even an earlier actor's" {
  solution = book_of(["A1 B1 C1 B1 A1", "E1 D1 D1 C1 C1"]).performed(duet())
  expect lines(solution, cue_of("Both", 4, "C1")) == ["C1: Bo"]
}

// Lists the lines of both of the duet's cues that are too late after these steps.
fn late_lines(tracks: [Str]) -> List<Text> {
  var late = List<Text>()
  for cue in duet().running_order() {
    for filler in Prompt(duet_book().performed(duet()), cue).fillers {
      if filler.is_too_late(duet_with(tracks), cue.beat) {
        late.push("{cue.name} {filler.mark.name()}")
      }
    }
  }

  late
}

test "a line is too late once its actor can't do it, and only until its cue is played" {
  expect late_lines(["A1", "E1"]) == [] and late_lines(["A1 B1", "E1 D1"]) == []
  expect late_lines(["A1 A2", each("E1", "E1 D1")]) == ["Meet C1", "Bow C1"]
  expect late_lines(["A1 A2 A1", "E1 D1"]) == ["Meet C1", "Bow C1"]
  expect late_lines(["A1 A2 A1", "E1 D1 D2"]) == ["Bow C1"]
}

test "the way round scenery counts, and other actors don't" {
  across = Filler { mark: at("D2"), actor: 0, is_shadow: false }
  played = duet_with(["A1 A2 B2", "E1 E2 D2"])
  expect across.is_too_late(played, 5) and not across.is_too_late(played, 6)
}

// Tries every way for the actor to go on.
fn can_still_do(filler: Filler, scene: Scene, track: Track, beat: Int) -> Bool {
  if track.size > beat {
    return filler.mark == if filler.is_shadow { shadow_on(track, beat) } else { track.get(beat) }
  }

  for to in end_of(track).neighbors() + [end_of(track)] {
    if scene.is_open(to) and can_still_do(filler, scene, track + [to], beat) { return true }
  }

  false
}

test "a line is too late exactly when no way of going on would do it" (
  moves: Moves,
  is_shadow: Bool,
) {
  walled = Scene { ..duet(), scenery: squares("C2 B1") }
  var track = wandering("A2", moves)
  while not can_be_walked(track, walled) { _ = track.pop() }

  // The other actor hasn't stepped, so no cue has been played.
  played = Performance { scene: walled, tracks: [track, [at("E1")]] }
  for beat in 2..=5 {
    for mark in walled.squares() {
      filler = Filler { mark, actor: 0, is_shadow }
      expect filler.is_too_late(played, beat) == not can_still_do(filler, walled, track, beat)
    }
  }
}
