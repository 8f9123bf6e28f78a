import ./performance { end_of }
import ./samples {
  book_of, cue_of, duet, duet_book, leaping_book, losing_book, short_book, trio_book,
}
import ./square { at, Direction, squares }

fn fitted_after(change: fn(edit Scene)) -> Book? {
  var changed = duet()
  change(edit changed)
  duet_book().fitted_to(changed)
}

test "a book has to hit every cue, a step at a time, from the first entrances in order" {
  expect duet_book().wins(duet())
  expect not losing_book().wins(duet())
  expect not leaping_book().wins(duet())
  expect not Book { tracks: duet_book().tracks.reversed() }.wins(duet())
  expect not trio_book().wins(duet())
  expect not Book { tracks: [] }.wins(duet())
}

test "each actor stands still where their steps end" {
  expect short_book().wins(duet())
  expect fitted_after(it => it.cues.push(cue_of("Hold", 6, "B2"))) == duet_book()
}

test "a book's actors may follow each other, but not meet, swap or go round a ring" {
  ring = Scene { ..duet(), entrances: squares("A1 B1 B2 A2"), cues: [cue_of("Go", 1, "B1")] }
  expect book_of(["A1 B1", "B1 B2", "B2 A2"]).wins(ring)
  expect not book_of(["A1 B1", "B1"]).wins(ring)
  expect not book_of(["A1 B1", "B1 A1"]).wins(ring)
  expect not book_of(["A1 B1", "B1 B2", "B2 A2", "A2 A1"]).wins(ring)
}

test "a book fits an edited scene exactly when it still wins" {
  expect fitted_after(it => { it.cues[0].name = "Curtsy" }) == duet_book()
  expect fitted_after(it => it.scenery.push(at("A3"))) == duet_book()
  expect fitted_after(it => it.entrances.push(at("A3"))) == duet_book()
  expect fitted_after(it => it.scenery.push(at("B1"))) is none
  expect fitted_after(it => { it.cues[0].beat = 5 }) is none
  expect fitted_after(it => it.entrances.truncate(each(0, 1))) is none
}

test "steps past the last cue are dropped, so what's in their way doesn't matter" {
  expect fitted_after(it => {
    _ = it.cues.remove(0)
    it.scenery.push(at("B2"))
  }) == book_of(["A1 B1 C1", "E1 E2 D2"])
}

// ## A plain model

// Plays the book through the game's own steps, in whatever order they're accepted.
fn can_be_played_to_an_ovation(book: Book, scene: Scene) -> Bool {
  var played = Performance(scene, book.tracks.size)
  for beat in 1..=scene.last_beat() {
    for _ in book.tracks {
      for actor, track in book.tracks {
        played.step(actor, beat, track.get(beat) else end_of(track)) catch _ {}
      }
    }
  }

  played.score() == scene.cues.size
}

// None is a beat of standing still.
pub type Moves = List<Direction?> where it.size <= 4

pub fn wandering(entrance: Str, moves: Moves) -> Track {
  var track: Track = [at(entrance)]
  for move in moves {
    here = end_of(track)
    track.push(if move is some(direction) { here.toward(direction) else here } else { here })
  }

  track
}

test "a book fits exactly when the game lets it be played to an ovation" (
  ann: Moves,
  bo: Moves,
  cy: Moves,
) {
  book = Book { tracks: [wandering("A1", ann), wandering("B1", bo), wandering("A2", cy)] }
  for beat in 1..=4 {
    for mark in ["A1", "B1", "A2", "B2", "A1 B1"] {
      huddle = Scene { ..duet(), entrances: squares("A1 B1 A2"), cues: [cue_of("Go", beat, mark)] }
      expect (book.fitted_to(huddle) is not none) == can_be_played_to_an_ovation(book, huddle)
    }
  }
}
