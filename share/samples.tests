// The scene that most tests play, with steps and books that win it or lose it.
import ./performance { Performance, Track }
import ./prompt_book { Book }
import ./scene { Cue, CueBeat, Scene }
import ./square { squares }

// ## Scenes

pub fn cue_of(name: Str, beat: CueBeat, marks: Str) -> Cue {
  Cue { name, beat, marks: squares(marks) }
}

// The scene of the show "Dusk". Its cues are out of order, as a director may leave them.
//
//       A B C D E
//     1 1 . . . 2
//     2 . . # . .
//     3 . . . . .
pub fn duet() -> Scene {
  Scene {
    columns: 5,
    rows: 3,
    scenery: squares("C2"),
    entrances: squares("A1 E1"),
    cues: [cue_of("Bow", 4, "C1 B2 E2"), cue_of("Meet", 2, "A1 C1 D2")],
  }
}

// The duet with a second piece of scenery, so that each of its lists has an order.
pub fn cluttered_duet() -> Scene { Scene { ..duet(), scenery: squares("C2 A3") } }

pub type Listed = scenery | marks | cues

// The cluttered duet, with one kind of list in another order.
pub fn reordered(listed: Listed) -> Scene {
  var same = cluttered_duet()
  match listed {
    :scenery => same.scenery.reverse()
    :marks => for edit cue in same.cues { cue.marks.reverse() }
    :cues => same.cues.reverse()
  }

  same
}

// ## Steps
// Ann and Bo take these by turns, and two spaces end a beat.

// These hit "Meet", and leave "Bow" a step away.
pub const up_to_the_bow = "B1 E2  C1 D2  B1 E2"

pub const winning_steps = "{up_to_the_bow}  B2 E2"

// Ann goes to A1 in place of B2, and so misses "Bow".
pub const losing_steps = "{up_to_the_bow}  A1 E2"

// Bo goes by D1 in place of E2.
pub const other_winning_steps = "B1 D1  C1 D2  B1 E2  B2 E2"

// A performance of the duet with any tracks at all.
pub fn duet_with(tracks: [Str]) -> Performance {
  Performance { scene: duet(), tracks: tracks.map(names => Track.of(squares(names)) else never) }
}

// ## Books

pub fn book_of(tracks: [Str]) -> Book { Book { tracks: duet_with(tracks).tracks } }

// It doesn't ask the game whether the steps can be taken.
fn book_by_turns(steps: Str) -> Book {
  var book = book_of(["A1", "E1"])
  for turn, to in squares(steps) { book.tracks[turn % 2].push(to) }
  book
}

// The book that most tests use.
pub fn duet_book() -> Book { book_by_turns(winning_steps) }

pub fn other_book() -> Book { book_by_turns(other_winning_steps) }

pub fn losing_book() -> Book { book_by_turns(losing_steps) }

// It fills every mark, but Bo's first step is a diagonal.
pub fn leaping_book() -> Book { book_by_turns("B1 D2  C1 D2  B1 E2  B2 E2") }

// It wins, though it leaves out Bo's last beat of standing still.
pub fn short_book() -> Book { book_by_turns("{up_to_the_bow}  B2") }

// It wins once there's a third entrance, on A3.
pub fn trio_book() -> Book { Book { tracks: duet_book().tracks + [squares("A3")] } }
