// A prompt book is a way to win a scene. The server judges one by these rules, and the editor uses
// them for its warning.
import ./forecast
import ./performance { can_be_walked, Performance, Track }
import ./scene { Scene }

// Has a track for each actor, from the first entrances in order.
pub data Book { tracks: List<Track> }

pub fn Book.of(played: Performance) -> Book { Book { tracks: played.tracks } }

// How the scene goes if everyone follows the book, and stands still where it ends.
pub fn Book.performed(self, scene: Scene) -> Performance {
  forecast.following(@tracks, Performance { scene, tracks: @tracks })
}

// Whether the book keeps the stage's rules, hits every cue and has no steps past the last.
pub fn Book.wins(self, scene: Scene) -> Bool {
  spec played = @performed(scene)
  claim result
    == (1 <= @tracks.size <= scene.entrances.size
      and (every actor, track in @tracks {
        track[0] == scene.entrances[actor] and track.size - 1 <= scene.last_beat()
      })
      and (every track in played.tracks { can_be_walked(track, scene) })
      and forecast.first_clash(played) is none
      and every cue in scene.cues { played.verdict(cue) is :hit })

  if @tracks.is_empty() { return false }
  for actor, track in @tracks {
    if scene.entrances.get(actor) != track[0] or track.size > scene.last_beat() + 1 { return false }
  }

  expected = @performed(scene)
  expected.tracks.all(track => can_be_walked(track, scene))
    and forecast.first_clash(expected) is none
    and scene.cues.all(cue => expected.verdict(cue) is :hit)
}

// What "Can be won" promises, in terms of the game's own steps. A run of that many actors opens on
// the book. However far they've followed it, someone's next step in it is accepted, until the run
// ends with every cue hit.
pub proof fn a_winning_book_opens_a_run(book: Book, scene: Scene) {
  require book.wins(scene)
  claim scene.casting_problem(book.tracks.size) is none
  claim book.performed(scene).continues(Performance(scene, book.tracks.size))
}

pub proof fn following_a_book_wins(book: Book, so_far: Performance) {
  spec expected = book.performed(so_far.scene)

  require book.wins(so_far.scene) and expected.continues(so_far) and so_far.is_fair()

  spec beat = so_far.beat() + 1
  claim if so_far.is_finished() {
    every cue in so_far.scene.cues { so_far.verdict(cue) is :hit }
  } else {
    any actor in so_far.actors_due() {
      so_far.refusal(actor, beat, expected.tracks[actor][beat]) is none
    }
  }

  if not so_far.is_finished() {
    forecast.routes_with_no_warning_can_be_played(expected, so_far)
  }
}

// Two scenes never count as the same if some steps would win just one of them.
pub proof fn same_scenes_are_won_alike(book: Book, one: Scene, other: Scene) {
  require one.is_same_as(other)
  claim book.wins(one) == book.wins(other)
}

// Drops the steps past the last cue, and returns what's left if it wins.
pub fn Book.fitted_to(self, scene: Scene) -> Book? {
  claim if @wins(scene) { result == self }
  claim if result is some(kept) {
    kept.wins(scene) and kept.tracks.size == @tracks.size and every actor, track in @tracks {
      kept.tracks[actor] == track[..min(track.size, scene.last_beat() + 1)]
    }
  }

  last_beat = scene.last_beat()
  cut = Book { tracks: @tracks.map(track => cut_after(last_beat, track)) }
  if cut.wins(scene) { cut } else { none }
}

fn cut_after(beat: Size, track: Track) -> Track { track[..min(track.size, beat + 1)] }
