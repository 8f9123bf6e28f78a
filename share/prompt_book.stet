// A prompt book is a way to win a scene. The server judges one by these rules, and the editor uses
// them for its warning.
import ./forecast
import ./performance { can_be_walked, Performance, Track }
import ./scene { Scene }

// Has a track for each actor, from the first entrances in order.
pub data Book { tracks: List<Track> }

// How the scene goes if everyone follows the book, and stands still where it ends.
pub fn Book.performed(self, scene: Scene) -> Performance {
  forecast.following(@tracks, Performance { scene, tracks: @tracks })
}

// Whether the book keeps the stage's rules, hits every cue and has no steps past the last.
pub fn Book.wins(self, scene: Scene) -> Bool {
  if @tracks.is_empty() { return false }
  for actor, track in @tracks {
    if scene.entrances.get(actor) != track[0] or track.size > scene.last_beat() + 1 { return false }
  }

  expected = @performed(scene)
  expected.tracks.all(track => can_be_walked(track, scene))
    and forecast.first_clash(expected) is none
    and scene.cues.all(cue => expected.verdict(cue) is :hit)
}

// Drops the steps past the last cue, and returns what's left if it wins.
pub fn Book.fitted_to(self, scene: Scene) -> Book? {
  last_beat = scene.last_beat()
  cut = Book { tracks: @tracks.map(track => cut_after(last_beat, track)) }
  if cut.wins(scene) { cut } else { none }
}

fn cut_after(beat: Size, track: Track) -> Track { track[..min(track.size, beat + 1)] }
