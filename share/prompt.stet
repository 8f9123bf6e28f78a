// A prompt says who fills each of a cue's marks in the book, and gives away nothing else of it.
import ./bidi
import ./performance { end_of, Performance, shadow_delay, shadow_on, Track }
import ./scene { Cue, CueBeat }
import ./square { Square }

pub data Filler { mark: Square, actor: Size, is_shadow: Bool }

// A cue is known by its beat.
pub data Prompt { beat: CueBeat, fillers: List<Filler> }

// `solution` is a book's performance.
pub fn Prompt.new(solution: Performance, cue: Cue) -> Prompt {
  claim result.beat == cue.beat and result.fillers.size == cue.marks.size
  claim every index, filler in result.fillers {
    filler.mark == cue.marks[index] and filler.is_true_of(solution.tracks, cue.beat)
  }

  Prompt { beat: cue.beat, fillers: cue.marks.map(mark => filler_of(solution, mark, cue.beat)) }
}

// A shadow is only named where no actor stands.
spec fn Filler.is_true_of(self, tracks: [Track], beat: Int) -> Bool {
  @actor < tracks.size
    and if @is_shadow {
      beat >= 2
        and tracks[@actor].get(beat - 2) == @mark
        and every track in tracks { track.get(beat) != @mark }
    } else {
      tracks[@actor].get(beat) == @mark
    }
}

fn filler_of(solution: Performance, mark: Square, beat: CueBeat) -> Filler {
  if solution.tracks.find_where(track => track.get(beat) == mark) is some(actor) {
    return Filler { mark, actor, is_shadow: false }
  }

  actor = solution.tracks.find_where(track => shadow_on(track, beat) == mark)
    else panic("a book fills every mark")
  Filler { mark, actor, is_shadow: true }
}

// Returns none unless the cue has been prompted.
pub fn filler_on(mark: Square, cue: Cue, prompts: [Prompt]) -> Filler? {
  given = try prompts.first_where(it => it.beat == cue.beat)
  given.fillers.first_where(it => it.mark == mark)
}

// `cast` has each actor's name.
pub fn Filler.who(self, cast: [Text]) -> Text {
  name = bidi.isolated_name(cast[@actor])
  if @is_shadow { "{name}'s shadow" } else { name }
}

// Whether the cue is still to come, and the actor's committed steps leave them no way to do what
// this says, even with the stage to themselves.
pub fn Filler.is_too_late(self, played: Performance, cue_beat: CueBeat) -> Bool {
  if played.is_played(cue_beat) { return false }
  track = played.tracks[@actor]
  due = if @is_shadow { cue_beat - shadow_delay } else { cue_beat }
  if track.get(due) is some(stood_on) { return stood_on != @mark }
  not played.scene.in_reach([end_of(track)], due - (track.size - 1)).has(@mark)
}
