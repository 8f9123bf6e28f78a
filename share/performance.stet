// The rules of the game. The server plays by them, and the page uses them for its previews.
part fair_play

import ./bidi
import ./scene { Cue, Scene }
import ./square { Square }

pub const shadow_delay = 2

// Where one actor stands on each beat, beginning with their entrance on beat 0.
pub type Track = List<Square> where not it.is_empty()

// An actor is known by their index in `tracks`. Those who have committed a step for the coming beat
// have a longer track than those who haven't.
pub data Performance { scene: Scene, tracks: List<Track> }

pub fn Performance.new(scene: Scene, actor_count: Size) -> Performance {
  require actor_count <= scene.entrances.size
  claim result.scene == scene and result.tracks.size == actor_count
  claim every actor, track in result.tracks { track == [scene.entrances[actor]] }
  claim if scene.problem() is none { result.is_fair() }

  Performance { scene, tracks: scene.entrances[..actor_count].map(start_track) }
}

fn start_track(entrance: Square) -> Track { [entrance] }

// ## Beats

// The latest beat that has been played.
pub fn Performance.beat(self) -> Int {
  claim @tracks.is_empty() or (@is_played(result) and not @is_played(result + 1))

  (@tracks.map(track => track.size).min() else 1) - 1
}

pub fn Performance.is_played(self, beat: Int) -> Bool {
  claim result == (every track in @tracks { beat < track.size })

  @tracks.all(track => beat < track.size)
}

pub fn Performance.is_finished(self) -> Bool { @is_played(@scene.last_beat()) }

pub fn Performance.has_stepped(self, actor: Size) -> Bool {
  claim result == (any other in @tracks { other.size < @tracks[actor].size })

  not @is_played(@tracks[actor].size - 1)
}

// The actors whom the coming beat is waiting for.
pub fn Performance.actors_due(self) -> List<Size> {
  claim every actor: Size {
    result.has(actor) == (actor < @tracks.size and not @has_stepped(actor))
  }

  var due = List<Size>()
  for actor in 0..@tracks.size {
    if not @has_stepped(actor) { due.push(actor) }
  }

  due
}

// ## Shadows and cues

pub fn shadow_on(track: [Square], beat: Int) -> Square? {
  claim if 2 <= beat < track.size + 2 { result == track[beat - 2] } else { result is none }

  if beat < shadow_delay { none } else { track.get(beat - shadow_delay) }
}

pub fn Performance.is_filled(self, mark: Square, beat: Int) -> Bool {
  @tracks.any(track => track.get(beat) == mark or shadow_on(track, beat) == mark)
}

pub type Verdict = to_come | hit | missed

pub fn Performance.verdict(self, cue: Cue) -> Verdict {
  spec beat = cue.beat
  claim (result is :to_come) == (any track in @tracks { track.size <= beat })
  claim if result is not :to_come {
    (result is :hit) == (every mark in cue.marks {
      any track in @tracks {
        track[beat] == mark or (beat >= 2 and track[beat - 2] == mark)
      }
    })
  }

  if not @is_played(cue.beat) { return :to_come }
  if cue.marks.all(mark => @is_filled(mark, cue.beat)) { :hit } else { :missed }
}

pub fn Performance.score(self) -> Int {
  claim result == @scene.cues.filter(cue => @verdict(cue) is :hit).size

  @scene.cues.count(cue => @verdict(cue) is :hit)
}

pub fn Performance.is_won(self) -> Bool {
  claim result == (@score() == @scene.cues.size)

  @scene.cues.all(cue => @verdict(cue) is :hit)
}

// ## Steps

// A square is `claimed` by an actor who has stepped there for the coming beat, and `occupied` by
// one who is standing there and hasn't stepped yet.
pub type Refusal =
  | finished
  | already_stepped
  | too_early
  | too_far
  | not_open
  | claimed(actor: Size)
  | occupied(actor: Size)

pub fn end_of(track: Track) -> Square {
  claim track.last() == result

  track[track.size - 1]
}

// Says why an actor can't step to this square on this beat, or returns none if they can.
pub fn Performance.refusal(self, actor: Size, beat: Size, to: Square) -> Refusal? {
  track = @tracks[actor]
  if beat < track.size { return :already_stepped }
  if @is_finished() { return :finished }
  if not @is_played(beat - 1) { return :too_early }
  if not @scene.is_open(to) { return :not_open }
  if not to.is_a_step_from(end_of(track)) { return :too_far }
  for other, theirs in @tracks {
    if other != actor and end_of(theirs) == to {
      return if theirs.size > beat { :claimed(other) } else { :occupied(other) }
    }
  }

  none
}

// The step names its beat, so that one which arrives late or twice isn't taken for the next.
pub fn Performance.step(edit self, actor: Size, beat: Size, to: Square) {
  spec track = old @tracks[actor]
  spec is_due = beat == track.size and old @is_played(beat - 1) and not old @is_finished()
  spec is_free = every other in 0..old @tracks.size {
    other == actor or end_of(old @tracks[other]) != to
  }

  claim succeeds
    == (is_due and is_free and old @scene.is_open(to) and to.is_a_step_from(end_of(track)))
  claim if fails { identical(self, old self) } else { @tracks[actor] == track + [to] }
  claim if old @is_fair() { @is_fair() }
  claim @scene == old @scene and @tracks.size == old @tracks.size
  claim every other in 0..@tracks.size { other == actor or @tracks[other] == old @tracks[other] }

  if @refusal(actor, beat, to) is some(refusal) { fail refusal }
  @tracks[actor].push(to)
}

// Plays the coming beat, on which those who haven't stepped stand still.
pub fn Performance.call_beat(edit self) {
  claim @scene == old @scene and @tracks.size == old @tracks.size
  claim every actor, track in old @tracks {
    @tracks[actor] == if old @has_stepped(actor) { track } else { track + [end_of(track)] }
  }

  claim if old @is_fair() { @is_fair() }

  coming = @beat() + 1
  @tracks = @tracks.map(track => held_for(track, coming))
}

fn held_for(take track: Track, beat: Int) -> Track {
  if track.size == beat { track.push(end_of(track)) }
  track
}

// `cast` has each actor's name.
pub fn Refusal.message(self, to: Square, cast: [Text]) -> Text {
  match self {
    :finished => "The curtain has already come down."
    :already_stepped => "Your step for that beat has been taken, and it's final."
    :too_early => "Wait for the others to step first."
    :too_far => "{to.name()} is too far. A step is one square up, down, left or right."
    :not_open => "There's no room to stand on {to.name()}."
    :claimed(actor) =>
      "{bidi.isolated_name(cast[actor])} has just claimed {to.name()}. Choose another square."
    :occupied(actor) =>
      "{bidi.isolated_name(cast[actor])} is still on {to.name()}, and has to step off it first."
  }
}
