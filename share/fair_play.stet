// What has to be true of any performance, however it came about. The store holds every saved run to
// this, so it's written without the code that decides on a step.
part of performance

pub fn Performance.is_fair(self) -> Bool {
  claim result
    == ((every track in @tracks { can_be_walked(track, @scene) })
      and every later in 0..@tracks.size {
        every earlier in 0..later { keep_apart(@tracks[earlier], @tracks[later]) }
      })

  for actor, track in @tracks {
    if not can_be_walked(track, @scene) { return false }
    if not @tracks[..actor].all(earlier => keep_apart(earlier, track)) { return false }
  }

  true
}

// Whether the track stays on open floor, and goes a step at a time.
pub fn can_be_walked(track: [Square], scene: Scene) -> Bool {
  claim result
    == ((every square in track { scene.is_open(square) })
      and every beat in 1..track.size { track[beat].is_a_step_from(track[beat - 1]) })

  for beat in 1..track.size {
    if not track[beat].is_a_step_from(track[beat - 1]) { return false }
  }

  track.all(square => scene.is_open(square))
}

// Whether two actors have never shared a square, and neither is more than a step ahead.
fn keep_apart(one: Track, other: Track) -> Bool {
  claim result
    == (other.size - 1 <= one.size <= other.size + 1
      and end_of(one) != end_of(other)
      and every beat in 0..min(one.size, other.size) { one[beat] != other[beat] })

  for beat in 0..min(one.size, other.size) {
    if one[beat] == other[beat] { return false }
  }

  (one.size - other.size).abs() <= 1 and end_of(one) != end_of(other)
}

// Whether every step of the earlier performance is still there, in the same scene.
pub fn Performance.continues(self, earlier: Performance) -> Bool {
  claim result
    == (@scene == earlier.scene
      and @tracks.size == earlier.tracks.size
      and every actor, track in earlier.tracks { begins_with(@tracks[actor], track) })

  if @scene != earlier.scene or @tracks.size != earlier.tracks.size { return false }
  for actor, track in earlier.tracks {
    if not begins_with(@tracks[actor], track) { return false }
  }

  true
}

pub fn begins_with(track: [Square], beginning: [Square]) -> Bool {
  claim result == (every beat, square in beginning { track.get(beat) == square })

  beginning.size <= track.size and track[..beginning.size] == beginning
}

// Whatever the others have done, an actor who is due to step has a step that won't be refused.
pub proof fn nobody_is_ever_stuck(current: Performance, actor: Size) {
  require current.is_fair() and not current.is_finished()
  require actor < current.tracks.size and not current.has_stepped(actor)

  spec track = current.tracks[actor]
  claim current.refusal(actor, track.size, end_of(track)) is none
}
