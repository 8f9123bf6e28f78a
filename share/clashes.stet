// Warns of routes that can't all be played. `expected` is always a forecast, so each of its tracks
// reaches the scene's last beat.
part of forecast

pub type ClashKind = collision(one: Size, other: Size, place: Square) | deadlock(stuck: List<Size>)
pub data Clash { beat: Int, kind: ClashKind }

// `cast` has each actor's name.
pub fn Clash.message(self, cast: [Text]) -> Text {
  named = cast.map(name => bidi.isolated_name(name))
  match @kind {
    :collision(one, other, place) =>
      "{named[one]} and {named[other]} would collide at {place.name()} on beat {@beat}."
    :deadlock(stuck) => {
      (names, last) = (stuck.map(actor => named[actor]), stuck.size - 1)
      "{names[..last].join(", ")} and {names[last]} would be waiting for each other on beat {@beat}."
    }
  }
}

// Finds the first beat on which two actors would need the same square, or on which some would all
// be waiting for each other, as when two swap places or four go round in a ring.
pub fn first_clash(expected: Performance) -> Clash? {
  spec tracks = expected.tracks
  spec last_beat = expected.scene.last_beat()
  require expected.is_finished()
  claim if result is some(clash) {
    1 <= clash.beat <= last_beat and not is_clear(tracks, clash.beat) and clash.is_true_of(tracks)
  }

  claim every beat in 1..(result?.beat else (last_beat + 1)) { is_clear(tracks, beat) }

  for beat in 1..=expected.scene.last_beat() {
    if clash_on(expected.tracks, beat) is some(clash) { return clash }
  }

  none
}

// A company that isn't warned never gets stuck. However far they've followed their routes,
// someone's next step will be accepted.
pub proof fn routes_with_no_warning_can_be_played(expected: Performance, so_far: Performance) {
  require expected.is_finished() and first_clash(expected) is none
  require every track in expected.tracks { can_be_walked(track, expected.scene) }
  require expected.continues(so_far) and so_far.is_fair() and not so_far.is_finished()

  spec beat = so_far.beat() + 1
  claim any actor in so_far.actors_due() {
    so_far.refusal(actor, beat, expected.tracks[actor][beat]) is none
  }

  prove is_clear(expected.tracks, beat)
  prove not so_far.actors_due().is_empty()
  prove not is_deadlocked(so_far.actors_due(), expected.tracks, beat)
  prove every actor, track in so_far.tracks {
    track.size == (if so_far.actors_due().has(actor) { beat } else { beat + 1 })
      and end_of(track) == expected.tracks[actor][track.size - 1]
  }

  // Whoever isn't waiting for another of them can go.
  prove every actor in so_far.actors_due() {
    so_far.refusal(actor, beat, expected.tracks[actor][beat]) is none
      or any other in so_far.actors_due() { waits_for(actor, other, expected.tracks, beat) }
  }
}

// What the warning tells the company would really happen.
spec fn Clash.is_true_of(self, tracks: [Track]) -> Bool {
  require @beat >= 1 and every track in tracks { @beat < track.size }

  match @kind {
    :collision(one, other, place) =>
      one < other < tracks.size and tracks[one][@beat] == place and tracks[other][@beat] == place
    :deadlock(stuck) => are_apart(tracks, @beat)
      and stuck.size >= 2
      and is_deadlocked(stuck, tracks, @beat)
      and has_every_deadlock(stuck, tracks, @beat)
      and is_in_cast_order(stuck)
  }
}

spec fn is_in_cast_order(actors: [Size]) -> Bool {
  every later, actor in actors {
    every earlier in 0..later { actors[earlier] < actor }
  }
}

// Nobody needs the same square as another, and no group is deadlocked.
spec fn is_clear(tracks: [Track], beat: Int) -> Bool {
  require beat >= 1 and every track in tracks { beat < track.size }

  are_apart(tracks, beat)
    and every group: List<Size> { group.is_empty() or not is_deadlocked(group, tracks, beat) }
}

spec fn are_apart(tracks: [Track], beat: Int) -> Bool {
  require beat >= 1 and every track in tracks { beat < track.size }

  every later, track in tracks {
    every earlier in 0..later { tracks[earlier][beat] != track[beat] }
  }
}

// Each of the group needs a square that another of them has to step off first.
spec fn is_deadlocked(group: [Size], tracks: [Track], beat: Int) -> Bool {
  require beat >= 1 and every track in tracks { beat < track.size }

  (every actor in group { actor < tracks.size }) and every actor in group {
    any other in group {
      other != actor and tracks[actor][beat] == tracks[other][beat - 1]
    }
  }
}

fn clash_on(tracks: [Track], beat: Int) -> Clash? {
  proved require beat >= 1 and every track in tracks { beat < track.size }
  claim (result is none) == is_clear(tracks, beat)
  claim if result is some(clash) { clash.beat == beat and clash.is_true_of(tracks) }

  for later, one in tracks {
    for earlier, other in tracks[..later] {
      if one[beat] == other[beat] {
        return Clash { beat, kind: :collision(earlier, later, other[beat]) }
      }
    }
  }

  stuck = deadlocked_actors(tracks, beat)
  if stuck.is_empty() { none } else { Clash { beat, kind: :deadlock(stuck) } }
}

// Lets everyone step who has nobody to wait for, until those who are left never can.
fn deadlocked_actors(tracks: [Track], beat: Int) -> List<Size> {
  proved require beat >= 1 and every track in tracks { beat < track.size }
  claim is_deadlocked(result, tracks, beat)
  claim has_every_deadlock(result, tracks, beat)
  claim is_in_cast_order(result)

  var waiting: List<Size> = List.filled_by(tracks.size, actor => actor)
  prove every actor in 0..tracks.size { waiting[actor] == actor and waiting.has(actor) }
  loop {
    invariant has_every_deadlock(waiting, tracks, beat) and is_in_cast_order(waiting)
    invariant every actor in waiting { actor < tracks.size }

    left = waiting.filter(actor => waiting.any(other => waits_for(actor, other, tracks, beat)))
    if left.size == waiting.size { return waiting }
    waiting = left
  }
}

spec fn has_every_deadlock(actors: [Size], tracks: [Track], beat: Int) -> Bool {
  require beat >= 1 and every track in tracks { beat < track.size }

  every group: List<Size> {
    if is_deadlocked(group, tracks, beat) {
      every actor in group { actors.has(actor) }
    }
  }
}

fn waits_for(actor: Size, other: Size, tracks: [Track], beat: Int) -> Bool {
  other != actor and tracks[actor][beat] == tracks[other][beat - 1]
}
