// Previews the rest of a run. An actor's route is their track, followed by the steps that they've
// only pencilled in. It claims no square, and can be rubbed out.
import ./performance { begins_with, can_be_walked, end_of, Performance, Track }
import ./scene { Cue }
import ./square { Square }

// A route stops fitting once its actor has gone another way.
pub fn fits(route: Track, played: Performance, actor: Size) -> Bool {
  route.size <= played.scene.last_beat() + 1
    and begins_with(route, played.tracks[actor])
    and can_be_walked(route, played.scene)
}

// How the run would go if everyone followed their route, and then stood still.
pub fn following(routes: [Track], played: Performance) -> Performance {
  last_beat = played.scene.last_beat()
  Performance { scene: played.scene, tracks: routes.map(route => held_through(last_beat, route)) }
}

fn held_through(beat: Int, take route: Track) -> Track {
  while route.size <= beat { route.push(end_of(route)) }
  route
}

pub fn filled_marks(expected: Performance, cue: Cue) -> List<Square> {
  cue.marks.filter(mark => expected.is_filled(mark, cue.beat))
}

pub data Clash { beat: Int, actors: (Size, Size), place: Square }

// Finds the first beat on which two actors would need the same square, or would swap places.
pub fn first_clash(expected: Performance) -> Clash? {
  for beat in 1..=expected.scene.last_beat() {
    for later, one in expected.tracks {
      for earlier, other in expected.tracks[..later] {
        is_swap = one[beat] == other[beat - 1] and other[beat] == one[beat - 1]
        if one[beat] == other[beat] or is_swap {
          return Clash { beat, actors: (earlier, later), place: other[beat] }
        }
      }
    }
  }

  none
}
