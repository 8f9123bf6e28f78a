// Previews the rest of a run. An actor's route is their track, followed by the steps that they've
// only pencilled in. It claims no square, and can be rubbed out.
part clashes

import ./bidi
import ./performance { begins_with, can_be_walked, end_of, Performance, shadow_on, Track }
import ./scene { Cue }
import ./square { Square }

// A route stops fitting once its actor has gone another way.
pub fn fits(route: Track, played: Performance, actor: Size) -> Bool {
  claim result
    == (route.size - 1 <= played.scene.last_beat()
      and (every beat, place in played.tracks[actor] { route.get(beat) == place })
      and can_be_walked(route, played.scene))

  route.size <= played.scene.last_beat() + 1
    and begins_with(route, played.tracks[actor])
    and can_be_walked(route, played.scene)
}

// How the run would go if everyone followed their route, and then stood still.
pub fn following(routes: [Track], played: Performance) -> Performance {
  claim result.scene == played.scene and result.tracks.size == routes.size
  claim every actor, route in routes {
    result.tracks[actor].size == max(route.size, played.scene.last_beat() + 1)
      and keeps_to(result.tracks[actor], route)
  }

  last_beat = played.scene.last_beat()
  Performance { scene: played.scene, tracks: routes.map(route => held_through(last_beat, route)) }
}

// Whether the track follows the route, and stays put where that ends.
spec fn keeps_to(track: Track, route: Track) -> Bool {
  every beat, place in track { place == route[min(beat, route.size - 1)] }
}

fn held_through(beat: Int, take route: Track) -> Track {
  while route.size <= beat { route.push(end_of(route)) }
  route
}

pub fn filled_marks(expected: Performance, cue: Cue) -> List<Square> {
  cue.marks.filter(mark => expected.is_filled(mark, cue.beat))
}

// If everyone does keep to their route, each shadow falls where the preview showed it.
pub proof fn shadows_fall_as_previewed(routes: [Track], played: Performance, later: Performance) {
  require later.tracks.size == routes.size
  require every actor, route in routes { keeps_to(later.tracks[actor], route) }

  spec expected = following(routes, played)
  claim every actor, track in later.tracks {
    every beat in 0..min(track.size, played.scene.last_beat() + 1) {
      shadow_on(track, beat) == shadow_on(expected.tracks[actor], beat)
    }
  }
}

// A cue is then hit exactly when the preview had all of its marks filled.
pub proof fn cues_go_as_previewed(
  routes: [Track],
  played: Performance,
  later: Performance,
  cue: Cue,
) {
  require later.tracks.size == routes.size
  require every actor, route in routes { keeps_to(later.tracks[actor], route) }
  require played.scene.cues.has(cue) and later.is_played(cue.beat)

  spec filled = filled_marks(following(routes, played), cue)
  claim every mark: Square {
    filled.has(mark) == (cue.marks.has(mark) and later.is_filled(mark, cue.beat))
  }

  claim (later.verdict(cue) is :hit) == (filled.size == cue.marks.size)
}
