import ./samples { cue_of, duet, duet_with }
import ./scene { Scene }
import ./square { at, Direction, names_of, squares }

fn expecting(routes: [Str]) -> Performance {
  following(duet_with(routes).tracks, duet_with(["A1", "E1"]))
}

test "an actor is expected to stay where their route ends, and their shadow to catch up" {
  expected = expecting(["A1 B1 C1", "E1"])
  expect expected == duet_with(["A1 B1 C1 C1 C1", "E1 E1 E1 E1 E1"])
  expect duet().running_order().map(cue => names_of(filled_marks(expected, cue)))
    == ["A1, C1", "C1"]
}

test "routes clash if they meet or swap, but not if one follows the other" {
  expect first_clash(expecting(["A1 B1 C1", "E1 D1 C1"]))
    == Clash { beat: 2, kind: :collision(0, 1, at("C1")) }
  expect first_clash(expecting(["A1 B1 C1 D1", "E1 D1 D1 C1"]))?.beat == 3
  expect first_clash(expecting(["A1 B1 C1 D1", "E1 D1 D1 D2"])) is none
}

// ## A full cast

// Six actors on a stage with little room, before their first step.
//
//       A B C D
//     1 1 2 5 .
//     2 4 3 6 .
//     3 . . . #
fn crowd(actor_count: Size) -> Performance {
  packed = Scene {
    columns: 4,
    rows: 3,
    scenery: squares("D3"),
    entrances: squares("A1 B1 B2 A2 C1 C2"),
    cues: [cue_of("Bow", 3, "A1")],
  }

  Performance(packed, actor_count)
}

// An actor stands still for none, and for a move that would leave the open floor.
type Move = Direction?

fn route_by(moves: [Move], take route: Track, stage: Scene) -> Track {
  for move in moves {
    here = end_of(route)
    to = if move is some(direction) { here.toward(direction) else here } else { here }
    route.push(if stage.is_open(to) { to } else { here })
  }

  route
}

// Has the actors really commit their routes, each trying again whenever another may have made way.
// Returns the first beat that they can't play.
fn first_stuck_beat(routes: [Track], take played: Performance) -> Int? {
  for beat in 1..=played.scene.last_beat() {
    for _ in routes {
      for actor, route in routes {
        to = route.get(beat) else end_of(route)
        if played.refusal(actor, beat, to) is none { played.step(actor, beat, to) }
      }
    }

    if not played.is_played(beat) { return beat }
  }

  none
}

fn expect_a_true_warning(plans: [List<Move>]) {
  opening = crowd(plans.size)
  routes = List.filled_by(plans.size, i => route_by(plans[i], opening.tracks[i], opening.scene))
  expect first_clash(following(routes, opening))?.beat == first_stuck_beat(routes, opening)
}

test "a ring of actors clashes, since each waits for the next, but a line doesn't" {
  ring = duet_with(["A1 A1 B1", "B1 B1 B2", "B2 B2 A2", "A2 A2 A1", "C1 D1"]).tracks
  expect first_clash(following(ring, crowd(5))) == Clash { beat: 2, kind: :deadlock([0, 1, 2, 3]) }

  ring_of_six = duet_with(["A1 A2", "B1 A1", "B2 C2", "A2 B2", "C1 B1", "C2 C1"]).tracks
  expect first_clash(following(ring_of_six, crowd(6)))
    == Clash { beat: 1, kind: :deadlock([0, 1, 2, 3, 4, 5]) }

  line = duet_with(["A1 B1", "B1 B2", "B2 A2", "A2 A3"]).tracks
  expect first_clash(following(line, crowd(4))) is none
}

test "four actors are warned of just the first steps that they can't all take" {
  moves: List<Move> = [none, :up, :left, :down, :right]
  for choice in 0..5.pow(4) {
    expect_a_true_warning(List.filled_by(4, actor => [moves[choice / 5.pow(actor) % 5]]))
  }
}

type Plan = List<Move> where it.size <= 3
type Plans = List<Plan> where 1 <= it.size <= 6

test "any cast is warned of the first beat that its routes can't be played on" (plans: Plans) {
  expect_a_true_warning(plans)
}
