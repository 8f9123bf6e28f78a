import ./performance { duet_with }
import ./scene { duet }
import ./square { at, names_of }

fn expecting(routes: [Str]) -> Performance {
  following(duet_with(routes).tracks, duet_with(["A1", "E1"]))
}

test "an actor is expected to stay where their route ends, and their shadow to catch up" {
  expected = expecting(["A1 B1 C1", "E1"])
  expect expected == duet_with(["A1 B1 C1 C1 C1", "E1 E1 E1 E1 E1"])
  expect duet().running_order().map(cue => names_of(filled_marks(expected, cue)))
    == ["A1, C1", "C1"]
}

test "routes clash if they meet or swap, but not if one follows the other" {
  expect first_clash(expecting(["A1 B1 C1", "E1 D1 C1"]))
    == Clash { beat: 2, actors: (0, 1), place: at("C1") }
  expect first_clash(expecting(["A1 B1 C1 D1", "E1 D1 D1 C1"]))?.beat == 3
  expect first_clash(expecting(["A1 B1 C1 D1", "E1 D1 D1 D2"])) is none
}
