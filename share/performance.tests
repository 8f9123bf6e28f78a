import ./samples { cue_of, duet, duet_with, losing_steps, up_to_the_bow, winning_steps }
import ./square { at, squares }

// Takes the actor's next step.
fn Performance.walk(edit self, actor: Size, to: Str) { @step(actor, @tracks[actor].size, at(to)) }

// The duet, after the two actors have taken these steps by turns.
fn duet_after(steps: Str) -> Performance {
  var played = Performance(duet(), 2)
  for turn, to in steps.words().list() { played.walk(turn % 2, to) }
  played
}

test "a beat is played once everyone has stepped" {
  halfway = duet_after("B1")
  expect halfway.beat() == 0 and halfway.has_stepped(0) and not halfway.has_stepped(1)
  whole = duet_after("B1 E2")
  expect whole.beat() == 1 and not whole.has_stepped(0) and not whole.has_stepped(1)
}

test "a shadow enters on beat 2, and repeats each step" {
  track = squares("A1 B1 C1")
  expect [0, 1, 2, 3, 4, 5].map(beat => shadow_on(track, beat)?.name() else "-").join(" ")
    == "- - A1 B1 C1 -"
}

test "actors and shadows hit cues together" {
  played = duet_after(winning_steps)
  expect played.score() == 2 and played.is_finished()
}

test "a performance is won once every cue has been hit, and not before" {
  expect duet_after(winning_steps).is_won()
  expect not duet_after(each("", up_to_the_bow, losing_steps)).is_won()
}

test "a cue is missed if its marks are filled a beat early or late, or if one is empty" {
  played = duet_after("B1 E2  C1 D2  D1 D3  E1 C3")
  expect played.verdict(cue_of("On time", 3, "B1 D3")) is :hit
  expect played.verdict(cue_of("Off the beat", each(2, 4), "B1 D3")) is :missed
  expect played.verdict(cue_of("One short", 3, "B1 D3 A3")) is :missed
}

test "a cue doesn't count until its beat is played, even if its marks are claimed" {
  expect duet_after("B1").verdict(cue_of("Solo", 1, "B1")) is :to_come
}

test "a claimed square is refused, and nothing changes" {
  var played = duet_after("B1 D1  C1")
  expect played.walk(1, "C1") fails Refusal.claimed(0)
  expect played == duet_after("B1 D1  C1")
}

test "an actor can follow another who has stepped away, but they can't swap" {
  var played = duet_after("B1 D1  C1 D1")
  expect played.walk(0, "D1") fails Refusal.occupied(1)
  expect played.walk(1, "C1") fails Refusal.occupied(0)
  played.walk(1, "D2")
  played.walk(0, "D1")
}

test "a shadow is in nobody's way" {
  played = duet_after("B1 D1  B2 C1  B3 B1")
  expect shadow_on(played.tracks[0], 3) == played.tracks[1][3]
}

test "a step has to be short, onto open floor, and on the coming beat" {
  var played = duet_after("B1 E2  B2")
  expect played.step(0, each(1, 2), at("A1")) fails Refusal.already_stepped
  expect played.step(each(0, 1), 3, at("B3")) fails Refusal.too_early
  expect played.walk(1, each("D1", "C1")) fails Refusal.too_far
  expect played.walk(1, "F2") fails Refusal.not_open
  played.walk(1, "E2")
  expect played.walk(0, "C2") fails Refusal.not_open
}

test "nobody steps after the last cue" {
  expect duet_after("A1 E1  A1 E1  A1 E1  A1 E1  A1") fails Refusal.finished
}

test "calling a beat keeps the steps that were taken, and holds the others still" {
  var played = duet_after("B1")
  played.call_beat()
  expect played == duet_after("B1 E1")
  played.call_beat()
  expect played == duet_after("B1 E1  B1 E1")
}

test "a performance isn't fair if an actor leaps, crosses scenery, collides or runs ahead" {
  expect duet_with(["A1 B1 C1", "E1 D1"]).is_fair()
  expect not duet_with([each("A1 C1", "A1 B2", "B2 C2", "C1 D1 C1", "A1 A1 A1 A1"), "E1 D1"])
    .is_fair()
}

test "a performance continues another only if it keeps each of its steps" {
  earlier = duet_with(["A1 B1", "E1"])
  expect duet_with(["A1 B1 C1", "E1 E2"]).continues(earlier)
  expect not duet_with([each("A1", "A1 A2 A3"), "E1 E2"]).continues(earlier)
  expect not duet_with(["A1 B1"]).continues(earlier)
}
