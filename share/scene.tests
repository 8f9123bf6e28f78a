import ./samples { cluttered_duet, cue_of, duet, Listed, reordered }
import ./square { at, squares }

fn is_same_after(change: fn(edit Scene)) -> Bool {
  var changed = cluttered_duet()
  change(edit changed)
  changed.is_same_as(cluttered_duet()) or cluttered_duet().is_same_as(changed)
}

test "a scene is the same in whatever order it was set, and differs after any other change" {
  expect reordered(each(Listed.all)).is_same_as(cluttered_duet())
  expect not is_same_after(it => { it.columns = 6 }) and not is_same_after(it => { it.rows = 4 })
  expect not is_same_after(it => it.scenery.truncate(1))
  expect not is_same_after(it => it.entrances.reverse())
  expect not is_same_after(it => it.cues.truncate(1))
  expect not is_same_after(it => { it.cues[0].name = "Curtsy" })
  expect not is_same_after(it => { it.cues[0].beat = 5 })
  expect not is_same_after(it => it.cues[0].marks.truncate(2))
}

fn problem_after(change: fn(edit Scene)) -> Text {
  var changed = duet()
  change(edit changed)
  changed.problem() else "none"
}

test "a scene runs to its latest cue, whatever order they're listed in" {
  expect duet().last_beat() == 4
  expect duet().running_order().map(cue => cue.name) == ["Meet", "Bow"]
  expect duet().problem() is none
}

test "a scene needs entrances and cues, but not too many" {
  expect problem_after(it => { it.entrances = squares(each("", "A1 B1 C1 D1 E1 A2 B2")) })
    == "A scene needs from 1 to 6 entrances."
  count = each(0, 9)
  expect problem_after(it => {
    it.cues = List.filled_by(count, i => cue_of("Go", i + 1, "A1"))
  }) == "A scene needs from 1 to 8 cues."
}

test "nothing is put off the stage, under scenery or twice on one square" {
  misplaced = at(each("F1", "A4", "C2", "A1"))
  expect problem_after(it => it.entrances.push(misplaced)).starts_with("Each entrance needs")
  expect problem_after(it => it.cues[1].marks.push(misplaced)).starts_with("Each mark of “Meet”")
  expect problem_after(it => it.scenery.push(at(each("F1", "C2")))).starts_with("Each piece")
}

test "a cue needs a name, a mark and a beat of its own" {
  name: Text = each(" ", "x".repeat(41))
  expect problem_after(it => { it.cues[0].name = name })
    .starts_with("Give the cue on beat 4 a name")
  expect problem_after(it => it.cues[0].marks.clear()) == "“Bow” needs at least one mark."
  expect problem_after(it => { it.cues[0].beat = 2 }) == "Give each cue a beat of its own."
}

test "a stage has 3 to 8 columns and 3 to 6 rows, and a cue is on a beat from 1 to 24" {
  number = each(0..=25)
  expect (Columns.of(number) is not none) == (3 <= number <= 8)
  expect (Rows.of(number) is not none) == (3 <= number <= 6)
  expect (CueBeat.of(number) is not none) == (1 <= number <= 24)
}
