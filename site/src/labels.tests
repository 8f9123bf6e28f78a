test "a label is an initial, or two letters, or an initial and a number" {
  expect labels_for(["Ann", "Amy", "AL", "sam", "Sue", "Bo"]) == ["A", "Am", "Al", "S", "Su", "B"]
  expect labels_for(["Sam", "Sam (2)", "Sally", "S"]) == ["S", "S2", "S3", "S4"]
  expect labels_for(["2", "\u{200e}Éa", "É. B.", "…", "李明"]) == ["?", "É", "Éb", "?2", "李"]
}

type Cast = List<Text> where it.size <= 6

test "labels are short, and someone who joins changes none" (cast: Cast) {
  labels = labels_for(cast)
  for actor, label in labels {
    expect 1 <= label.char_count() <= 2 and labels_for(cast[..actor]) == labels[..actor]
  }
}
