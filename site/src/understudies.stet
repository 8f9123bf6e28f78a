// Names for the parts that nobody has been cast in.

const understudies: List<Text> = ["Viola", "Puck", "Rosalind", "Oberon", "Miranda", "Touchstone"]

// An understudy who has an actor's name gives way to another.
pub fn with_understudies(names: List<Text>, part_count: Size) -> List<Text> {
  in_turn = understudies[names.size..] + understudies[..names.size]
  (names + in_turn.filter(name => not names.has(name)))[..part_count]
}
