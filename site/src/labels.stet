// The short labels that tell a cast's figures apart.
import unicode

// An actor gets their initial if it's free, then their first two letters if no earlier name begins
// with those, and otherwise their initial and a number. So someone who joins changes nobody's.
pub fn labels_for(cast: [Text]) -> List<Text> {
  claim result.size == cast.size
  claim every actor, label in result { not result[..actor].has(label) }

  var labels = List<Text>()
  for actor, name in cast {
    (initial, pair) = (first_letters(name, 1), first_letters(name, 2))
    is_telling = cast[..actor].all(earlier => first_letters(earlier, 2) != pair)
    var label = if labels.has(initial) and is_telling { pair } else { copy initial }
    var number = 1
    while labels.has(label) {
      number += 1
      label = "{initial}{number}"
    }

    labels.push(label)
  }

  labels
}

// Only letters count, so that a label isn't blank, or taken for an empty entrance's number.
fn first_letters(name: Str, count: Size) -> Text {
  var letters = ""
  for letter in name.chars {
    if letters.char_count() == count { break }
    if not unicode.is_letter(letter) { continue }
    letters += if letters.is_empty() { "{letter}".upper_ascii() } else { "{letter}".lower_ascii() }
  }

  if letters.is_empty() { "?" } else { letters }
}
