// A word that's written from right to left takes the numbers and punctuation beside it along,
// unless it's isolated. This is for sentences that are plain text. In markup, use <Name> or <bdi>.

// Most text can't disturb anything, and is left as it is.
pub fn isolated(typed: Str) -> Text {
  for letter in typed.chars {
    if can_reorder(letter) { return "\u{2068}{without_isolates(typed)}\u{2069}" }
  }

  typed
}

pub fn isolated_name(name: Str) -> Text {
  (plain, number) = cut_number(name)
  "{isolated(plain)}{number}"
}

// A namesake's number, as in "Dee (2)", stays on the right of their name.
pub fn cut_number(name: Str) -> (Str, Str) {
  (plain, some(last)) = name.cut_last(' ') else return (name, "")
  is_number = last.strip_prefix("(")?.strip_suffix(")")?.parse_digits(10) is not none
  if is_number { (plain, name[plain.size..]) } else { (name, "") }
}

// An isolate of the text's own, if it had no partner, would break the one that's put around it.
pub fn without_isolates(typed: Str) -> Text {
  var kept = ""
  for letter in typed.chars {
    if letter is not '\u{2066}'..='\u{2069}' { kept.push_char(letter) }
  }

  kept
}

// Unicode keeps these blocks for right-to-left scripts, and for the marks that set a direction.
table can_reorder(letter: Char) -> Bool {
  '\u{590}'..='\u{8ff}' or '\u{fb1d}'..='\u{fdff}' or '\u{fe70}'..='\u{fefc}' => true
  '\u{10800}'..='\u{10fff}' or '\u{1e800}'..='\u{1efff}' => true
  '\u{200f}' or '\u{202a}'..='\u{202e}' or '\u{2066}'..='\u{2069}' => true
  else => false
}
