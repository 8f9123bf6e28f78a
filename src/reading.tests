// Helpers that use a page's stage, and read back what's drawn on it.
import test_tabs { BrowserTab, css }
import ../share/square { at }

// Names the squares that have a class, such as "mark", in reading order.
pub fn squares_with(tab: BrowserTab, class: Str) -> Text {
  tab.texts(css(".square.{class} .name")).join(" ")
}

// Lists the figures of one kind, as in "Ann on B1, Bo on E2", and checks that each is drawn on the
// square that it says.
pub fn figures(tab: BrowserTab, kind: Str) -> Text {
  labels = tab.texts(css(".figure.{kind} .sr-only"))
  for label in labels {
    place = at(label[label.size - 2..])
    style = (tab.attribute(css(".figure.{kind}", showing: label), "style") else "").replace(" ", "")
    expect style.contains("--column:{place.column}") and style.contains("--row:{place.row}")
  }

  labels.join(", ")
}

// Lists the figures that have a star for a head.
pub fn starred(tab: BrowserTab) -> List<Text> {
  tab.texts(css(".figure:has([aria-label=You] polygon) .sr-only"))
}

// Gives the score, and then how each cue stands.
pub fn score_card(tab: BrowserTab) -> List<Text> { tab.texts(css(".score, .cue .badge")) }

// What the page says about the show's prompt book.
pub fn book_status(tab: BrowserTab) -> Text { tab.texts(css(".book-status")).join(", ") }

// What the company reads of its prompts, as in "C1: Ann's shadow".
pub fn prompt_lines(tab: BrowserTab) -> List<Text> { tab.texts(css(".prompt-lines .names")) }

// Clicks each of these squares in turn.
pub fn pick(tab: BrowserTab, names: Str) {
  for name in names.words() { tab.click(css("[data-square={name}]")) }
}

// Types this a key at a time, wherever the focus is.
pub fn type_blindly(tab: BrowserTab, text: Str) {
  for key in text.chars {
    tab.press(if key == ' ' { "space" } else { "{key}" })
  }
}
