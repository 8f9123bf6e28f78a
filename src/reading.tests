// Helpers that use a page's stage, and read back what's drawn on it.
import test_tabs { BrowserTab, css }

// Names the squares that have a class, such as "mark", in reading order.
pub fn squares_with(tab: BrowserTab, class: Str) -> Text {
  tab.texts(css(".square.{class} .name")).join(" ")
}
