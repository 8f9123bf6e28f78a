test "text is isolated only if it could reorder what's around it" {
  plain: Text = each("", "Dee", "Zoë 2", "李明")
  expect isolated(plain) == plain
  turned: Text = each("محمد", "Ann דנה!", "ދިވެހި", "\u{fefb}", "\u{1e900}", "\u{202e}eeD")
  expect isolated(turned) == "\u{2068}{turned}\u{2069}"
}

test "text can't end its isolate early, or keep it open" {
  expect isolated(each("\u{2069}דנה", "דנה\u{2067}")) == "\u{2068}דנה\u{2069}"
}

test "only a namesake's number is left outside their name" {
  expect isolated_name("דנה (12)") == "\u{2068}דנה\u{2069} (12)"
  expect isolated_name("Dee (2) (2)") == "Dee (2) (2)"
  whole: Text = each("דנה 2", "דנה (ב)", "דנה ()", "דנה(2)")
  expect isolated_name(whole) == "\u{2068}{whole}\u{2069}"
}
