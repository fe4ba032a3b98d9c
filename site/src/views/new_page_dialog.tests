import test_tabs { BrowserTab, css, open_blank_tab, open_tab }
import unicode

import ../helpers { letters }

with test_tabs

fn status(tab: BrowserTab) -> Text { tab.texts(css("dialog [role=status]")).join("") }

fn pasted(text: Str) -> BrowserTab {
  tab = open_tab("/")
  tab.click("New page")
  tab.paste("Passage", text)
  tab
}

test "letters that a PDF has garbled are warned of, and the passage can still be laid out" {
  rest = "re and saw a di\u{e000}erent \u{f002}ower in the of\u{f001}ce today."
  tab = pasted("We sat by the \u{f001}{rest}")
  expect status(tab).starts_with("4 characters can’t be read, and will be left out.")
  expect tab.texts(css("dialog bdi")) == ["□re", "di□erent", "□ower", "of□ce"]
  tab.type("Passage", "We sat by the fi{rest}")
  expect status(tab).starts_with("3 characters can’t be read")
  expect tab.texts(css("dialog bdi")) == ["di□erent", "□ower", "of□ce"]
  tab.click("Lay it out")
  expect letters(tab, "undecided")
    == "We sat by the fire and saw a dierent ower in the ofce today.".replace(" ", "")
}

// There's one of each kind of character, with those that cling to a neighbor.
table Piece    | text: Str {
  letter       | "a"
  emoji        | "👩"
  space        | " "
  line_break   | "\n"
  private_use  | "\u{f001}"
  unassigned   | "\u{378}"
  future_emoji | "\u{1faff}"
  control      | "\u{1}"
  soft_hyphen  | "\u{ad}"
  joiner       | "\u{200d}"
  accent       | "\u{301}"
  prefix_sign  | "\u{6dd}"
}

type Pieces = List<Piece> where it.size <= 12

fn count_meant_to_show(text: Str) -> Int {
  var count = 0
  for char in text.chars {
    if not char.is_space() and not unicode.is_default_ignorable(char) { count += 1 }
  }

  count
}

test "each character that's meant to show is on the page, or was counted in a warning first" (
  pieces: Pieces,
) {
  set_time_limit(120s)
  text = "a" + pieces.map(piece => piece.text).join("")
  tab = open_blank_tab()
  tab.store(:local, "shelf", `{"pages":[{"id":"a","source":"","text":"o","width":40}]}`)
  tab.visit("/")
  tab.paste(css("h1"), text)
  warned_of = status(tab).cut(' ').0.to_int() else 0
  tab.click("Lay it out")
  expect count_meant_to_show(letters(tab, "undecided")) + warned_of == count_meant_to_show(text)
}
