import test_tabs { BrowserTab, css, open_tab }
import unicode

import ../helpers { letters, open_stored, shelf_of_passage }
import ../samples/samples { Sample }

with test_tabs

const no_warning = "Any page that you’ve worked on stays in My pages."

fn status(tab: BrowserTab) -> Text { tab.texts(css("dialog [role=status]")).join("") }

fn pasted(text: Str) -> BrowserTab {
  tab = open_tab("/")
  tab.click("New page")
  tab.paste("Passage", text)
  tab
}

test "letters that a PDF has garbled are warned of, and the passage can still be laid out" {
  rest = "re and saw a di\u{e000}erent \u{f002}ower in the of\u{f001}ce today."
  tab = pasted("We sat by the \u{f001}{rest}")
  expect status(tab).starts_with("4 characters can’t be read, and will be left out.")
  expect tab.texts(css("dialog bdi")) == ["□re", "di□erent", "□ower", "of□ce"]
  tab.type("Passage", "We sat by the fi{rest}")
  expect status(tab).starts_with("3 characters can’t be read")
  expect tab.texts(css("dialog bdi")) == ["di□erent", "□ower", "of□ce"]
  tab.click("Lay it out")
  expect letters(tab, "undecided")
    == "We sat by the fire and saw a dierent ower in the ofce today.".replace(" ", "")
}

test "the warning counts every lost character, and quotes the first five places" {
  tab = pasted("a\u{1}\u{2}b c\u{e000} d\u{e000} e\u{e000} f\u{e000} g\u{e000}")
  expect status(tab)
    == "7 characters can’t be read, and will be left out. "
      + "Retype what’s missing, or lay it out as it is: “a□□b”, “c□”, “d□”, “e□”, “f□” and more."
}

test "white space, invisible characters and the samples get no warning" {
  tab = pasted("\u{feff}A beau\u{ad}tiful\u{200b} ﬁre,\tand\u{a0}👩\u{200d}🚀 ❤\u{fe0f}")
  expect status(tab) == no_warning
  tab.type("Passage", "")
  for sample in Sample.all {
    tab.click(sample.title)
    expect tab.value("Passage") == sample.unwrapped() and status(tab) == no_warning
  }
}

test "the warning goes with the last lost character, and gives way to a refusal" {
  tab = pasted("\u{f001}re")
  expect status(tab).starts_with("1 character can’t be read")
  tab.type("Passage", "fire")
  expect status(tab) == no_warning
  tab.type("Passage", "\u{f001}!")
  expect status(tab) == "That has no letters in it."
  tab.paste("Passage", "word ".repeat(1501))
  expect status(tab) == "That’s too long. A page holds 6,000 characters, not counting spaces."
}

test "a source takes no more than 80 letters" {
  tab = pasted("one two")
  tab.type("Source, to credit on the page", "x".repeat(81))
  expect tab.value("Source, to credit on the page") == "x".repeat(80)
}

// There's one of each kind of character, with those that cling to a neighbor.
table Piece    | text: Str {
  letter       | "a"
  emoji        | "👩"
  space        | " "
  line_break   | "\n"
  private_use  | "\u{f001}"
  unassigned   | "\u{378}"
  future_emoji | "\u{1faff}"
  control      | "\u{1}"
  soft_hyphen  | "\u{ad}"
  joiner       | "\u{200d}"
  accent       | "\u{301}"
  prefix_sign  | "\u{6dd}"
}

type Pieces = List<Piece> where it.size <= 12

fn count_meant_to_show(text: Str) -> Int {
  var count = 0
  for char in text.chars {
    if not char.is_space() and not unicode.is_default_ignorable(char) { count += 1 }
  }

  count
}

test "each character that's meant to show is on the page, or was counted in a warning first" (
  pieces: Pieces,
) {
  set_time_limit(120s)
  text = "a" + pieces.map(piece => piece.text).join("")
  tab = open_stored(shelf_of_passage("o"))
  tab.paste(css("h1"), text)
  warned_of = status(tab).cut(' ').0.to_int() else 0
  tab.click("Lay it out")
  expect count_meant_to_show(letters(tab, "undecided")) + warned_of == count_meant_to_show(text)
}
