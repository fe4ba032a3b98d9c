import test_tabs { BrowserTab, css, open_blank_tab, open_tab, role }

import ./helpers { point, poem_shown, slide_width, start_page }
import ./samples/samples { Sample }

with test_tabs

test "a first visit shows a poem that's under way" {
  tab = open_tab("/")
  expect tab.texts(css(".poem")) == ["Call me the watery part of November"]
  expect tab.texts(css("#page .kept")).join("") == "CallmethewaterypartofNovember"
  expect tab.texts(css("#page .erased")).join("").starts_with("Ishmael.Someyearsago")
  expect tab.texts(css("#page .undecided")).join("").starts_with("inmysoul;")
}

fn open_on_phone() -> BrowserTab {
  tab = open_blank_tab()
  tab.add_touch_screen()
  tab.resize(360, 740)
  tab.visit("/")
  tab
}

test "a phone gets a narrower page, and the panels as tabs" {
  tab = open_on_phone()
  expect tab.attribute(css("#page"), "viewBox")?.starts_with("0 0 464 ") == true
  tab.tap(role(:tab, "Wish"))
  tab.type("Phrase to find", "in my soul")
  tab.tap("Keep this way")
  expect not tab.overflows_horizontally(css("html, .masthead, .toolbar, .side"))
  tab.tap(role(:tab, "Poem"))
  expect poem_shown(tab) == "Call me the watery part of November in my soul"
}

test "a phrase that's half typed outlasts a change of window, and / goes back to it" {
  tab = open_tab("/")
  tab.type("Phrase to find", "the oce")
  tab.resize(900, 700)
  tab.press("/")
  expect tab.is_focused("Phrase to find") and tab.value("Phrase to find") == "the oce"
}

test "? opens the help, and shortcuts leave a field its letters" {
  tab = open_tab("/")
  tab.press("?")
  expect tab.has_text(css("dialog"), "Brush a line at a time")
  tab.press("escape")
  tab.type("Phrase to find", "eu3?")
  expect tab.texts(css(".toolbar [aria-pressed=true]")) == ["Keep", "Word"]
}

test "nothing that a person does at random breaks the page" {
  set_time_limit(120s)
  open_tab("/").run_random_steps(60)
}

test "a passage of nearly the greatest length can be brushed, searched and laid out again" {
  set_time_limit(120s)
  tab = open_tab("/")
  start_page(tab, Sample.all.map(sample => sample.text).join("\n").repeat(2))
  point(tab, 0, 0)
  tab.pointer_down()
  for column in 1..7 { point(tab, 0, column) }
  tab.pointer_up()
  tab.type("Phrase to find", "the sublime creature")
  tab.press("enter")
  slide_width(tab, 90)
  expect poem_shown(tab) == "Call me the sublime creature"
}
