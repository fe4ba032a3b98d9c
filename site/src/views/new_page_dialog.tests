import test_tabs { BrowserTab, css, open_tab }

import ../helpers { letters }

with test_tabs

fn status(tab: BrowserTab) -> Text { tab.texts(css("dialog [role=status]")).join("") }

fn pasted(text: Str) -> BrowserTab {
  tab = open_tab("/")
  tab.click("New page")
  tab.paste("Passage", text)
  tab
}

test "letters that a PDF has garbled are warned of, and the passage can still be laid out" {
  rest = "re and saw a di\u{e000}erent \u{f002}ower in the of\u{f001}ce today."
  tab = pasted("We sat by the \u{f001}{rest}")
  expect status(tab).starts_with("4 characters can’t be read, and will be left out.")
  expect tab.texts(css("dialog bdi")) == ["□re", "di□erent", "□ower", "of□ce"]
  tab.type("Passage", "We sat by the fi{rest}")
  expect status(tab).starts_with("3 characters can’t be read")
  expect tab.texts(css("dialog bdi")) == ["di□erent", "□ower", "of□ce"]
  tab.click("Lay it out")
  expect letters(tab, "undecided")
    == "We sat by the fire and saw a dierent ower in the ofce today.".replace(" ", "")
}
