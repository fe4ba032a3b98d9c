import test_tabs { css, open_tab }

with test_tabs

test "a first visit shows a poem that's under way" {
  tab = open_tab("/")
  expect tab.texts(css(".poem")) == ["Call me the watery part of November"]
  expect tab.texts(css("#page .kept")).join("") == "CallmethewaterypartofNovember"
  expect tab.texts(css("#page .erased")).join("").starts_with("Ishmael.Someyearsago")
  expect tab.texts(css("#page .undecided")).join("").starts_with("inmysoul;")
}
