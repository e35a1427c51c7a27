import test_tabs { css, open_tab, wait }
import ./page_helpers { caption, cards, numbers, open_for_two }

with test_tabs

test "the classic week loses its days from Friday backward" {
  tab = open_tab("/")
  tab.click("How to play")
  expect tab.texts(css("figure .ruled-out")) == ["Thu 4", "Fri 5"]
  expect tab.texts(css("figcaption")) == ["With 2 steps, 3 dates can still surprise."]
  tab.type("Steps of reasoning", "5")
  expect tab.count(css("figure .ruled-out")) == 5
  expect tab.texts(css("figcaption")) == ["With 5 steps, no surprise is possible."]
  tab.press("escape")
  expect tab.count(css("figure")) == 0
}

test "the keys that the help lists do what it says" {
  tab = open_for_two()
  before = numbers(tab)
  tab.click("Put a date on Math (Mon 1)")
  tab.press("u")
  expect numbers(tab) == before
  tab.press("h")
  wait(1s)
  expect caption(tab)[0].starts_with("Hint:")
  tab.click("Rehearse")
  for key in ["right", "right", "left"] { tab.press(key) }
  expect cards(tab, "accused") == ["Physics"]
}

test "the help names the buttons that start a drawing" {
  button = each("Draw a term", "Copy this term")
  tab = open_tab("/")
  tab.click("How to play")
  expect tab.has_text(css(".help"), "“{button}”")
  tab.press("escape")
  tab.click("Terms")
  expect tab.is_visible(button)
}

test "the help names the answer that hands a game over" {
  tab = open_tab("/")
  tab.click("How to play")
  expect tab.has_text(css(".help"), "“Carry on from here”")
}
