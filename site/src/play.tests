import test_tabs { css }
import ./page_helpers { caption, cards, has_route, numbers, open_for_two }

with test_tabs

test "a fork adds a stop and its routes, and the class can cut a branch off" {
  tab = open_for_two()
  tab.click("Fork through Biology (Wed 3)")
  expect tab.count(css(".route")) == 14
  expect has_route(tab, "Zoo to Biology", "longest")
  tab.click("Close Math to Zoo")
  expect cards(tab, "cut_off") == ["Zoo", "Museum"]
  expect has_route(tab, "Math to Zoo", "closed") and has_route(tab, "Zoo to Biology", "unused")
  expect numbers(tab) == ["Drama 3", "Band 2", "Physics 1"]
}

test "a refused move says why, and doesn't use up the turn" {
  tab = open_for_two()
  tab.click("Put a date on Pottery (Wed 3)")
  tab.click("Close Math to Zoo")
  tab.click("Put a date on Math (Mon 1)")
  expect caption(tab)[1] == "You have no dates left, but you can still add a fork."
  tab.click("Pass")
  tab.click("Close Math to Drama")
  expect caption(tab)[1] == "Every way through the term needs that route, so it has to stay open."
  expect tab.count(css(".route-closed")) == 1
  expect tab.is_enabled("Buy a step")
}

test "a step that's bought turns dates from gold to white, and can be taken back" {
  tab = open_for_two()
  expect tab.is_disabled("Take back")
  tab.click("Pass")
  tab.click("Buy a step")
  expect cards(tab, "safe").is_empty()
  tab.click("Take back")
  expect cards(tab, "safe") == ["Zoo", "Drama"]
  expect caption(tab)[0] == "Your move, Class"
}

test "a move can be made from the keyboard" {
  tab = open_for_two()
  tab.press_in("Put a date on Math (Mon 1)", "enter")
  expect numbers(tab)[0] == "Math 4"
  tab.press_in("Close Math to Zoo", "space")
  expect cards(tab, "cut_off") == ["Zoo", "Museum"]
}

test "a card's tip gives its step, and only the moves that are refused look it" {
  tab = open_for_two()
  expect tab.attribute(css("[aria-label^='Zoo']"), "data-tip")
    == "Zoo (Tue 2) takes 3 steps to rule out, and the class has 2."
  for label in ["Pass", "Close Math to Zoo", "Pass"] { tab.click(label) }

  // Math to Drama and Band to Physics are now on every way, but Pottery and Chess aren't.
  expect tab.count(css(".target")) == 6 and tab.count(css(".target.refused")) == 2
}
