// These are about the page's own moves.
import test_tabs { css, open_tab, wait }
import ./page_helpers { caption, cards, choose_term, has_route, numbers, open_for_two }

with test_tabs

test "the page plays the class, and the board is locked while it thinks" {
  tab = open_tab("/")
  tab.click("Put a date on Poetry (Thu 4)")
  expect caption(tab) == ["The class is thinking…"]
  expect tab.count(css(".target")) == 0
  wait(2s)
  expect caption(tab)[0] == "Your move, Teacher"
  expect has_route(tab, "Math to Zoo", "closed")
}

test "the page plays the teacher, against a class that starts with one more step" {
  tab = open_tab("/")
  tab.click("Class")
  expect cards(tab, "safe").is_empty()
  wait(2s)
  expect cards(tab, "safe") == ["Math"]
  expect caption(tab)[0] == "Your move, Class"
  expect tab.is_disabled("Take back")
}

test "taking a move back takes back the page's reply too, or stops it from coming" {
  tab = open_tab("/")
  before = numbers(tab)
  tab.click("Put a date on Poetry (Thu 4)")
  wait(each(500ms, 1205ms, 2s))
  tab.click("Take back")
  wait(5s)
  expect numbers(tab) == before
  expect tab.count(css(".route-closed")) == 0 and tab.is_disabled("Take back")
}

test "changing sides while the page thinks drops its move, and the same side again changes nothing" {
  tab = open_tab("/")
  before = numbers(tab)
  tab.click("Class")
  wait(1s)
  tab.click("Teacher")
  wait(5s)
  expect numbers(tab) == before
  tab.click("Put a date on Math (Mon 1)")
  tab.click("Teacher")
  expect numbers(tab)[0] == "Math 4"
}

test "the opponent that's chosen is the one that plays" {
  tab = open_tab("/")
  choose_term(tab, "The Logic Club")
  var replies = List<Text>()
  for skill in ["sleepy", "ruthless"] {
    tab.type("Opponent", skill)
    if not replies.is_empty() { tab.click("Start again") }
    tab.click("Pass")
    wait(2s)
    replies.push(tab.texts(css(".moves b"))[1])
  }

  expect replies == ["The class closed Physics to French.", "The class bought a step."]
}

test "the page can play both sides through to a verdict" {
  tab = open_for_two()
  tab.click("Watch")
  wait(1m)
  expect caption(tab)[0] == "Surprise! The teacher wins"
  tab.click("Play again")
  expect caption(tab) == ["The teacher is thinking…"]
}

test "the page says what its last move was, before the argument begins" {
  tab = open_tab("/")
  tab.click("Put a date on Poetry (Thu 4)")
  wait(2s)
  tab.click("Pass")
  wait(2s)
  expect caption(tab) == [
    "The class makes its case",
    "The class bought a step. It has 3 steps to rule out 3 dates, working backward from the end of term.",
  ]
}
