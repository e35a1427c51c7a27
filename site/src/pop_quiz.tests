import test_tabs { css, open_tab, wait }
import ./page_helpers { caption, choose_term, click_each, follow_hints, numbers }
import ./storage_helpers { progress_key }

with test_tabs

test "each pop quiz is new, can be won, and can be played again" {
  set_time_limit(120s)
  tab = open_tab("/")
  click_each(tab, ["Terms", "Pop quiz: make up a new calendar"])
  expect caption(tab) == ["Drawing up a calendar…"]
  wait(1s)
  first = numbers(tab)
  follow_hints(tab)
  expect tab.texts(css(".result")) == ["You win"]
  expect tab.stored(:local, progress_key)?.contains("Pop Quiz") != true
  tab.click("Play again")
  expect numbers(tab) == first and tab.texts(css(".notebook h2")) == ["Pop Quiz"]
  follow_hints(tab)
  tab.click("Pop quiz")
  wait(1s)
  expect numbers(tab) != first
}

test "choosing a term while a pop quiz is being made drops the quiz" {
  tab = open_tab("/")
  click_each(tab, ["Terms", "Pop quiz: make up a new calendar"])
  choose_term(tab, "Parallel Lives")
  wait(1s)
  expect tab.texts(css(".notebook h2")) == ["Parallel Lives"]
}
