import test_tabs { css, open_tab, wait }
import ./page_helpers {
  caption, choose_term, click_each, follow_hints, moves, numbers, play_with_no_rounds,
}
import ./storage_helpers { game_key, progress_key }

with test_tabs

test "each pop quiz is new, can be won, and can be played again" {
  set_time_limit(120s)
  tab = open_tab("/")
  click_each(tab, ["Terms", "Pop quiz: make up a new calendar"])
  expect caption(tab) == ["Drawing up a calendar…"]
  wait(1s)
  first = numbers(tab)
  follow_hints(tab)
  expect tab.texts(css(".result")) == ["You win"]
  expect tab.stored(:local, progress_key)?.contains("Pop Quiz") != true
  tab.click("Play again")
  expect numbers(tab) == first and tab.texts(css(".notebook h2")) == ["Pop Quiz"]
  follow_hints(tab)
  tab.click("Pop quiz")
  wait(1s)
  expect numbers(tab) != first
}

test "choosing a term while a pop quiz is being made drops the quiz" {
  tab = open_tab("/")
  click_each(tab, ["Terms", "Pop quiz: make up a new calendar"])
  choose_term(tab, "Parallel Lives")
  wait(1s)
  expect tab.texts(css(".notebook h2")) == ["Parallel Lives"]
}

test "after a term with no rounds, the latest of the six stands in, and is still the latest choice" {
  tab = open_tab("/")
  choose_term(tab, "Parallel Lives")
  tab.click("Both")
  play_with_no_rounds(tab, "Empty")
  click_each(tab, ["Terms", "Pop quiz: make up a new calendar"])
  expect caption(tab) == ["Drawing up a calendar…"]
  expect tab.texts(css(".notebook h2")) == ["Parallel Lives"]
  wait(1s)
  expect tab.texts(css(".notebook h2")) == ["Pop Quiz"]
  tab.store(:local, game_key, "nonsense")
  tab.reload()
  expect tab.texts(css(".notebook h2, [aria-pressed=true]")) == ["Both", "Parallel Lives"]
  expect moves(tab).is_empty()
}
