import test_tabs { css, open_tab, wait }
import ./page_helpers { choose_term, follow_hints }

with test_tabs

test "following the hints beats a ruthless opponent from either side" {
  set_time_limit(120s)
  tab = open_tab("/")
  tab.type("Opponent", "ruthless")
  tab.click(each("Teacher", "Class"))
  for title in ["Permission Slips", "The Museum Plot", "Parallel Lives"] {
    follow_hints(tab)
    expect tab.texts(css(".result")) == ["You win"]
    tab.click("Next term")
    expect tab.texts(css(".notebook h2")) == [title]
  }
}

test "the opponent that's chosen is the one that plays" {
  tab = open_tab("/")
  choose_term(tab, "The Logic Club")
  var replies = List<Text>()
  for skill in ["sleepy", "ruthless"] {
    tab.type("Opponent", skill)
    if not replies.is_empty() { tab.click("Start again") }
    tab.click("Pass")
    wait(2s)
    replies.push(tab.texts(css(".moves b"))[1])
  }

  expect replies == ["The class closed Physics to French.", "The class bought a step."]
}

test "a term's tile shows its size and its calendar" {
  tab = open_tab("/")
  tab.click("Terms")
  expect tab.texts(css(".term small"))[..3]
    == ["5 days, 2 rounds", "6 days, 2 rounds", "7 days, 3 rounds"]
  expect ["path", "circle", ".date"].map(
    part => tab.count(css(".term:first-child .thumbnail {part}"))
  ) == [10, 9, 5]
}
