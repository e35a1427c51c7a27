import test_tabs { BrowserTab, css, open_tab, wait }
import ./page_helpers { caption, choose_term, click_each, numbers, open_for_two, stars }
import ./storage_helpers { progress_key }

with test_tabs

fn follow_hints(tab: BrowserTab) {
  wait(2s)
  while tab.is_visible("Hint") {
    tab.click("Hint")
    wait(100ms)
    tab.click(css(".hinted"))
    wait(2s)
  }

  tab.click("Skip to the verdict")
}

test "following the hints beats a ruthless opponent from either side" {
  set_time_limit(120s)
  tab = open_tab("/")
  tab.type("Opponent", "ruthless")
  tab.click(each("Teacher", "Class"))
  for title in ["Permission Slips", "The Museum Plot", "Parallel Lives"] {
    follow_hints(tab)
    expect tab.texts(css(".result")) == ["You win"]
    tab.click("Next term")
    expect tab.texts(css(".notebook h2")) == [title]
  }
}

test "stars are for the hardest opponent beaten on that side, and outlast a reload" {
  tab = open_tab("/")
  follow_hints(tab)
  expect stars(tab) == ["The First Week, Teacher: 2"]
  tab.type("Opponent", "sleepy")
  follow_hints(tab)
  tab.click("Class")
  follow_hints(tab)
  tab.reload()
  expect stars(tab) == ["The First Week, Teacher: 2", "The First Week, Class: 1"]
}

test "each term has its own stars, and a win in one tab keeps those from another" {
  (tab, other) = (open_tab("/"), open_tab("/"))
  choose_term(other, "Permission Slips")
  other.type("Opponent", "sleepy")
  follow_hints(tab)
  follow_hints(other)
  tab.reload()
  expect stars(tab) == ["The First Week, Teacher: 2", "Permission Slips, Teacher: 1"]
}

test "a loss, a rehearsal or a game against yourself earns no star" {
  tab = open_for_two()
  click_each(tab, ["Pass", "Pass", "Pass", "Pass", "Teacher", "Rehearse", "Skip to the verdict"])
  expect caption(tab)[0] == "Rehearsal: Surprise!"
  tab.click("Back to the game")
  for _ in 0..2 {
    tab.click("Pass")
    wait(2s)
  }

  tab.click("Skip to the verdict")
  expect tab.texts(css(".result")) == ["The class wins"] and not tab.is_visible("Next term")
  expect stars(tab).is_empty()
}

test "each pop quiz is new, can be won, and can be played again" {
  set_time_limit(120s)
  tab = open_tab("/")
  click_each(tab, ["Terms", "Pop quiz: make up a new calendar"])
  expect caption(tab) == ["Drawing up a calendar…"]
  wait(1s)
  first = numbers(tab)
  follow_hints(tab)
  expect tab.texts(css(".result")) == ["You win"]
  expect tab.stored(:local, progress_key)?.contains("Pop Quiz") != true
  tab.click("Play again")
  expect numbers(tab) == first and tab.texts(css(".notebook h2")) == ["Pop Quiz"]
  follow_hints(tab)
  tab.click("Pop quiz")
  wait(1s)
  expect numbers(tab) != first
}

test "choosing a term while a pop quiz is being made drops the quiz" {
  tab = open_tab("/")
  click_each(tab, ["Terms", "Pop quiz: make up a new calendar"])
  choose_term(tab, "Parallel Lives")
  wait(1s)
  expect tab.texts(css(".notebook h2")) == ["Parallel Lives"]
}

test "the opponent that's chosen is the one that plays" {
  tab = open_tab("/")
  choose_term(tab, "The Logic Club")
  var replies = List<Text>()
  for skill in ["sleepy", "ruthless"] {
    tab.type("Opponent", skill)
    if not replies.is_empty() { tab.click("Start again") }
    tab.click("Pass")
    wait(2s)
    replies.push(tab.texts(css(".moves b"))[1])
  }

  expect replies == ["The class closed Physics to French.", "The class bought a step."]
}

test "a new opponent starts the same term again, and leaves you on your side" {
  tab = open_for_two()
  choose_term(tab, "Parallel Lives")
  tab.click("Class")
  wait(2s)
  expect tab.count(css(".moves li")) == 1
  tab.type("Opponent", "sleepy")
  expect tab.count(css(".moves li")) == 0 and tab.texts(css(".notebook h2")) == ["Parallel Lives"]
  expect tab.texts(css(".nameplate small")) == ["Sleepy computer", "You"]
}

test "a new term has nothing to take back" {
  tab = open_for_two()
  tab.click("Put a date on Math (Mon 1)")
  choose_term(tab, "Parallel Lives")
  tab.click("Start again")
  expect tab.is_disabled("Take back") and tab.count(css(".moves li")) == 0
}

test "a term's tile shows its size and its calendar" {
  tab = open_tab("/")
  tab.click("Terms")
  expect tab.texts(css(".term small"))[..3]
    == ["5 days, 2 rounds", "6 days, 2 rounds", "7 days, 3 rounds"]
  expect ["path", "circle", ".date"].map(
    part => tab.count(css(".term:first-child .thumbnail {part}"))
  ) == [10, 9, 5]
}
