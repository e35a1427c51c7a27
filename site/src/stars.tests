// These are about which games earn stars.
import test_tabs { BrowserTab, css, open_tab, wait }
import ./page_helpers {
  caption, choose_term, click_each, date_math, follow_hints, moves, open_editor, open_for_two,
  open_straight_week, pass_and_win, play_mine, send_the_week_without_zoo, stars,
}
import ./storage_helpers { open_with_saved, saved_quiz }

with test_tabs

test "stars are for the hardest opponent beaten on that side, and outlast a reload" {
  tab = open_tab("/")
  follow_hints(tab)
  expect stars(tab) == ["The First Week, Teacher: 2"]
  tab.type("Opponent", "sleepy")
  follow_hints(tab)
  tab.click("Class")
  follow_hints(tab)
  tab.reload()
  expect stars(tab) == ["The First Week, Teacher: 2", "The First Week, Class: 1"]
}

test "each term has its own stars, and a win in one tab keeps those from another" {
  (tab, other) = (open_tab("/"), open_tab("/"))
  choose_term(other, "Permission Slips")
  other.type("Opponent", "sleepy")
  follow_hints(tab)
  follow_hints(other)
  tab.reload()
  expect stars(tab) == ["The First Week, Teacher: 2", "Permission Slips, Teacher: 1"]
}

test "a loss, a rehearsal or a game against yourself earns no star" {
  tab = open_for_two()
  click_each(tab, ["Pass", "Pass", "Pass", "Pass", "Teacher", "Rehearse", "Skip to the verdict"])
  expect caption(tab)[0] == "Rehearsal: Surprise!"
  tab.click("Back to the game")
  for _ in 0..2 {
    tab.click("Pass")
    wait(2s)
  }

  tab.click("Skip to the verdict")
  expect tab.texts(css(".result")) == ["The class wins"] and not tab.is_visible("Next term")
  expect stars(tab).is_empty()
}

test "a reload just before the page's last move doesn't cost the star" {
  tab = open_tab("/")
  tab.click("Put a date on Math (Mon 1)")
  wait(2s)
  tab.click("Hint")
  wait(1s)
  tab.click(css(".hinted"))
  tab.reload()
  expect stars(tab).is_empty()
  wait(2s)
  tab.reload()
  expect tab.texts(css(".result")) == ["You win"] and stars(tab) == ["The First Week, Teacher: 2"]
  click_each(tab, ["Take back", "Class", "Start again"])
  tab.reload()
  expect stars(tab) == ["The First Week, Teacher: 2"]
}

test "a win on an exact copy of The First Week earns no star, against any opponent" {
  tab = open_editor("Copy this term")
  tab.click("Save")
  play_mine(tab, "The First Week")
  tab.type("Opponent", each("sleepy", "sharp", "ruthless"))
  for _ in 0..2 {
    tab.click("Hint")
    wait(1s)
    tab.click(css(".hinted"))
    wait(2s)
  }

  tab.click("Skip to the verdict")
  expect tab.texts(css(".result")) == ["You win"] and not tab.is_visible("Next term")
  expect stars(tab).is_empty()
  tab.click("Terms")
  expect tab.count(css(".my-terms .stars")) == 0
}

test "a win on a linked term earns no star in either browser" {
  tab = open_tab(send_the_week_without_zoo(), browser: "pupil")
  for control in ["Put a date on Math (Mon 1)", "Hint", css(".hinted"), "Skip to the verdict"] {
    tab.click(control)
    wait(2s)
  }

  expect tab.texts(css(".result")) == ["You win"]
  for either in [tab, open_tab("/")] { expect stars(either).is_empty() }
}

fn says_no_star(tab: BrowserTab) -> Bool {
  tab.has_text(css(".notebook"), "This game has changed hands, so it earns no star.")
}

test "a win after a change of opponent earns no star, and Play again earns the new one's" {
  tab = open_tab("/")
  tab.type("Opponent", "sleepy")
  date_math(tab)
  expect moves(tab)[1] == "The class bought a step." and not says_no_star(tab)
  tab.type("Opponent", "ruthless")
  tab.click("Carry on from here")
  expect says_no_star(tab)
  pass_and_win(tab)
  expect says_no_star(tab) and stars(tab).is_empty()
  tab.click("Play again")
  expect not says_no_star(tab)
  date_math(tab)
  pass_and_win(tab)
  expect stars(tab) == ["The First Week, Teacher: 3"]
}

test "handing a game back, taking every move back or opening it again doesn't bring its star back" {
  var tab = open_tab("/")
  date_math(tab)
  click_each(tab, ["Both", "Carry on from here", "Teacher", "Carry on from here"])
  starts_over = each(true, false)
  if starts_over { tab.click("Take back") }
  if each(true, false) { tab = open_tab("/") }
  expect says_no_star(tab)
  if starts_over { date_math(tab) }
  pass_and_win(tab)
  tab.reload()
  expect stars(tab).is_empty()
}

test "declining to carry on, or starting again, doesn't cost the star" {
  tab = open_tab("/")
  date_math(tab)
  if each(true, false) {
    click_each(tab, ["Both", "Keep playing"])
  } else {
    click_each(tab, ["Both", "Carry on from here", "Teacher", "Start again"])
    date_math(tab)
  }

  pass_and_win(tab)
  expect not says_no_star(tab) and stars(tab) == ["The First Week, Teacher: 2"]
}

test "the notebook speaks of a change of hands only in the six terms" {
  tab = if each(true, false) { open_with_saved(saved_quiz) } else { open_straight_week() }
  click_each(tab, ["Pass", "Class", "Carry on from here"])
  expect not says_no_star(tab)
}
