// These are about which games earn stars.
import test_tabs { BrowserTab, css, open_tab, wait }
import ./page_helpers { click_each, date_math, moves, open_straight_week, pass_and_win, stars }
import ./storage_helpers { game_key, open_with_saved, saved_first_week, saved_quiz }

with test_tabs

test "a reload just before the page's last move doesn't cost the star" {
  tab = open_tab("/")
  tab.click("Put a date on Math (Mon 1)")
  wait(2s)
  tab.click("Hint")
  wait(1s)
  tab.click(css(".hinted"))
  tab.reload()
  expect stars(tab).is_empty()
  wait(2s)
  tab.reload()
  expect tab.texts(css(".result")) == ["You win"] and stars(tab) == ["The First Week, Teacher: 2"]
  click_each(tab, ["Take back", "Class", "Start again"])
  tab.reload()
  expect stars(tab) == ["The First Week, Teacher: 2"]
}

fn says_no_star(tab: BrowserTab) -> Bool {
  tab.has_text(css(".notebook"), "This game has changed hands, so it earns no star.")
}

test "a win after a change of opponent earns no star, and Play again earns the new one's" {
  tab = open_tab("/")
  tab.type("Opponent", "sleepy")
  date_math(tab)
  expect moves(tab)[1] == "The class bought a step." and not says_no_star(tab)
  tab.type("Opponent", "ruthless")
  tab.click("Carry on from here")
  expect says_no_star(tab)
  pass_and_win(tab)
  expect says_no_star(tab) and stars(tab).is_empty()
  tab.click("Play again")
  expect not says_no_star(tab)
  date_math(tab)
  pass_and_win(tab)
  expect stars(tab) == ["The First Week, Teacher: 3"]
}

test "handing a game back, taking every move back or opening it again doesn't bring its star back" {
  var tab = open_tab("/")
  date_math(tab)
  click_each(tab, ["Both", "Carry on from here", "Teacher", "Carry on from here"])
  starts_over = each(true, false)
  if starts_over { tab.click("Take back") }
  if each(true, false) { tab = open_tab("/") }
  expect says_no_star(tab)
  if starts_over { date_math(tab) }
  pass_and_win(tab)
  tab.reload()
  expect stars(tab).is_empty()
}

test "declining to carry on, or starting again, doesn't cost the star" {
  tab = open_tab("/")
  date_math(tab)
  if each(true, false) {
    click_each(tab, ["Both", "Keep playing"])
  } else {
    click_each(tab, ["Both", "Carry on from here", "Teacher", "Start again"])
    date_math(tab)
  }

  pass_and_win(tab)
  expect not says_no_star(tab) and stars(tab) == ["The First Week, Teacher: 2"]
}

test "the notebook speaks of a change of hands only in the six terms" {
  tab = if each(true, false) { open_with_saved(saved_quiz) } else { open_straight_week() }
  click_each(tab, ["Pass", "Class", "Carry on from here"])
  expect not says_no_star(tab)
}

test "the players who took over are the latest choices, and the stars stay" {
  tab = open_with_saved(saved_first_week)
  tab.type("Opponent", "sleepy")
  click_each(tab, ["Carry on from here", "Both", "Carry on from here"])
  tab.store(:local, game_key, "nonsense")
  tab.reload()
  expect tab.value("Opponent") == "sleepy" and tab.attribute("Both", "aria-pressed") == "true"
  expect moves(tab).is_empty() and stars(tab) == ["The First Week, Teacher: 2"]
}
