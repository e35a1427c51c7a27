import test_tabs { css, open_tab, wait }
import ./page_helpers { caption, follow_hints, open_for_two }

with test_tabs

test "a hint names a winning move, and goes when the position changes" {
  tab = open_for_two()
  tab.click("Hint")
  wait(1s)
  expect caption(tab)[0] == "Hint: Put a date on Math (Mon 1)"
  expect tab.name_of(css(".hinted")) == "Put a date on Math (Mon 1)"
  tab.click(css(".hinted"))
  expect tab.count(css(".hinted")) == 0
  tab.click("Hint")
  wait(1s)
  expect caption(tab)[0] == "No move wins by force"
}

test "a hint that's still on its way is dropped by a move" {
  tab = open_for_two()
  tab.click("Hint")
  tab.click("Put a date on Chess (Wed 3)")
  wait(1s)
  expect caption(tab)[0] == "Your move, Class"
}

test "a hint is shown even though the pointer is resting on another move" {
  tab = open_for_two()
  tab.hover("Put a date on Chess (Wed 3)")
  tab.press("h")
  wait(1s)
  expect caption(tab)[0] == "Hint: Put a date on Math (Mon 1)"
}

test "following the hints beats a ruthless opponent from either side" {
  set_time_limit(120s)
  tab = open_tab("/")
  tab.type("Opponent", "ruthless")
  tab.click(each("Teacher", "Class"))
  for title in ["Permission Slips", "The Museum Plot", "Parallel Lives"] {
    follow_hints(tab)
    expect tab.texts(css(".result")) == ["You win"]
    tab.click("Next term")
    expect tab.texts(css(".notebook h2")) == [title]
  }
}
