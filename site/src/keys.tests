import test_tabs { BrowserTab, css, open_tab, role, wait }
import ./page_helpers { click_each }

with test_tabs

// This is all that the page says, once any tip has had time to appear.
fn all_that_shows(tab: BrowserTab) -> List<Text> {
  wait(1s)
  tab.texts(role(:tooltip)) + tab.texts(css(".caption, .scoreboard, .board"))
}

test "whatever the pointer finds out from a control, the keyboard does too" {
  set_time_limit(120s)
  tab = open_tab("/")
  click_each(tab, each([], ["Both", "Put a date on Math (Mon 1)"], ["Rehearse", "Next"]))
  tab.hover(css("h1"))
  tab.focus("Teacher")
  var seen = Map<Text, List<Text>>()
  while not tab.is_focused("Notebook") {
    seen[tab.name_of(css(":focus"))] = all_that_shows(tab)
    tab.press("tab")
  }

  expect seen.size >= 10
  for control, by_keyboard in seen {
    tab.hover(control)
    expect (control, all_that_shows(tab)) == (control, by_keyboard)
  }
}
