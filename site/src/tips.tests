import test_tabs { BrowserTab, css, open_tab, role, wait }
import ./page_helpers { click_each, finish_a_game, has_route, open_editor, open_for_two }
import ./terms

with test_tabs

// Leaves the pointer on an element while the page plays on to a verdict. The element's own label
// follows the board, so at every moment a tip has to say the same, or not show.
fn rest_on(tab: BrowserTab, target: Str) {
  var has_shown = false
  for _ in 0..20 {
    // A tip that has gone comes back when the pointer does.
    if tab.count(role(:tooltip)) == 0 {
      tab.hover(css("h1"))
      tab.hover(target)
    }

    always(() => tab.texts(role(:tooltip)).all(tip => tip == tab.name_of(target)), () => wait(1s))
    if tab.count(role(:tooltip)) == 1 { has_shown = true }
  }

  expect has_shown and tab.is_disabled(role(:button, "Next"))
}

test "through a whole game and its argument, each card's tip is true of the board" {
  set_time_limit(120s)
  tab = open_tab("/")
  tab.click("Watch")

  // With the first of these waits, a move is made while the tip is about to appear.
  wait(each(1100ms, 1500ms))
  stops = terms.all[0].start(:teacher).calendar.stops()
  rest_on(tab, css("#stop-{stops[each(0..stops.size)].index()}"))
}

test "through a whole argument, each button's tip says what the button does now" {
  set_time_limit(120s)
  tab = open_for_two()
  click_each(tab, ["Pass", "Pass", "Pass", "Pass", "Next", "Play the argument"])
  rest_on(tab, css(".desk button.icon:nth-child({each(1..=4)})"))
}

test "the tip on the button that has the focus follows it too" {
  tab = open_for_two()
  click_each(tab, ["Pass", "Pass", "Pass", "Pass"])
  tab.hover(css("h1"))
  tab.focus("Next")
  tab.press("shift+tab")
  wait(1s)
  expect tab.texts(role(:tooltip)) == ["Pause"]
  wait(1m)
  expect tab.texts(role(:tooltip)).all(tip => tip == "Play the argument")
}

test "a tip that's still true stays while the argument goes on" {
  tab = open_for_two()
  click_each(tab, ["Pass", "Close Math to Zoo", "Pass", "Pass"])
  tab.hover(css("[aria-label^='Zoo']"))
  wait(500ms)
  tip: Text = "Zoo (Tue 2) is cut off: no open way through the term passes it."
  always(() => tab.texts(role(:tooltip)) == [tip], () => wait(20s))
}

test "a tip goes too if the pointer has moved onto the tip itself" {
  tab = open_tab("/")
  tab.click("Watch")
  tab.hover(css("[aria-label^='Physics']"))
  wait(500ms)
  tab.hover(role(:tooltip))
  wait(500ms)
  expect tab.count(role(:tooltip)) == 1
  wait(1m)
  expect tab.count(role(:tooltip)) == 0
}

test "the keyboard finds out how the opponent plays, as the pointer does" {
  tab = open_tab("/")
  tab.focus("Watch")
  tab.press("tab")
  wait(1s)
  expect tab.texts(role(:tooltip)) == ["Thinks about your best reply."]
}

test "the tip on a date that the class has just cut off doesn't go on giving its steps" {
  tab = open_tab("/")
  tab.click("Put a date on Poetry (Thu 4)")
  tab.hover(css("[aria-label^='Poetry']"))
  wait(500ms)
  expect tab.texts(role(:tooltip))
    == ["Poetry (Thu 4) takes 2 steps to rule out, and the class has 2."]
  wait(5s)
  expect has_route(tab, "Math to Zoo", "closed")
  expect tab.texts(role(:tooltip))
    .all(tip => tip == "Poetry (Thu 4) is cut off: no open way through the term passes it.")
}

test "a card's tip goes away once a change has made it untrue" {
  tab = open_editor("Copy this term")
  tab.focus("Steps")
  tab.hover(css("[aria-label^='Physics']"))
  wait(1s)
  expect tab.texts(role(:tooltip))
    == ["Physics (Fri 5) takes 1 step to rule out, and the class has 2."]
  tab.press("down")
  wait(1s)
  expect tab.value("Steps") == "3" and tab.texts(role(:tooltip)).all(tip => tip.ends_with("has 3."))
}

test "the tip on a date that has fallen doesn't go on saying that it stands" {
  tab = finish_a_game()
  tab.hover(css("[aria-label^='Physics']"))
  wait(500ms)
  expect tab.texts(role(:tooltip)) == ["Physics (Fri 5) is still standing."]
  wait(1m)
  expect tab.texts(role(:tooltip))
    .all(tip => tip == "Physics (Fri 5) falls at step 1. No possible date comes after it.")
}
