import test_tabs { BrowserTab, becomes_true, css, open_tab, role, wait }
import ./page_helpers { caption, cards, click_each, is_asking, settings }
import ./storage_helpers { game_key }

with test_tabs

// This is all that the page says, once any tip has had time to appear.
fn all_that_shows(tab: BrowserTab) -> List<Text> {
  wait(1s)
  tab.texts(role(:tooltip)) + tab.texts(css(".caption, .scoreboard, .board"))
}

test "whatever the pointer finds out from a control, the keyboard does too" {
  set_time_limit(120s)
  tab = open_tab("/")
  click_each(tab, each([], ["Both", "Put a date on Math (Mon 1)"], ["Rehearse", "Next"]))
  tab.hover(css("h1"))
  tab.focus("Teacher")
  var seen = Map<Text, List<Text>>()
  while not tab.is_focused("Notebook") {
    seen[tab.name_of(css(":focus"))] = all_that_shows(tab)
    tab.press("tab")
  }

  expect seen.size >= 10
  for control, by_keyboard in seen {
    tab.hover(control)
    expect (control, all_that_shows(tab)) == (control, by_keyboard)
  }
}

test "on the Opponent menu, left and right do what Previous and Next do, and down still chooses" {
  set_time_limit(120s)
  (tab, clicked) = (open_tab("/"), open_tab("/", browser: "another"))
  for either in [tab, clicked] {
    either.click("Watch")
    either.type("Opponent", "sleepy")
  }

  expect becomes_true(10s, () => [tab, clicked].all(either => either.is_visible("Next")))
  game = tab.stored(:local, game_key)
  for key in "right right left right right right right right right right right left".words() {
    tab.press(key)
    button = if key == "left" { "Previous" } else { "Next" }
    if clicked.is_enabled(button) { clicked.click(button) }
    expect tab.value("Opponent") == "sleepy" and caption(tab) == caption(clicked)
  }

  expect tab.is_focused("Opponent") and tab.stored(:local, game_key) == game
  tab.press("down")
  expect tab.value("Opponent") == "sharp" and caption(tab) == ["The teacher is thinking…"]
}

test "the right arrow on the Opponent menu steps through a rehearsal, and asks once that's over" {
  tab = open_tab("/")
  tab.click("Put a date on Math (Mon 1)")
  wait(2s)
  tab.click("Rehearse")
  tab.press_in("Opponent", "right")
  expect not is_asking(tab) and caption(tab)[0] == "Rehearsal: Step 1 of 3"
  tab.click("Back to the game")
  tab.press_in("Opponent", "right")
  expect is_asking(tab)
}

// This is all that a key could change: the page, with any dialog, and what's saved.
fn whole_state(tab: BrowserTab) -> List<Text> {
  tab.texts(css("main, dialog, [aria-pressed=true]"))
    + [tab.value("Opponent"), tab.name_of(css(":focus"))]
    + tab.stored_keys(:local).map(key => tab.stored(:local, key) else "")
}

test "wherever the focus is in an argument or a rehearsal, left and right step, and that's all" {
  set_time_limit(120s)
  tab = open_tab("/")
  for label in each(["Rehearse"][..], ["Pass", "Rehearse"][..], ["Pass", "Pass"][..]) {
    tab.click(label)
    wait(1500ms)
  }

  tab.click("Next")
  tab.focus("Teacher")
  var stops = List<Text>()
  while not stops.any(stop => stop.starts_with("Physics")) {
    (control, before) = (tab.name_of(css(":focus")), whole_state(tab))
    stops.push(control)
    tab.press("right")
    after = whole_state(tab)
    tab.press("left")
    expect (control, whole_state(tab)) == (control, before)

    // A click on a button takes the focus, and this doesn't.
    tab.fire_event("Next", "click")
    expect (control, whole_state(tab)) == (control, after) and after != before
    tab.fire_event("Previous", "click")
    tab.press("tab")
  }

  expect stops.has("Opponent") and stops.size >= 12
}

test "a dialog and the editor keep left and right, though an argument is open behind them" {
  tab = open_tab("/")
  click_each(tab, ["Rehearse", "Next", "How to play"])
  tab.press_in("Steps of reasoning", "right")
  expect tab.value("Steps of reasoning") == "3"
  click_each(tab, ["Close", "Terms", "Draw a term"])
  tab.press_in("Steps", "right")
  tab.press_in("Rounds", "left")
  expect settings(tab) == "1 1 3 1"
  click_each(tab, ["Close", "Leave"])
  expect cards(tab, "accused") == ["Physics"]
}
