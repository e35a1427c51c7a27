// These are about the warning that the game on the board couldn't be saved.
import random
import test_tabs { BrowserTab, css, open_tab, role, wait }
import ./page_helpers {
  caption, choose_term, click_each, is_asking, moves, open_for_two, play_mine, save_the_classic,
  stars,
}
import ./storage_helpers { game_key, open_with_saved }

with test_tabs

const unsaved = "This game couldn't be saved, so a reload would lose it."

fn count_warnings(tab: BrowserTab) -> Int {
  tab.count(css(".notebook [role=alert]", text: unsaved))
}

test "while a game can't be saved, the notebook says so, and nothing covers the desk" {
  tab = open_with_saved(none)
  tab.set_storage_full(true)
  tab.click("Put a date on Poetry (Thu 4)")
  wait(2s)
  expect tab.texts(role(:alert)) == [unsaved]
  expect moves(tab).size == 2 and stars(tab) == ["The First Week, Teacher: 2"]
  tab.set_storage_full(false)
  tab.click("Pass")
  expect tab.texts(role(:alert)).is_empty()
  tab.reload()
  expect moves(tab).size == 3
}

test "if the last move can't be saved, the notebook says so all through the argument" {
  tab = open_for_two()
  click_each(tab, ["Put a date on Math (Mon 1)", "Buy a step", "Pass"])
  tab.set_storage_full(true)
  tab.click("Pass")
  expect caption(tab)[0] == "The class makes its case"
  always(() => count_warnings(tab) == 1, () => wait(20s))
  expect tab.texts(css(".result")) == ["The teacher wins"]
  tab.set_storage_full(false)
  tab.click("Take back")
  expect count_warnings(tab) == 0
  tab.reload()
  expect moves(tab).size == 3
}

test "the warning that a game isn't saved shows before, during and after a rehearsal" {
  tab = open_for_two()
  tab.set_storage_full(true)
  for label in [
    "Put a date on Math (Mon 1)",
    "Rehearse",
    "Skip to the verdict",
    "Back to the game",
  ] {
    tab.click(label)
    expect count_warnings(tab) == 1
  }
}

test "at a verdict that overflows the notebook, the warning shows with the newest reason" {
  set_time_limit(120s)
  tab = open_for_two()
  (width, height) = each((1100, 600), (1280, 800))
  tab.set_reduced_motion(true)
  tab.resize(width, height)
  choose_term(tab, "Finals Fortnight")
  tab.set_storage_full(true)
  for _ in 0..8 { tab.press_in("Pass", "enter") }

  tab.click("Skip to the verdict")
  wait(1s)
  (notebook, warning) = (tab.bounding_box(css(".notebook")), tab.bounding_box(css(".unsaved")))

  // The notebook has scrolled, and has taken its heading under the warning.
  expect tab.bounding_box(css(".notebook h2")).y < warning.y + warning.height
  for box in [warning, tab.bounding_box(css(".survivors li:last-child"))] {
    expect max(notebook.y, 0.0) <= box.y and box.y + box.height <= notebook.y + notebook.height
  }
}

// The other browser's storage is never full, so what it holds is the game on the board.
test "whatever the page is showing, the notebook warns just when the game on the board isn't saved" {
  set_time_limit(120s)
  var rng = random.new(each(1, 2, 3)), warned_while_arguing = 0
  (tab, steady) = (open_tab("/"), open_tab("/", browser: "steady"))
  for either in [tab, steady] { click_each(either, ["Both", "Pass"]) }

  controls = [
    "Pass", "Buy a step", "Take back", "Hint", "Rehearse", "Next", "Skip to the verdict",
    "Back to the game", "Play again", "Teacher", "Both", "Watch", "Carry on from here",
    "Start again",
  ]
  for _ in 0..50 {
    if rng.chance(0.3) { tab.set_storage_full(rng.chance(0.6)) }
    within = if is_asking(tab) { "dialog" } else { ".school" }
    offered = controls.filter(label => {
      tab.count(css("{within} button:enabled", text: label)) == 1
        or within != "dialog" and tab.count(css("button:enabled[aria-label='{label}']")) == 1
    })

    control = offered[rng.below(offered.size)]
    for either in [tab, steady] { either.click(control) }

    wait(1500ms)
    is_lost = tab.stored(:local, game_key) != steady.stored(:local, game_key)
    expect (control, count_warnings(tab)) == (control, if is_lost { 1 } else { 0 })
    if is_lost and tab.is_visible("Previous") { warned_while_arguing += 1 }
  }

  expect warned_while_arguing > 0
}

test "another tab's save doesn't take the warning from a game that's still unsaved" {
  (tab, other) = (open_for_two(), open_tab("/"))
  tab.set_storage_full(true)
  tab.click("Put a date on Math (Mon 1)")
  tab.set_storage_full(false)
  other.click("Pass")
  wait(1s)
  expect count_warnings(tab) == 1 and count_warnings(other) == 0
}

test "a game with no rounds says if it isn't saved, and isn't argued again while a quiz is made" {
  tab = save_the_classic()
  tab.set_storage_full(true)
  play_mine(tab, "The Classic")
  expect tab.count(css(".notebook p"), showing: "This game couldn't be saved") == 1
  tab.set_storage_full(false)
  click_each(tab, ["Terms", "Pop quiz: make up a new calendar"])
  expect caption(tab) == ["Drawing up a calendar…"]
}
