// These run in Chromium, since they're about where things are on the screen.
import test_tabs { BrowserTab, css, open_tab, wait }
import ./game { Side }
import ./page_helpers { caption, choose_term, open_for_two }
import ./search { options }
import ./terms

with test_tabs

test "a pointer that rests low on the button for a step stays on it" {
  set_time_limit(120s)
  tab = open_for_two()
  tab.resize(600, 1400)
  tab.click("Put a date on Math (Mon 1)")
  before = tab.bounding_box("Buy a step")
  tab.point_at("Buy a step", before.width / 2.0, before.height - 4.0)
  expect tab.bounding_box("Buy a step") == before and caption(tab)[0] == "Buy a step"
}

test "a preview that lengthens the longest run doesn't push the board down" {
  set_time_limit(120s)
  tab = open_for_two()
  choose_term(tab, "Finals Fortnight")
  tab.resize(1280, 600)
  before = tab.bounding_box(css(".board"))
  tab.hover("Put a date on French (Mon 8)")
  expect tab.bounding_box(css(".board")) == before
  expect caption(tab)[0] == "Put a date on French (Mon 8)"
}

test "in any window, no preview moves the board, the desk or a button" {
  set_time_limit(4m)
  (width, height) = each((320, 640), (600, 1200), (720, 900), (1030, 900), (1280, 600))
  tab = open_for_two()
  choose_term(tab, "Finals Fortnight")
  tab.resize(width, height)
  parts = css(".board, .desk, .desk button")
  var game = terms.all[5].start(:teacher)
  for _ in Side.all {
    tab.hover(css("h1"))
    at_rest = tab.bounding_boxes(parts)
    for option in options(game) {
      move = wording.command(option.move)
      tab.fire_event(move, "pointerenter")
      expect (move, tab.bounding_boxes(parts)) == (move, at_rest)
    }

    // The best move makes the run longer, which leaves the scoreboard less room.
    best = options(game)[0]
    tab.click(wording.command(best.move))
    game = best.game
  }
}

test "in a short window, the desk doesn't hide the move that has the focus" {
  set_time_limit(120s)
  tab = open_for_two()
  tab.resize(1280, 600)
  tab.focus("Put a date on Pottery (Wed 3)")
  tab.press("tab")
  expect tab.is_focused("Put a date on Chess (Wed 3)")
  expect not tab.bounding_box(css(":focus")).overlaps(tab.bounding_box(css(".desk")))
}

test "on a phone that's on its side, the desk doesn't hide the date under suspicion" {
  set_time_limit(120s)
  tab = open_for_two()
  tab.click("Rehearse")
  tab.resize(844, 390)
  wait(3s)
  expect not tab.bounding_box(css(".is-accused")).overlaps(tab.bounding_box(css(".desk")))
}

fn is_in_sight(tab: BrowserTab, selector: Str) -> Bool {
  box = tab.bounding_boxes(css(selector))[0]
  box.y >= 0.0 and box.y + box.height <= tab.bounding_box(css(".desk")).y
}

test "in any window, each move is in sight while it has the focus, and so is each step" {
  set_time_limit(4m)
  (width, height) = each((320, 640), (667, 375), (844, 390), (1030, 500), (1280, 600))
  tab = open_for_two()
  tab.set_reduced_motion(true)
  choose_term(tab, "The Logic Club")
  tab.resize(width, height)
  tab.click("Pass")
  tab.focus("How to play")
  for _ in 0..tab.count(css(".target")) {
    tab.press("tab")
    expect is_in_sight(tab, ".target:focus")
  }

  tab.click("Rehearse")
  for _ in 1..=2 {
    tab.press("right")
    expect is_in_sight(tab, ".is-accused")
    tab.press("right")
  }

  tab.press("right")
  expect is_in_sight(tab, ".is-surprise")
}

test "on a phone, a hint's ring isn't left behind the desk" {
  set_time_limit(120s)
  tab = open_tab("/")
  tab.resize(390, 700)
  choose_term(tab, "Finals Fortnight")
  tab.click("Hint")
  wait(3s)
  expect caption(tab)[0] == "Hint: Fork through Coding (Mon 8)"
  expect is_in_sight(tab, ".hinted .reach")
}
