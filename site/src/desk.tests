// These run in Chromium, since they're about where things are on the screen.
import test_tabs { BoundingBox, BrowserTab, css, open_tab, wait }
import ./game { Side }
import ./page_helpers { caption, choose_term, click_each, open_for_two }
import ./search { options }
import ./terms

with test_tabs

test "a pointer that rests low on the button for a step stays on it" {
  set_time_limit(120s)
  tab = open_for_two()
  tab.resize(600, 1400)
  tab.click("Put a date on Math (Mon 1)")
  before = tab.bounding_box("Buy a step")
  tab.point_at("Buy a step", before.width / 2.0, before.height - 4.0)
  expect tab.bounding_box("Buy a step") == before and caption(tab)[0] == "Buy a step"
}

test "a preview that lengthens the longest run doesn't push the board down" {
  set_time_limit(120s)
  tab = open_for_two()
  choose_term(tab, "Finals Fortnight")
  tab.resize(1280, 600)
  before = tab.bounding_box(css(".board"))
  tab.hover("Put a date on French (Mon 8)")
  expect tab.bounding_box(css(".board")) == before
  expect caption(tab)[0] == "Put a date on French (Mon 8)"
}

test "in any window, no preview moves the board, the desk or a button" {
  set_time_limit(4m)
  (width, height) = each((320, 640), (600, 1200), (720, 900), (1030, 900), (1280, 600))
  tab = open_for_two()
  choose_term(tab, "Finals Fortnight")
  tab.resize(width, height)
  parts = css(".board, .desk, .desk button")
  var game = terms.all[5].start(:teacher)
  for _ in Side.all {
    tab.hover(css("h1"))
    at_rest = tab.bounding_boxes(parts)
    for option in options(game) {
      move = wording.command(option.move)
      tab.fire_event(move, "pointerenter")
      expect (move, tab.bounding_boxes(parts)) == (move, at_rest)
    }

    // The best move makes the run longer, which leaves the scoreboard less room.
    best = options(game)[0]
    tab.click(wording.command(best.move))
    game = best.game
  }
}

test "in a short window, the desk doesn't hide the move that has the focus" {
  set_time_limit(120s)
  tab = open_for_two()
  tab.resize(1280, 600)
  tab.focus("Put a date on Pottery (Wed 3)")
  tab.press("tab")
  expect tab.is_focused("Put a date on Chess (Wed 3)")
  expect not tab.bounding_box(css(":focus")).overlaps(tab.bounding_box(css(".desk")))
}

test "on a phone that's on its side, the desk doesn't hide the date under suspicion" {
  set_time_limit(120s)
  tab = open_for_two()
  tab.click("Rehearse")
  tab.resize(844, 390)
  wait(3s)
  expect not tab.bounding_box(css(".is-accused")).overlaps(tab.bounding_box(css(".desk")))
}

fn is_in_sight(tab: BrowserTab, selector: Str) -> Bool {
  box = tab.bounding_boxes(css(selector))[0]
  box.y >= 0.0 and box.y + box.height <= tab.bounding_box(css(".desk")).y
}

test "in any window, each move is in sight while it has the focus, and so is each step" {
  set_time_limit(4m)
  (width, height) = each((320, 640), (667, 375), (844, 390), (1030, 500), (1280, 600))
  tab = open_for_two()
  tab.set_reduced_motion(true)
  choose_term(tab, "The Logic Club")
  tab.resize(width, height)
  tab.click("Pass")
  tab.focus("How to play")
  for _ in 0..tab.count(css(".target")) {
    tab.press("tab")
    expect is_in_sight(tab, ".target:focus")
  }

  tab.click("Rehearse")
  for _ in 1..=2 {
    tab.press("right")
    expect is_in_sight(tab, ".is-accused")
    tab.press("right")
  }

  tab.press("right")
  expect is_in_sight(tab, ".is-surprise")
}

test "on a phone, a hint's ring isn't left behind the desk" {
  set_time_limit(120s)
  tab = open_tab("/")
  tab.resize(390, 700)
  choose_term(tab, "Finals Fortnight")
  tab.click("Hint")
  wait(3s)
  expect caption(tab)[0] == "Hint: Fork through Coding (Mon 8)"
  expect is_in_sight(tab, ".hinted .reach")
}

// A ring on the board swells by 15%, and its line is up to 6 pixels thick. One on the desk lies 4
// pixels outside its button.
fn ring(tab: BrowserTab) -> BoundingBox {
  box = tab.bounding_box(css(".hinted .reach, .desk .hinted"))
  swell = if tab.count(css(".desk .hinted")) == 1 { 0.0 } else { 0.075 }
  (across, down) = (box.width * swell + 4.0, box.height * swell + 4.0)
  BoundingBox {
    x: box.x - across,
    y: box.y - down,
    width: box.width + 2.0 * across,
    height: box.height + 2.0 * down,
  }
}

test "in any window, scrolled either way, the whole of each kind of ring comes into sight" {
  set_time_limit(4m)
  tab = open_for_two()
  tab.set_reduced_motion(true)
  (term, moves, hint) = each(
    ("The First Week", [], "Put a date on Math (Mon 1)"),
    ("The First Week", ["Put a date on Poetry (Thu 4)"], "Close Math to Zoo"),
    ("The First Week", ["Pass", "Pass", "Pass"], "Buy a step"),
    ("Finals Fortnight", [], "Fork through Coding (Mon 8)"),
  )
  choose_term(tab, term)
  click_each(tab, moves)
  windows = [(200, 340), (320, 256), (320, 568), (390, 700), (568, 320), (844, 390), (1280, 200)]
  for (width, height) in windows {
    tab.resize(width, height)
    for start in ["Teacher", "Notebook"] {
      tab.hover(start)
      tab.press("h")
      wait(1s)
      expect tab.name_of(css(".hinted")) == hint
      (box, place) = (ring(tab), "{width} by {height}, from {start}")
      is_inside =
        0.0 <= box.x <= F64(width) - box.width and 0.0 <= box.y <= F64(height) - box.height
      is_hidden = hint != "Buy a step" and box.overlaps(tab.bounding_box(css(".desk")))
      expect (place, is_inside, is_hidden) == (place, true, false)
    }
  }
}
