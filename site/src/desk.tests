// These run in Chromium, since they're about where things are on the screen.
import test_tabs { css, wait }
import ./game { Side }
import ./page_helpers { caption, choose_term, open_for_two }
import ./search { options }
import ./terms

with test_tabs

test "a pointer that rests low on the button for a step stays on it" {
  set_time_limit(120s)
  tab = open_for_two()
  tab.resize(600, 1400)
  tab.click("Put a date on Math (Mon 1)")
  before = tab.bounding_box("Buy a step")
  tab.point_at("Buy a step", before.width / 2.0, before.height - 4.0)
  expect tab.bounding_box("Buy a step") == before and caption(tab)[0] == "Buy a step"
}

test "a preview that lengthens the longest run doesn't push the board down" {
  set_time_limit(120s)
  tab = open_for_two()
  choose_term(tab, "Finals Fortnight")
  tab.resize(1280, 600)
  before = tab.bounding_box(css(".board"))
  tab.hover("Put a date on French (Mon 8)")
  expect tab.bounding_box(css(".board")) == before
  expect caption(tab)[0] == "Put a date on French (Mon 8)"
}

test "in any window, no preview moves the board, the desk or a button" {
  set_time_limit(4m)
  (width, height) = each((320, 640), (600, 1200), (720, 900), (1030, 900), (1280, 600))
  tab = open_for_two()
  choose_term(tab, "Finals Fortnight")
  tab.resize(width, height)
  parts = css(".board, .desk, .desk button")
  var game = terms.all[5].start(:teacher)
  for _ in Side.all {
    tab.hover(css("h1"))
    at_rest = tab.bounding_boxes(parts)
    for option in options(game) {
      move = wording.command(option.move)
      tab.fire_event(move, "pointerenter")
      expect (move, tab.bounding_boxes(parts)) == (move, at_rest)
    }

    // The best move makes the run longer, which leaves the scoreboard less room.
    best = options(game)[0]
    tab.click(wording.command(best.move))
    game = best.game
  }
}
