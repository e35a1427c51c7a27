// These are about double clicks on a move.
import test_tabs { BrowserTab, css }
import ./page_helpers { caption, open_for_two }
import ./search { options }
import ./terms
import ./wording

with test_tabs

test "a double click on Pass doesn't spend the other side's turn" {
  tab = open_for_two()
  tab.click("Put a date on Poetry (Thu 4)")
  tab.click("Buy a step")
  tab.double_click("Pass")
  expect caption(tab)[0] == "Your move, Class" and tab.texts(css(".round")) == ["Round 2 of 2"]
  tab.click("Close Math to Zoo")
  tab.click("Skip to the verdict")
  expect tab.texts(css(".result")) == ["The class wins"]
}

test "two separate clicks on Pass, or two presses of Enter, still pass twice" {
  tab = open_for_two()
  tab.click("Pass")
  tab.click("Pass")
  expect tab.count(css(".moves li")) == 2
  tab.press("enter")
  tab.press("enter")
  expect caption(tab)[0] == "The class makes its case"
}

// This is the game as a person sees it.
fn state_of_play(tab: BrowserTab) -> List<Text> {
  tab.hover(css("h1"))
  tab.texts(css(".caption, .scoreboard, .board, .moves"))
}

// This runs in Chromium, where the second click goes to whatever is under the pointer by then.
test "a double click on any move does just what one click does, on any turn" {
  set_time_limit(4m)
  tab = open_for_two()
  tab.set_reduced_motion(true)
  tab.resize(each(390, 1280), 1000)
  var game = terms.all[0].start(:teacher)
  for _ in 0..each(0, 1, 3) {
    tab.click("Pass")
    game = game.after(:pass)
  }

  for option in options(game) {
    move = wording.command(option.move)
    tab.click(move)
    after_one_click = state_of_play(tab)
    tab.press("u")
    tab.double_click(move)
    expect (move, state_of_play(tab)) == (move, after_one_click)
    tab.press("u")
  }
}
