import test_tabs { BrowserTab, css, open_tab, role, wait }
import ./page_helpers { click_each, open_for_two }

with test_tabs

// Leaves the pointer on an element while the page plays on to a verdict. The element's own label
// follows the board, so at every moment a tip has to say the same, or not show.
fn rest_on(tab: BrowserTab, target: Str) {
  tab.hover(target)
  var has_shown = false
  always(
    () => tab.texts(role(:tooltip)).all(tip => tip == tab.name_of(target)),
    () => {
      for _ in 0..20 {
        wait(1s)
        if tab.count(role(:tooltip)) == 1 { has_shown = true }
      }
    },
  )

  expect has_shown and tab.is_disabled("Next")
}

test "through a whole game and its argument, each card's tip is true of the board" {
  set_time_limit(120s)
  tab = open_tab("/")
  tab.click("Watch")

  // With the first of these waits, a move is made while the tip is about to appear.
  wait(each(1100ms, 1500ms))
  rest_on(tab, css("g:nth-child({each(1..=9)} of :has(> .stop-card)) > .stop-card"))
}

test "through a whole argument, each button's tip says what the button does now" {
  set_time_limit(120s)
  tab = open_for_two()
  click_each(tab, ["Pass", "Pass", "Pass", "Pass", "Next", "Play the argument"])
  tab.hover(css("h1"))
  rest_on(tab, css(".desk button.icon:nth-child({each(1..=4)})"))
}
