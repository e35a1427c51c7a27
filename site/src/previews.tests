// These are about what a preview shows. That it moves nothing is in desk.tests.
import test_tabs { css }
import ./page_helpers {
  at_rest, caption, cards, click_each, figures, has_route, numbers, open_for_two,
}

with test_tabs

test "pointing at a move previews it, and pointing away puts the board back" {
  tab = open_for_two()
  before = numbers(tab)
  tab.hover("Put a date on Poetry (Thu 4)")
  expect numbers(tab) == ["Zoo 4", "Drama 3", "Museum 3", "Poetry 2", "Band 2", "Physics 1"]
  expect caption(tab)[1]
    == "The longest run would go from 3 to 4 dates. Against 2 steps, 3 dates would survive."
  expect has_route(tab, "Math to Zoo", "longest") and has_route(tab, "Math to Drama", "open")
  tab.hover(css("h1"))
  expect numbers(tab) == before
  expect caption(tab)[0] == "Your move, Teacher"
}

test "pointing at a step previews it on the scoreboard and on the board" {
  tab = open_for_two()
  tab.click("Put a date on Math (Mon 1)")
  tab.hover("Buy a step")
  expect figures(tab)[3..] == ["The class has 3 steps", "0 steps for sale"]
  expect cards(tab, "safe") == ["Math"]
  tab.hover(css("h1"))
  expect figures(tab)[3..] == ["The class has 2 steps", "1 step for sale"]
  expect cards(tab, "safe") == ["Math", "Zoo", "Drama"]
}

test "the keyboard previews a step before it's bought, as the pointer does" {
  tab = open_for_two()
  tab.click("Put a date on Math (Mon 1)")
  tab.focus("Buy a step")
  expect cards(tab, "safe") == ["Math"]
  expect caption(tab)[1]
    == "The longest run would stay at 4 dates. Against 3 steps, 1 date would survive."
  tab.focus("Hint")
  expect cards(tab, "safe") == ["Math", "Zoo", "Drama"]
}

test "the desk's buttons and the board's preview alike, for the pointer and for the focus" {
  tab = open_for_two()
  click_each(tab, ["Put a date on Math (Mon 1)", "Buy a step", "Pass"])
  before = at_rest(tab)
  move = each("Pass", "Close Math to Zoo")
  tab.hover(move)
  by_pointer = tab.screen()
  expect caption(tab)[0] == move
  tab.hover(css("h1"))
  expect tab.screen() == before[0]
  tab.focus(move)
  expect tab.screen() == by_pointer
  tab.focus("Hint")
  expect caption(tab)[0] == "Your move, Class"
}
