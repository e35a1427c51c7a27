import test_tabs { BrowserTab, css, open_tab, wait }
import ./page_helpers {
  caption, carry_on_as, click_each, date_math, moves, open_for_two, play_with_no_rounds, stars,
}

with test_tabs

const no_star_note = "This game has changed hands, so it earns no star."

fn lines(tab: BrowserTab) -> List<Text> { tab.texts(css(".notebook :is(h2, h3, p, li)")) }

test "the notebook values each move against the steps that the class had then" {
  tab = open_for_two()
  click_each(tab, ["Put a date on Math (Mon 1)", "Buy a step", "Fork through Biology (Wed 3)"])
  expect tab.texts(css(".moves li")) == [
    "The teacher put a date on Math (Mon 1). Against 2 steps, 3 dates would survive.",
    "The class bought a step. Against 3 steps, 1 date would survive.",
    "The teacher forked through Biology (Wed 3). Against 3 steps, 1 date would survive.",
  ]
  expect caption(tab)[1]
    .starts_with("The teacher forked through Biology (Wed 3). No steps are left")
}

test "a term with no rounds has its title above the argument, and is a finished game like any other" {
  tab = open_tab("/")
  tab.click("Class")
  play_with_no_rounds(tab, "Empty")
  tab.click("Skip to the verdict")
  expect lines(tab)[..3] == [
    "Empty",
    "This term was drawn by hand. No win is promised, and it earns no stars.",
    "The argument",
  ]
  expect tab.is_disabled("Take back")
    and tab.is_enabled("Play again")
    and tab.is_enabled("Pop quiz")
  expect stars(tab).is_empty()
  tab.click("Terms")
  expect tab.texts(css(".term[aria-current=true] b")) == ["Empty"]
}

test "a change of hands is noted once, under the moral in play and after the reasons in a rehearsal" {
  tab = open_tab("/")
  date_math(tab)
  expect moves(tab)[1] == "The class bought a step."
  carry_on_as(tab, "Both")
  expect lines(tab)[..3] == [
    "The First Week",
    "A date that the class can't go round is worth two that it can.",
    no_star_note,
  ]
  expect lines(tab).count(line => line == no_star_note) == 1
  click_each(tab, ["Rehearse", "Skip to the verdict"])
  rehearsed = lines(tab)
  expect rehearsed[rehearsed.size - 2..]
    == ["Math (Mon 1): It would take 4 steps to rule out, and the class has 3.", no_star_note]
  expect rehearsed.count(line => line == no_star_note) == 1 and not rehearsed.has("The First Week")

  // H does nothing in a rehearsal, and U ends it.
  before = tab.texts(css("main"))
  tab.press("h")
  always(() => tab.texts(css("main")) == before, () => wait(1s))
  tab.press("u")
  expect caption(tab)[0] == "Your move, Class"
  expect moves(tab) == ["The teacher put a date on Math (Mon 1)."]
}
