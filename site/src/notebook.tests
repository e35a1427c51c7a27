import test_tabs { css }
import ./page_helpers { caption, click_each, open_for_two }

with test_tabs

test "the notebook values each move against the steps that the class had then" {
  tab = open_for_two()
  click_each(tab, ["Put a date on Math (Mon 1)", "Buy a step", "Fork through Biology (Wed 3)"])
  expect tab.texts(css(".moves li")) == [
    "The teacher put a date on Math (Mon 1). Against 2 steps, 3 dates would survive.",
    "The class bought a step. Against 3 steps, 1 date would survive.",
    "The teacher forked through Biology (Wed 3). Against 3 steps, 1 date would survive.",
  ]
  expect caption(tab)[1]
    .starts_with("The teacher forked through Biology (Wed 3). No steps are left")
}
