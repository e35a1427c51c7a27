import test_tabs { BrowserTab, css, open_tab }
import ./page_helpers { click_each, figures, open_for_two, players }

with test_tabs

fn pips(tab: BrowserTab) -> List<Int> {
  [".date", ".date.safe", ".step"].map(kind => tab.count(css(".pips {kind}")))
}

test "the scoreboard follows the rounds, the supplies, the run and the steps" {
  tab = open_for_two()
  expect figures(tab) == [
    "1 date to add",
    "Round 1 of 2",
    "Longest run: 3 dates",
    "The class has 2 steps",
    "1 step for sale",
  ]
  tab.click("Put a date on Math (Mon 1)")
  expect figures(tab)[..3] == ["0 dates to add", "Round 1 of 2", "Longest run: 4 dates"]
  expect pips(tab) == [4, 2, 2]
  tab.click("Buy a step")
  expect figures(tab) == [
    "0 dates to add",
    "Round 2 of 2",
    "Longest run: 4 dates",
    "The class has 3 steps",
    "0 steps for sale",
  ]
  expect pips(tab) == [4, 1, 3]
  click_each(tab, ["Pass", "Pass"])
  expect figures(tab)[1] == "Time's up"
}

test "the side that's ahead smiles, and a tie goes to the class" {
  tab = open_for_two()
  expect tab.count(css(".teacher .ahead")) == 1 and tab.count(css(".ahead")) == 1
  click_each(tab, ["Pass", "Buy a step"])
  expect tab.count(css(".class .ahead")) == 1 and tab.count(css(".ahead")) == 1
}

test "the scoreboard says who plays each side" {
  tab = open_tab("/")
  expect players(tab) == ["You", "Sharp computer"]
  tab.type("Opponent", "ruthless")
  tab.click("Class")
  expect players(tab) == ["Ruthless computer", "You"]
}
