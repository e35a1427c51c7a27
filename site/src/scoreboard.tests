import test_tabs { BrowserTab, css, open_tab }
import ./page_helpers { caption, cards, click_each, open_for_two }

with test_tabs

fn figures(tab: BrowserTab) -> List<Text> { tab.texts(css(".supply, .round, .count")) }

fn pips(tab: BrowserTab) -> List<Int> {
  [".date", ".date.safe", ".step"].map(kind => tab.count(css(".pips {kind}")))
}

test "the scoreboard follows the rounds, the supplies, the run and the steps" {
  tab = open_for_two()
  expect figures(tab) == [
    "1 date to add",
    "Round 1 of 2",
    "Longest run: 3 dates",
    "The class has 2 steps",
    "1 step for sale",
  ]
  tab.click("Put a date on Math (Mon 1)")
  expect figures(tab)[..3] == ["0 dates to add", "Round 1 of 2", "Longest run: 4 dates"]
  expect pips(tab) == [4, 2, 2]
  tab.click("Buy a step")
  expect figures(tab) == [
    "0 dates to add",
    "Round 2 of 2",
    "Longest run: 4 dates",
    "The class has 3 steps",
    "0 steps for sale",
  ]
  expect pips(tab) == [4, 1, 3]
  click_each(tab, ["Pass", "Pass"])
  expect figures(tab)[1] == "Time's up"
}

test "pointing at a step previews it on the scoreboard and on the board" {
  tab = open_for_two()
  tab.click("Put a date on Math (Mon 1)")
  tab.hover("Buy a step")
  expect figures(tab)[3..] == ["The class has 3 steps", "0 steps for sale"]
  expect cards(tab, "safe") == ["Math"]
  tab.hover(css("h1"))
  expect figures(tab)[3..] == ["The class has 2 steps", "1 step for sale"]
  expect cards(tab, "safe") == ["Math", "Zoo", "Drama"]
}

test "the side that's ahead smiles, and a tie goes to the class" {
  tab = open_for_two()
  expect tab.count(css(".teacher .ahead")) == 1 and tab.count(css(".ahead")) == 1
  click_each(tab, ["Pass", "Buy a step"])
  expect tab.count(css(".class .ahead")) == 1 and tab.count(css(".ahead")) == 1
}

test "the scoreboard says who plays each side" {
  tab = open_tab("/")
  expect tab.texts(css(".nameplate small")) == ["You", "Sharp computer"]
  tab.type("Opponent", "ruthless")
  tab.click("Class")
  expect tab.texts(css(".nameplate small")) == ["Ruthless computer", "You"]
}

test "the notebook values each move against the steps that the class had then" {
  tab = open_for_two()
  click_each(tab, ["Put a date on Math (Mon 1)", "Buy a step", "Fork through Biology (Wed 3)"])
  expect tab.texts(css(".moves li")) == [
    "The teacher put a date on Math (Mon 1). Against 2 steps, 3 dates would survive.",
    "The class bought a step. Against 3 steps, 1 date would survive.",
    "The teacher forked through Biology (Wed 3). Against 3 steps, 1 date would survive.",
  ]
  expect caption(tab)[1]
    .starts_with("The teacher forked through Biology (Wed 3). No steps are left")
}
