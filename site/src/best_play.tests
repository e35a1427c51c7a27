import test_tabs { BrowserTab, wait }
import ./page_helpers { caption, cards, click_each, open_editor, put_dates }

with test_tabs

fn answer(tab: BrowserTab) -> Text {
  wait(1s)
  caption(tab)[0]
}

test "the steps that the class needs follow the dates, the rounds and the supplies" {
  tab = open_editor("Draw a term")
  expect answer(tab) == "With best play, the class needs 1 step to win"
  put_dates(tab, "Math History Biology Poetry")
  for (figure, value, needed) in [
    ("Steps", 9, 4), ("Dates to add", 0, 3), ("Steps for sale", 3, 2), ("Rounds", 0, 4),
  ] {
    tab.type(figure, "{value}")
    expect answer(tab) == "With best play, the class needs {needed} steps to win"
  }

  put_dates(tab, "Physics")
  expect answer(tab) == "With best play, the class needs 5 steps to win"
}

test "the class may need fewer steps than a gold date takes, and without a way there's no number" {
  tab = open_editor("Draw a term")
  click_each(tab, ["Add Zoo (Tue 2)", "Add Museum (Wed 3)"])
  put_dates(tab, "Zoo Museum Biology Physics")
  click_each(tab, ["Routes", "Remove Zoo to Biology", "Remove History to Museum"])
  expect answer(tab) == "With best play, the class needs 2 steps to win"
    and cards(tab, "safe") == ["Zoo"]
  tab.click("Remove Poetry to Physics")
  always(() => caption(tab)[0] == "There's no way through this term", () => wait(1s))
  tab.click("Undo")
  expect answer(tab) == "With best play, the class needs 2 steps to win"
}

test "no old answer shows while the next is worked out, and drawing goes on meanwhile" {
  tab = open_editor("Copy this term")
  expect answer(tab) == "With best play, the class needs 3 steps to win"
  working: Text = "Working out what the class needs…"
  tab.type("Rounds", "0")
  always(() => caption(tab)[0] == working, () => put_dates(tab, "Math Poetry"))
  always(() => caption(tab)[0] == working or caption(tab)[0].contains("5 steps"), () => wait(1s))
  expect answer(tab) == "With best play, the class needs 5 steps to win"
}
