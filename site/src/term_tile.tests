import test_tabs { css, open_tab }

with test_tabs

test "a term's tile shows its size and its calendar" {
  tab = open_tab("/")
  tab.click("Terms")
  expect tab.texts(css(".term small"))[..3]
    == ["5 days, 2 rounds", "6 days, 2 rounds", "7 days, 3 rounds"]
  expect ["path", "circle", ".date"].map(
    part => tab.count(css(".term:first-child .thumbnail {part}"))
  ) == [10, 9, 5]
}
