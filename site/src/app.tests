import test_tabs { css, open_tab }
import ./page_helpers { cards, has_route, numbers }

with test_tabs

test "the first board numbers each date by the step at which it falls" {
  tab = open_tab("/")
  expect tab.texts(css(".day")) == ["Mon 1", "Tue 2", "Wed 3", "Thu 4", "Fri 5"]
  expect numbers(tab) == ["Zoo 3", "Drama 3", "Museum 2", "Band 2", "Physics 1"]
  expect cards(tab, "safe") == ["Zoo", "Drama"]
  expect cards(tab, "stop") == ["Math", "Pottery", "Chess", "Poetry"]
  expect tab.count(css(".route")) == 10
  expect has_route(tab, "Museum to Poetry", "longest")
}
