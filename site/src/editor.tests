import test_tabs { BrowserTab, css, open_tab, wait }
import ./page_helpers {
  at_rest, caption, cards, choose_term, click_each, has_route, moves, numbers, open_editor,
  open_for_two, put_dates, settings,
}

with test_tabs

fn board(tab: BrowserTab) -> (List<Text>, Int) {
  (tab.texts(css(".board")), tab.count(css(".route")))
}

test "a new term is five joined classroom stops, with The First Week's figures" {
  tab = open_editor("Draw a term")
  expect cards(tab, "stop") == ["Math", "History", "Biology", "Poetry", "Physics"]
  expect tab.count(css(".route")) == 4 and settings(tab) == "2 1 2 1" and tab.value("Title") == ""
  put_dates(tab, "Math History Biology Poetry Physics")
  expect numbers(tab) == ["Math 5", "History 4", "Biology 3", "Poetry 2", "Physics 1"]
  expect cards(tab, "safe") == ["Math", "History", "Biology"]
  tab.type("Steps", "5")
  expect cards(tab, "safe").is_empty()
}

test "the numbers, the gold and what's cut off follow each change, and Undo" {
  tab = open_editor("Draw a term")
  click_each(tab, ["Add Zoo (Tue 2)", "Add Museum (Wed 3)"])
  for name in [
    "Math to Zoo", "Zoo to Biology", "Zoo to Museum", "History to Museum", "Museum to Poetry",
  ] {
    expect tab.count(css("[data-route='{name}']")) == 1
  }

  click_each(tab, ["Routes", "Remove Zoo to Biology", "Remove History to Museum"])
  put_dates(tab, "Zoo Museum Biology Physics")
  drawn = numbers(tab)
  expect drawn == ["Zoo 3", "Museum 2", "Biology 2", "Physics 1"]
  expect cards(tab, "safe") == ["Zoo"] and tab.count(css(".route")) == 7
  click_each(tab, ["Routes", "Remove Poetry to Physics"])
  expect cards(tab, "cut_off") == ["Zoo", "Museum", "Biology", "Physics"]
    and numbers(tab).is_empty()
  tab.click(each("Undo", "Join Poetry to Physics"))
  expect numbers(tab) == drawn
}

test "days are removed from a copy of The First Week, and Undo brings back just the calendar" {
  tab = open_editor("Copy this term")
  first_week = board(tab)
  expect first_week == board(open_tab("/")) and tab.value("Title") == "The First Week"
  tab.click("Remove a day")
  expect numbers(tab) == ["Zoo 2", "Museum 1"] and cards(tab, "cut_off") == ["Drama"]
  tab.click("Remove a day")
  expect numbers(tab) == ["Zoo 1", "Drama 1"] and cards(tab, "stop") == ["Math", "Biology"]
  expect has_route(tab, "Zoo to Biology", "longest")
    and has_route(tab, "Drama to Biology", "longest")
  expect tab.count(css(".stop-card")) == 4
  tab.type("Rounds", "0")
  click_each(tab, ["Undo", "Undo"])
  expect board(tab) == first_week and tab.is_disabled("Undo") and settings(tab) == "0 1 2 1"
}

test "a copy has the opening board, with no extra step and three rounds at most" {
  tab = open_tab("/")
  choose_term(tab, "Finals Fortnight")
  opening = board(tab)
  tab.click("Class")
  wait(2s)
  expect board(tab) != opening
  click_each(tab, ["Terms", "Copy this term"])
  expect board(tab) == opening and settings(tab) == "3 2 3 2" and tab.is_disabled("Add a day")
}

test "a key changes the board and changes it back, and a double click changes it once" {
  tab = open_editor("Draw a term")
  (tool, change, opposite) = each(
    ("Stops", "Add Zoo (Tue 2)", "Rub out Zoo (Tue 2)"),
    ("Dates", "Put a date on Poetry (Thu 4)", "Take the date off Poetry (Thu 4)"),
    ("Routes", "Remove History to Biology", "Join History to Biology"),
  )
  tab.press_in(tool, "enter")
  tab.press_in(change, "enter")
  expect tab.is_focused(opposite)
  tab.press("space")
  expect tab.is_focused(change)
  tab.double_click(change)
  expect tab.is_visible(opposite)
}

test "the page's move waits while a term is drawn, and the game's keys do nothing" {
  tab = open_tab("/")
  click_each(tab, ["Put a date on Poetry (Thu 4)", "Terms", "Draw a term"])
  tab.press("u")
  wait(1m)
  tab.click("Close")
  expect moves(tab).size == 1 and tab.is_focused("Terms")
  wait(2s)
  expect moves(tab).size == 2
}

test "an argument waits too" {
  tab = open_for_two()
  click_each(tab, ["Pass", "Pass", "Pass", "Pass", "Terms", "Draw a term"])
  tab.press("right")
  wait(1m)
  tab.click("Close")
  expect caption(tab)[0] == "The class makes its case"
  wait(3s)
  expect caption(tab)[0] == "Step 1 of 2"
}

test "leaving with any kind of change asks first" {
  tab = open_tab("/")
  before = at_rest(tab)
  click_each(tab, ["Terms", "Draw a term"])
  match each(0, 1, 2) {
    0 => tab.click("Add a day")
    1 => tab.type("Title", "Mine")
    else => tab.type("Steps for sale", "3")
  }

  drawn = at_rest(tab)
  click_each(tab, ["Close", "Keep drawing"])
  expect at_rest(tab) == drawn
  click_each(tab, ["Close", "Leave"])
  expect at_rest(tab) == before
  click_each(tab, ["Terms", "Draw a term"])
  expect tab.is_disabled("Undo")
}

test "the browser asks before a reload, unless the change has been undone" {
  tab = open_editor("Draw a term")
  click_each(tab, ["Add a day", "Undo"])
  tab.reload()
  expect tab.browser_messages().is_empty()
  click_each(tab, ["Terms", "Draw a term", "Add a day"])
  tab.reload()
  expect tab.browser_messages() == ["Leave site?"]
}
