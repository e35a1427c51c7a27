// These are about playing a term that's been drawn.
import test_tabs { BrowserTab, becomes_true, css, wait }
import ./page_helpers {
  at_rest, caption, cards, click_each, moves, my_titles, numbers, open_editor, play_mine, put_dates,
  save_as, save_the_classic, written,
}

with test_tabs

test "with no rounds the argument starts at once, and the class has exactly the term's steps" {
  tab = save_the_classic()
  play_mine(tab, "The Classic")
  expect caption(tab)[0] == "The class makes its case"
  expect tab.texts(css(".notebook h2")) == ["The Classic", "The argument"]
  for name in ["Physics", "Poetry", "Biology", "History", "Math"] {
    expect becomes_true(4s, () => cards(tab, "accused") == [name])
  }

  wait(4s)
  expect caption(tab)[0] == "No surprise is possible The class wins"
  click_each(tab, ["Terms", "Edit The Classic"])
  tab.type("Steps", "4")
  tab.click("Save")
  play_mine(tab, "The Classic")
  click_each(tab, ["Class", "Skip to the verdict"])
  expect cards(tab, "surprise") == ["Math"]
  tab.click("Play again")
  expect caption(tab)[0] == "The class makes its case"
  tab.reload()
  expect cards(tab, "surprise") == ["Math"]
}

test "editing or deleting a term doesn't change a game that was begun on it" {
  (tab, other) = (open_editor("Draw a term"), open_editor("Draw a term"))
  save_as(tab, "A")
  save_as(other, "B")
  play_mine(tab, "A")
  click_each(tab, ["Both", "Put a date on Math (Mon 1)"])
  before = at_rest(tab)
  click_each(tab, ["Terms", "Edit A"])
  put_dates(tab, "Physics")
  tab.click("Save")
  play_mine(tab, "A")
  tab.click("Keep playing")
  tab.reload()
  expect at_rest(tab) == before
  click_each(tab, ["Terms", "Delete A", "Delete"])
  tab.reload()
  expect at_rest(tab) == before and numbers(tab) == ["Math 1"] and moves(tab).size == 1
  tab.click("Terms")
  expect my_titles(tab) == ["B"]
}

const lessons = "Math History Biology Poetry Physics French Algebra Maps Logic Reading"

fn draw_ten_dates() -> BrowserTab {
  tab = open_editor("Draw a term")
  for _ in 0..5 { tab.click("Add a day") }

  put_dates(tab, lessons)
  for (figure, value) in [
    ("Rounds", 3), ("Dates to add", 0), ("Steps", 10), ("Steps for sale", 3),
  ] {
    tab.type(figure, "{value}")
  }

  wait(1s)
  tab
}

fn buy_three_steps(tab: BrowserTab) {
  tab.click("Both")
  for _ in 0..3 { click_each(tab, ["Pass", "Buy a step"]) }

  tab.click("Skip to the verdict")
}

test "on ten dates in a row, the class wins with 13 steps, and each date has its reason" {
  tab = draw_ten_dates()
  expect caption(tab)[0] == "With best play, the class needs 7 steps to win"
  save_as(tab, "Ten")
  play_mine(tab, "Ten")
  buy_three_steps(tab)
  expect tab.texts(css(".count, .result"))
    == ["Longest run: 10 dates", "The class has 13 steps", "The class wins"]
  for day, name in lessons.words().list() { expect written(tab, ".step-{10 - day}") == [name] }

  expect tab.texts(css(".step-1 li, .step-10 li")) == [
    "Reading (Fri 12): No possible date comes after it.",
    "Math (Mon 1): The only possible dates after it are History, Biology, Poetry, Physics, French, Algebra, Maps, Logic and Reading, and they're already out.",
  ]
}

fn expect_room_for(tab: BrowserTab, parts: Str) {
  expect not tab.overflows_horizontally(css("html, {parts}"))
  boxes = tab.bounding_boxes(css(parts))
  for index, box in boxes {
    expect boxes[..index].filter(other => other.overlaps(box)) == []
  }
}

test "on a phone, nothing in the editor, My terms or the scoreboard overlaps or is cut off" {
  set_time_limit(120s)
  tab = draw_ten_dates()
  tab.set_reduced_motion(true)
  tab.resize(each(390, 320), 700)
  tab.click("Save")
  expect_room_for(tab, ".settings > *, .blackboard")
  expect_room_for(tab, ".setback, .caption > *, .desk button")
  for (tool, change) in [
    ("Stops", "Add Film (Thu 11)"),
    ("Dates", "Put a date on Film (Thu 11)"),
    ("Routes", "Remove Film to Reading"),
  ] {
    tab.tap(tool)
    tab.tap(change)
    expect_room_for(tab, ".knob, .step-number")
  }

  expect cards(tab, "cut_off") == ["Film"]
  title = "W".repeat(40)
  save_as(tab, title)
  expect_room_for(tab, ".my-terms button")
  play_mine(tab, title)
  expect_room_for(tab, ".notebook h2")
  buy_three_steps(tab)
  expect tab.count(css(".pips i")) == 23
  expect_room_for(tab, ".pips i, .count, .round, .nameplate, .portrait")
}

test "pressing things at random in the editor never breaks the page" {
  set_time_limit(4m)
  tab = open_editor(each("Draw a term", "Copy this term"))
  tab.run_random_steps(60)
  expect tab.count(css(".stop-card")) > 0
}
