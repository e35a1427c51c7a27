import test_tabs { css, open_blank_tab, open_tab, wait }
import ./page_helpers {
  caption, cards, click_each, date_math, figures, has_route, numbers, open_for_two, stars, written,
}

with test_tabs

test "the first board numbers each date by the step at which it falls" {
  tab = open_tab("/")
  expect tab.texts(css(".day")) == ["Mon 1", "Tue 2", "Wed 3", "Thu 4", "Fri 5"]
  expect numbers(tab) == ["Zoo 3", "Drama 3", "Museum 2", "Band 2", "Physics 1"]
  expect cards(tab, "safe") == ["Zoo", "Drama"]
  expect cards(tab, "stop") == ["Math", "Pottery", "Chess", "Poetry"]
  expect tab.count(css(".route")) == 10
  expect has_route(tab, "Museum to Poetry", "longest")
}

test "the first game in README.md goes as it says" {
  tab = open_tab("/")
  date_math(tab)
  expect numbers(tab)[0] == "Math 4" and figures(tab)[3] == "The class has 3 steps"
  tab.click("Pass")
  wait(30s)
  expect has_route(tab, "Math to Zoo", "closed")
  expect written(tab, ".ruled-out") == ["Physics", "Band", "Drama"]
    and cards(tab, "surprise") == ["Math"]
  expect caption(tab)[0] == "Surprise! You win" and stars(tab) == ["The First Week, Teacher: 2"]
}

test "on a phone the term runs down the page, nothing overflows, and a tap makes a move" {
  set_time_limit(120s)
  tab = open_blank_tab()
  tab.add_touch_screen()
  tab.resize(360, 740)
  tab.visit("/")
  days = tab.bounding_boxes(css(".day"))
  expect days[4].y > days[0].y + 300.0
  expect not tab.overflows_horizontally(css("html"))
  tab.tap("Put a date on Math (Mon 1)")
  expect numbers(tab)[0] == "Math 4"
  tab.resize(1280, 800)
  wide_days = tab.bounding_boxes(css(".day"))
  expect wide_days[4].x > wide_days[0].x + 300.0
}

test "the date under suspicion stays in view on a phone, and so does the newest reason on a laptop" {
  set_time_limit(120s)
  tab = open_tab("/")
  tab.set_reduced_motion(true)
  tab.resize(360, 740)
  tab.click("Terms")
  tab.click(css(".term", showing: "Finals Fortnight"))
  tab.click("Rehearse")
  wait(3s)
  card = tab.bounding_boxes(css(".is-accused"))[0]
  expect card.y > 0.0 and card.y + card.height < tab.bounding_box(css(".desk")).y

  tab.resize(1100, 600)
  tab.click("Skip to the verdict")
  wait(1s)
  expect tab.bounding_box(css(".survivors li:last-child"))
    .overlaps(tab.bounding_box(css(".notebook")))
}

test "pressing things at random never breaks the page" {
  set_time_limit(4m)
  tab = open_tab("/")
  tab.click(each("Teacher", "Class", "Both", "Watch"))
  tab.run_random_steps(60)
  expect tab.count(css(".stop-card")) > 0
}

// A day is 188 wide and a lane 104 high, under a margin of 40. A card is 68 wide.
test "a route runs from one card's edge to the next's, and its button is in the middle" {
  tab = open_for_two()
  expect tab.attribute(css("g:has(> [aria-label^='Zoo'])"), "transform") == "translate(282.0 92.0)"
  expect tab.attribute(css("[data-route='Math to Zoo']"), "d")
    == "M 128.0 196.0 C 200.0 196.0 176.0 92.0 248.0 92.0"
  expect tab.attribute("Fork through Biology (Wed 3)", "transform") == "translate(470.0 196.0)"
  tab.click("Pass")
  expect tab.attribute("Close Math to Zoo", "transform") == "translate(188.0 144.0)"
  tab.click("Close Math to Zoo")
  expect tab.attribute(css(".no-entry"), "transform") == "translate(188.0 144.0)"
}

// The scissors for Zoo to Museum are at (83, 220), and are drawn with a radius of 12.5.
test "on a phone, the edge of a route's scissors doesn't close the route beside it" {
  set_time_limit(120s)
  tab = open_for_two()
  click_each(tab, ["Fork through History (Tue 2)", "Pass", "Fork through Biology (Wed 3)"])
  tab.resize(390, 1400)
  tab.point_at(css(".board"), 94.0, 220.0)
  tab.pointer_down()
  tab.pointer_up()
  expect tab.attribute(css(".route-closed"), "data-route") == "Zoo to Museum"
}

test "the game, Terms and the editor fit a touch screen that's 344 pixels wide" {
  set_time_limit(120s)
  tab = open_blank_tab()
  tab.add_touch_screen()
  tab.resize(344, 740)
  tab.visit("/")
  for label in ["Both", "Rehearse", "Terms", "Draw a term"] {
    tab.tap(label)
    wait(1s)
    expect (label, tab.overflows_horizontally(css("html"))) == (label, false)
    expect tab.bounding_boxes(css("main, dialog")).all(box => 0.0 <= box.x <= 344.0 - box.width)
  }
}
