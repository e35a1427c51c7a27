import test_tabs { css, open_tab, role, wait }
import ./page_helpers { caption, cards, has_route, numbers, open_for_two }

with test_tabs

test "pointing at a move previews it, and pointing away puts the board back" {
  tab = open_for_two()
  before = numbers(tab)
  tab.hover("Put a date on Poetry (Thu 4)")
  expect numbers(tab) == ["Zoo 4", "Drama 3", "Museum 3", "Poetry 2", "Band 2", "Physics 1"]
  expect caption(tab)[1]
    == "The longest run would go from 3 to 4 dates. Against 2 steps, 3 dates would survive."
  expect has_route(tab, "Math to Zoo", "longest") and has_route(tab, "Math to Drama", "open")
  tab.hover(css("h1"))
  expect numbers(tab) == before
  expect caption(tab)[0] == "Your move, Teacher"
}

test "a fork adds a stop and its routes, and the class can cut a branch off" {
  tab = open_for_two()
  tab.click("Fork through Biology (Wed 3)")
  expect tab.count(css(".route")) == 14
  expect has_route(tab, "Zoo to Biology", "longest")
  tab.click("Close Math to Zoo")
  expect cards(tab, "cut_off") == ["Zoo", "Museum"]
  expect has_route(tab, "Math to Zoo", "closed") and has_route(tab, "Zoo to Biology", "unused")
  expect numbers(tab) == ["Drama 3", "Band 2", "Physics 1"]
}

test "a refused move says why, and doesn't use up the turn" {
  tab = open_for_two()
  tab.click("Put a date on Pottery (Wed 3)")
  tab.click("Close Math to Zoo")
  tab.click("Put a date on Math (Mon 1)")
  expect caption(tab)[1] == "You have no dates left, but you can still add a fork."
  tab.click("Pass")
  tab.click("Close Math to Drama")
  expect caption(tab)[1] == "Every way through the term needs that route, so it has to stay open."
  expect tab.count(css(".route-closed")) == 1
  expect tab.is_enabled("Buy a step")
}

test "a step that's bought turns dates from gold to white, and can be taken back" {
  tab = open_for_two()
  expect tab.is_disabled("Take back")
  tab.click("Pass")
  tab.click("Buy a step")
  expect cards(tab, "safe").is_empty()
  tab.click("Take back")
  expect cards(tab, "safe") == ["Zoo", "Drama"]
  expect caption(tab)[0] == "Your move, Class"
}

test "a move can be made from the keyboard" {
  tab = open_for_two()
  tab.press_in("Put a date on Math (Mon 1)", "enter")
  expect numbers(tab)[0] == "Math 4"
  tab.press_in("Close Math to Zoo", "space")
  expect cards(tab, "cut_off") == ["Zoo", "Museum"]
}

test "the page plays the class, and the board is locked while it thinks" {
  tab = open_tab("/")
  tab.click("Put a date on Poetry (Thu 4)")
  expect caption(tab) == ["The class is thinking…"]
  expect tab.count(css(".target")) == 0
  wait(2s)
  expect caption(tab)[0] == "Your move, Teacher"
  expect has_route(tab, "Math to Zoo", "closed")
}

test "the page plays the teacher, against a class that starts with one more step" {
  tab = open_tab("/")
  tab.click("Class")
  expect cards(tab, "safe").is_empty()
  wait(2s)
  expect cards(tab, "safe") == ["Math"]
  expect caption(tab)[0] == "Your move, Class"
  expect tab.is_disabled("Take back")
}

test "taking a move back takes back the page's reply too, or stops it from coming" {
  tab = open_tab("/")
  before = numbers(tab)
  tab.click("Put a date on Poetry (Thu 4)")
  wait(each(500ms, 1205ms, 2s))
  tab.click("Take back")
  wait(5s)
  expect numbers(tab) == before
  expect tab.count(css(".route-closed")) == 0 and tab.is_disabled("Take back")
}

test "changing sides while the page thinks drops its move, and the same side again changes nothing" {
  tab = open_tab("/")
  before = numbers(tab)
  tab.click("Class")
  wait(1s)
  tab.click("Teacher")
  wait(5s)
  expect numbers(tab) == before
  tab.click("Put a date on Math (Mon 1)")
  tab.click("Teacher")
  expect numbers(tab)[0] == "Math 4"
}

test "a hint names a winning move, and goes when the position changes" {
  tab = open_for_two()
  tab.click("Hint")
  wait(1s)
  expect caption(tab)[0] == "Hint: Put a date on Math (Mon 1)"
  expect tab.name_of(css(".hinted")) == "Put a date on Math (Mon 1)"
  tab.click(css(".hinted"))
  expect tab.count(css(".hinted")) == 0
  tab.click("Hint")
  wait(1s)
  expect caption(tab)[0] == "No move wins by force"
}

test "a hint that's still on its way is dropped by a move" {
  tab = open_for_two()
  tab.click("Hint")
  tab.click("Put a date on Chess (Wed 3)")
  wait(1s)
  expect caption(tab)[0] == "Your move, Class"
}

test "a hint is shown even though the pointer is resting on another move" {
  tab = open_for_two()
  tab.hover("Put a date on Chess (Wed 3)")
  tab.press("h")
  wait(1s)
  expect caption(tab)[0] == "Hint: Put a date on Math (Mon 1)"
}

test "a card's tip gives its step, and only the moves that are refused look it" {
  tab = open_for_two()
  expect tab.attribute(css("[aria-label^='Zoo']"), "data-tip")
    == "Zoo (Tue 2) takes 3 steps to rule out, and the class has 2."
  for label in ["Pass", "Close Math to Zoo", "Pass"] { tab.click(label) }

  // Math to Drama and Band to Physics are now on every way, but Pottery and Chess aren't.
  expect tab.count(css(".target")) == 6 and tab.count(css(".target.refused")) == 2
}

test "the keyboard previews a step before it's bought, as the pointer does" {
  tab = open_for_two()
  tab.click("Put a date on Math (Mon 1)")
  tab.focus("Buy a step")
  expect cards(tab, "safe") == ["Math"]
  expect caption(tab)[1]
    == "The longest run would stay at 4 dates. Against 3 steps, 1 date would survive."
  tab.focus("Hint")
  expect cards(tab, "safe") == ["Math", "Zoo", "Drama"]
}

test "the keyboard finds out how the opponent plays, as the pointer does" {
  tab = open_tab("/")
  tab.focus("Watch")
  tab.press("tab")
  wait(1s)
  expect tab.texts(role(:tooltip)) == ["Thinks about your best reply."]
}

test "the tip on a date that the class has just cut off doesn't go on giving its steps" {
  tab = open_tab("/")
  tab.click("Put a date on Poetry (Thu 4)")
  tab.hover(css("[aria-label^='Poetry']"))
  wait(500ms)
  expect tab.texts(role(:tooltip))
    == ["Poetry (Thu 4) takes 2 steps to rule out, and the class has 2."]
  wait(5s)
  expect has_route(tab, "Math to Zoo", "closed")
  expect tab.texts(role(:tooltip))
    .all(tip => tip == "Poetry (Thu 4) is cut off: no open way through the term passes it.")
}

test "a double click on Pass doesn't spend the other side's turn" {
  tab = open_for_two()
  tab.click("Put a date on Poetry (Thu 4)")
  tab.click("Buy a step")
  tab.double_click("Pass")
  expect caption(tab)[0] == "Your move, Class" and tab.texts(css(".round")) == ["Round 2 of 2"]
  tab.click("Close Math to Zoo")
  tab.click("Skip to the verdict")
  expect tab.texts(css(".result")) == ["The class wins"]
}

test "two separate clicks on Pass, or two presses of Enter, still pass twice" {
  tab = open_for_two()
  tab.click("Pass")
  tab.click("Pass")
  expect tab.count(css(".moves li")) == 2
  tab.press("enter")
  tab.press("enter")
  expect caption(tab)[0] == "The class makes its case"
}
