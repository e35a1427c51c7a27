// These are about what "Carry on from here" does to a game. What it costs is in stars.tests.
import test_tabs { css, open_tab, wait }
import ./page_helpers {
  at_rest, caption, cards, carry_on_as, click_each, has_route, moves, open_for_two,
  open_straight_week, play_a_round, players, stars,
}
import ./storage_helpers { game_key, open_with_saved, saved_first_week }

with test_tabs

test "a pupil takes the class from the page, which then makes no reply" {
  tab = open_tab("/")
  tab.click("Put a date on Math (Mon 1)")
  wait(2s)
  carry_on_as(tab, "Both")
  expect tab.texts(css(".round, .count"))
    == ["Round 2 of 2", "Longest run: 4 dates", "The class has 3 steps"]
  expect moves(tab) == ["The teacher put a date on Math (Mon 1).", "The class bought a step."]
  expect cards(tab, "safe") == ["Math"] and players(tab) == ["You", "You"]
  tab.click("Pass")
  wait(1m)
  expect moves(tab).size == 3
  click_each(tab, ["Pass", "Skip to the verdict"])
  expect cards(tab, "surprise") == ["Math"]
}

test "the page takes the class from a friend, and Take back leaves it playing" {
  opening = at_rest(open_tab("/", browser: "another"))
  tab = open_for_two()
  tab.click("Put a date on Poetry (Thu 4)")
  carry_on_as(tab, "Teacher")
  wait(2s)
  expect has_route(tab, "Math to Zoo", "closed")
  tab.click("Take back")
  note = "This game has changed hands, so it earns no star."
  expect tab.is_visible(note) and players(tab) == ["You", "Sharp computer"]
  expect at_rest(tab).map(part => part.replace("{note}\n", "")) == opening
}

test "carrying on ends a rehearsal, and the page finishes a game that's handed to it" {
  tab = open_for_two()
  click_each(tab, ["Put a date on Math (Mon 1)", "Buy a step", "Rehearse"])
  carry_on_as(tab, "Watch")
  expect caption(tab) == ["The teacher is thinking…"]
  wait(4s)
  tab.click("Skip to the verdict")
  expect tab.texts(css(".result")) == ["The teacher wins"]
}

test "carrying on ends a hint or a preview" {
  tab = play_a_round()
  match each(0, 1, 2) {
    0 => tab.fire_event("Pass", "pointerenter")
    1 => tab.click("Hint")
    else => {
      tab.click("Hint")
      wait(1s)
    }
  }

  tab.type("Opponent", "sleepy")
  expect caption(tab)[0] != "Your move, Teacher"
  tab.press_in("Carry on from here", "enter")
  wait(1s)
  expect caption(tab)[0] == "Your move, Teacher" and tab.value("Opponent") == "sleepy"
}

test "a drawn term can be taken over, and won" {
  tab = open_straight_week()
  tab.click("Pass")
  carry_on_as(tab, "Class")
  tab.click("Buy a step")
  wait(2s)
  click_each(tab, ["Pass", "Skip to the verdict"])
  expect tab.texts(css(".count, .result"))[1..] == ["The class has 5 steps", "You win"]
}

test "the class keeps the steps that it began with, until Play again" {
  (began_as, seat, steps, steps_again) = each(("Class", "Both", 3, 2), ("Both", "Class", 2, 3))
  tab = open_tab("/")
  tab.click(began_as)
  wait(2s)
  tab.click("Pass")
  carry_on_as(tab, seat)
  tab.reload()
  expect tab.count(css(".pips .step")) == steps and tab.attribute(seat, "aria-pressed") == "true"
  for _ in 0..2 {
    tab.click("Pass")
    wait(2s)
  }

  tab.click("Play again")
  expect tab.count(css(".pips .step")) == steps_again
}

test "Take back undoes a move that the page made, on a side that a person now plays" {
  tab = play_a_round()
  carry_on_as(tab, "Class")
  wait(2s)
  expect moves(tab).size == 3
  tab.click("Take back")
  expect moves(tab) == ["The teacher put a date on Poetry (Thu 4)."]
  expect caption(tab)[0] == "Your move, Class" and tab.is_disabled("Take back")
}

test "the players who took over are the latest choices, and the stars stay" {
  tab = open_with_saved(saved_first_week)
  tab.type("Opponent", "sleepy")
  click_each(tab, ["Carry on from here", "Both", "Carry on from here"])
  tab.store(:local, game_key, "nonsense")
  tab.reload()
  expect tab.value("Opponent") == "sleepy" and tab.attribute("Both", "aria-pressed") == "true"
  expect moves(tab).is_empty() and stars(tab) == ["The First Week, Teacher: 2"]
}
