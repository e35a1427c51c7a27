import random
import test_tabs { BrowserTab, css }
import ./helpers { doodle }
import ./page_helpers { caption, click_each, open_editor, open_straight_week, play_mine, save_as }
import ./search { options }
import ./sketch

test "the advice suggests just the kinds of move that can be made, or else only Pass" (seed: u32) {
  calendar = doodle(seed)
  if not calendar.has_a_way() { return }
  var rng = random.new(seed)
  var game = Game(calendar, 3, u8(rng.below(3)), 2, u8(rng.below(3)))
  while not game.is_over() {
    (allowed, words) = (options(game), advice(game).lower_ascii())
    expect words.contains("put a date") == allowed.any(option => option.move is :add_date(_))
    expect words.contains("fork") == allowed.any(option => option.move is :add_fork(_))
    expect words.contains("close") == allowed.any(option => option.move is :close(_))
    expect words.contains("buy a step") == allowed.any(option => option.move == :buy_step)
    expect words.contains("only pass") == (allowed.size == 1)
    game = allowed[rng.below(allowed.size)].game
  }
}

fn teachers_first_advice(days: Str, dates: u8) -> Text {
  advice(Game(sketch.draw(days), 1, dates, 1, 0))
}

test teachers_first_advice {
  "CCC", 1 => "There's nowhere for a date, but you can fork through an empty space."
  "ccc", 0 => "Your dates are used up, but you can fork through an empty space."
  "CC", 1  => "The teacher can only pass."
}

fn advice_on_desk(tab: BrowserTab) -> Text {
  tab.click(css("h1"))
  caption(tab)[1]
}

test "on a straight term the class is told of a step and no closure, and then to pass"
    with test_tabs {
  tab = open_straight_week()
  tab.click("Pass")
  expect advice_on_desk(tab)
    == "The teacher passed. You can buy a step. Leave no gold date at the end."
  click_each(tab, ["Buy a step", "Pass"])
  expect advice_on_desk(tab) == "The teacher passed. The class can only pass."
}

test "on two days the teacher is told of no fork, even when a date is refused" with test_tabs {
  tab = open_editor("Draw a term")
  for _ in 0..3 { tab.click("Remove a day") }

  save_as(tab, "Two days")
  play_mine(tab, "Two days")
  tab.click("Both")
  expect advice_on_desk(tab) == "Put a date on a stop (+). You need one gold date at the end."
  click_each(tab, ["Put a date on Math (Mon 1)", "Pass"])
  expect advice_on_desk(tab) == "The class passed. The teacher can only pass."
  tab.click("Put a date on History (Tue 2)")
  expect caption(tab)[1] == "You have no dates left, and can only pass."
}
