// These are about which game comes back after a reload, or on a later visit.
import random
import test_tabs { css, open_tab, wait }
import ./game { Game }
import ./opponent { choose }
import ./page_helpers {
  at_rest, caption, cards, choose_term, click_each, moves, numbers, open_for_two, play_mine,
  save_the_classic, stars,
}
import ./search { options }
import ./seat { Seat, holds, lone_side }
import ./storage_helpers { game_key, open_with_saved, saved_first_week, saved_quiz }
import ./terms
import ./wording

with test_tabs

test "a reload brings back both moves, and the page replies once even if it hadn't yet" {
  tab = open_tab("/")
  opening = at_rest(tab)
  tab.click("Put a date on Poetry (Thu 4)")
  wait(each(0s, 1205ms, 2s))
  tab.reload()
  wait(10s)
  expect caption(tab)[0] == "Your move, Teacher"
  expect tab.texts(css(".teacher .supply, .round")) == ["0 dates to add", "Round 2 of 2"]
  expect moves(tab)
    == ["The teacher put a date on Poetry (Thu 4).", "The class closed Math to Zoo."]
  expect cards(tab, "safe") == ["Drama"] and cards(tab, "cut_off") == ["Zoo", "Museum", "Poetry"]
  tab.click("Take back")
  expect at_rest(tab) == opening and tab.texts(css(".teacher .supply")) == ["1 date to add"]
  tab.reload()
  expect at_rest(tab) == opening
}

test "a reload comes back to the same term, side and opponent" {
  tab = open_tab("/")
  choose_term(tab, "Finals Fortnight")
  tab.type("Opponent", "sleepy")
  tab.click("Both")
  tab.reload()
  expect tab.texts(css(".day"))[4..] == ["Fri 5", "Mon 8", "Tue 9", "Wed 10", "Thu 11", "Fri 12"]
  expect tab.value("Opponent") == "sleepy" and tab.attribute("Both", "aria-pressed") == "true"
}

test "a pop quiz comes back, with the teacher's move and the class's extra step" {
  set_time_limit(120s)
  tab = open_tab("/")
  click_each(tab, ["Terms", "Pop quiz: make up a new calendar"])
  wait(1s)
  steps = tab.count(css(".pips .step"))
  tab.click("Class")
  wait(2s)
  before = at_rest(tab)
  tab.reload()
  wait(5s)
  expect at_rest(tab) == before and tab.texts(css(".notebook h2")) == ["Pop Quiz"]
  expect moves(tab).size == 1 and tab.count(css(".pips .step")) == steps + 1
}

test "a finished game comes back at its verdict, and its last move can be taken back" {
  tab = open_for_two()
  click_each(tab, ["Pass", "Pass", "Pass", "Pass"])
  wait(3s)
  always(() => not tab.has_text(css(".desk"), "thinking"), () => tab.reload())
  expect caption(tab)[0] == "Surprise! The teacher wins"
  expect cards(tab, "surprise") == ["Zoo", "Drama"]
  tab.click("Take back")
  expect caption(tab)[0] == "Your move, Class" and moves(tab).size == 3
}

test "a preview, a hint or a rehearsal doesn't come back" {
  tab = open_for_two()
  tab.click("Put a date on Poetry (Thu 4)")
  before = at_rest(tab)
  match each(0, 1, 2) {
    0 => tab.focus("Close Math to Zoo")
    1 => tab.click("Hint")
    else => tab.click("Rehearse")
  }

  wait(1s)
  expect tab.screen() != before[0]
  tab.reload()
  expect caption(tab)[0] == "Your move, Class" and at_rest(tab) == before
}

test "two tabs each go on with their own game, and a later visit has the one changed last" {
  tab = open_for_two()
  other = open_tab("/")
  choose_term(other, "Permission Slips")
  tab.click("Put a date on Poetry (Thu 4)")
  other.click("Pass")
  tab.click("Buy a step")
  expect moves(tab).size == 2 and moves(other) == ["The teacher passed."]
  expect at_rest(open_tab("/")) == at_rest(tab)

  // Only a change counts, and taking a move back is one.
  click_each(tab, ["Rehearse", "Back to the game"])
  other.click("Take back")
  click_each(tab, ["Hint", "Rehearse"])
  last = at_rest(other)
  other.close()
  tab.close()
  expect at_rest(open_tab("/")) == last
}

// The model keeps each position in which a person moved.
test "a page that's reloaded after every step plays on as one that never is" {
  set_time_limit(120s)
  (seat, seed) = (each(Seat.teacher, :class, :both), each(1, 2))
  (term, tab, steady) = (terms.all[seed], open_tab("/"), open_tab("/", browser: "steady"))
  var rng = random.new(seed), game = term.start(lone_side(seat) else :teacher)
  var earlier = List<Game>()
  for either in [tab, steady] {
    choose_term(either, term.title)
    either.click(seat.label)
  }

  for _ in 0..10 {
    tab.reload()
    wait(30s)
    if not game.is_over() and not holds(seat, game.mover()) {
      game = game.after(choose(game, :sharp))
    }

    expect at_rest(tab) == at_rest(steady)
    expect tab.is_enabled("Take back") == not earlier.is_empty()
    if not earlier.is_empty() and not game.is_over() {
      tab.click("Watch")
      tab.click("Keep playing")
    }

    allowed = options(game)
    var control = "Take back"
    if (game.is_over() or rng.chance(0.25)) and earlier.pop() is some(position) {
      game = position
    } else {
      option = allowed[rng.below(allowed.size)]
      earlier.push(game)
      (game, control) = (option.game, wording.command(option.move))
    }

    for either in [tab, steady] { either.click(control) }
  }
}

test "a game that was saved in this form comes back" {
  (game, title) = each((saved_first_week, "The First Week"), (saved_quiz, "Pop Quiz"))
  tab = open_with_saved(game)
  expect tab.texts(css(".notebook h2")) == [title] and moves(tab).size == 2
}

test "a saved game that's missing, damaged or against the rules is dropped, and the stars stay" {
  tab = open_with_saved(
    each(
      none,
      "nonsense",
      saved_first_week[..100],
      saved_first_week.replace(`"pass"`, `"pass",{"add_date":{"day":3,"lane":1}}`),
      saved_first_week.replace(`"pass"`, `"pass","pass","pass","pass"`),
      saved_first_week.replace(`"day":0`, `"day":10`),
      saved_first_week.replace(`"dates":1`, `"dates":2`),
      saved_first_week.replace("cTTcC cEeEC cEaEC", "cTTtt"),
      saved_quiz.replace("cTTtTtTC cceaaaeC cccccccc", "cTTtTtTT cceaaaee ccccccce"),
      saved_quiz.replace("cTTtTtTC", "cTTtTtTCxxx"),
    )
  )
  expect numbers(tab) == ["Zoo 3", "Drama 3", "Museum 2", "Band 2", "Physics 1"]
  expect moves(tab).is_empty() and stars(tab) == ["The First Week, Teacher: 2"]
  tab.click("Pass")
  tab.reload()
  expect moves(tab).size == 1 and stars(tab) == ["The First Week, Teacher: 2"]
}

test "a saved game is dropped if its term is one that the editor couldn't save" {
  tab = save_the_classic()
  play_mine(tab, "The Classic")
  saved = tab.stored(:local, game_key) else panic("the game was saved")
  (was, now) =
    each((`"steps":5`, `"steps":0`), (`"rounds":0`, `"rounds":4`), (`"days":5`, `"days":6`))
  tab.store(:local, game_key, saved.replace(was, now))
  tab.reload()
  expect tab.texts(css(".notebook h2")) == ["The First Week"]
}
