// These play whole games on the page, beside the same game in the proved rules.
import random { Rng }
import test_tabs { BrowserTab, css, open_tab, wait }
import ./argument { argue }
import ./game { Side }
import ./names { name }
import ./opponent { Skill, choose, winning_move }
import ./page_helpers { caption, cards, choose_term, open_for_two, written }
import ./search { options }
import ./terms

with test_tabs

fn make_any_move(tab: BrowserTab, game: Game, edit rng: Rng) -> Game {
  allowed = options(game)
  option = allowed[rng.below(allowed.size)]
  tab.click(wording.command(option.move))
  option.game
}

fn expect_buttons_for_just_the_allowed_moves(tab: BrowserTab, game: Game) {
  moves = options(game).map(option => option.move)
  on_board = moves.filter(move => move is not (:buy_step | :pass))
  expect tab.count(css(".target:not(.refused)")) == on_board.size
  for move in on_board {
    expect tab.count(css(".target:not(.refused)[aria-label='{wording.command(move)}']")) == 1
  }

  if game.mover() == :class { expect tab.is_enabled("Buy a step") == moves.has(:buy_step) }
}

fn expect_a_true_hint(tab: BrowserTab, game: Game) {
  tab.click("Hint")
  wait(1s)
  expect caption(tab)[0] == match winning_move(game) {
    some(move) => "Hint: {wording.command(move)}"
    none => "No move wins by force"
  }
}

// Gives the side that the argument leaves the winner.
fn expect_the_whole_argument(tab: BrowserTab, game: Game) -> Side {
  argument = argue(game.calendar, game.steps)
  survivors = argument.survivors.map(name)
  cut_off = game.calendar.cut_off_dates().map(name)
  tab.click("Skip to the verdict")
  expect cards(tab, "surprise") == survivors and written(tab, ".survivors") == survivors
  expect cards(tab, "cut_off") == cut_off and written(tab, ".cut-off") == cut_off
  expect cards(tab, "struck").sorted() == written(tab, ".ruled-out").sorted()
  for step in 1..=game.steps {
    expect written(tab, ".step-{step}") == argument.removed_at(step).map(it => name(it.date))
  }

  if survivors.is_empty() { :class } else { :teacher }
}

test "in each term, the board offers the allowed moves, and the argument names the winner" {
  set_time_limit(120s)
  term = terms.all[each(0..terms.all.size)]
  var rng = random.new(each(1, 2, 3)), game = term.start(:teacher)
  tab = open_for_two()
  choose_term(tab, term.title)
  while not game.is_over() {
    expect_buttons_for_just_the_allowed_moves(tab, game)

    // An earlier hint would make this test slow, and hints.tests follows those.
    if game.turns_left <= 4 { expect_a_true_hint(tab, game) }
    game = make_any_move(tab, game, edit rng)
  }

  expect caption(tab)[0] == "The class makes its case"
  winner = expect_the_whole_argument(tab, game)
  expect tab.texts(css(".result")) == ["The {winner.name} wins"]
}

test "the page's moves are those for the steps that the class really has, on either side" {
  set_time_limit(120s)
  (term, side, skill) =
    (terms.all[each(0, 2, 4)], each(Side.teacher, :class), each(Skill.sleepy, :sharp, :ruthless))
  var rng = random.new(1), game = term.start(side)
  tab = open_tab("/")
  choose_term(tab, term.title)
  tab.type("Opponent", skill.name)
  tab.click(wording.side_name(side))
  while not game.is_over() {
    if game.mover() == side {
      game = make_any_move(tab, game, edit rng)
      continue
    }

    move = choose(game, skill)
    game = game.after(move)
    wait(2s)
    told = wording.report(side.rival(), move)
    expect tab.texts(css(".caption b")) == [told]
    if not game.is_over() { expect tab.texts(css(".moves b")).last() == told }
  }

  winner = expect_the_whole_argument(tab, game)
  expect tab.texts(css(".result"))
    == [if winner == side { "You win" } else { "The {winner.name} wins" }]
}

test "however the teacher tangles the routes, no point is in reach of two pairs of scissors" {
  set_time_limit(120s)
  tab = open_for_two()
  tab.resize(each(390, 1280), 1400)
  for term in terms.all {
    choose_term(tab, term.title)
    var game = term.start(:teacher)
    while not game.is_over() {
      tangle = options(game).max_by(it => it.game.calendar.routes().size) else panic("it can pass")
      tab.click(wording.command(tangle.move))
      circles = tab.bounding_boxes(css(".reach"))
      for i, a in circles {
        for b in circles[..i] {
          across = a.x - b.x + (a.width - b.width) / 2.0
          down = a.y - b.y + (a.height - b.height) / 2.0
          expect across.hypot(down) >= (a.width + b.width) / 2.0
        }
      }

      tab.click("Pass")
      game = tangle.game.after(:pass)
    }
  }
}
