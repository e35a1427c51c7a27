import ./helpers { at, route }
import ./sketch { draw }

// Gives the class's turn in a game that has one round.
fn last_turn(sketch: Str, steps: u8, for_sale: u8) -> Game {
  Game(draw(sketch), 1, 0, steps, for_sale).after(:pass)
}

test "what a date is worth depends on the class's steps" {
  calendar = draw("Ccccc cTTTc cEeec")
  worth_with = [0, 1, 2, 3, 4].map(steps => safe_dates(Game(calendar, 1, 1, u8(steps), 0)).size)
  expect worth_with == [5, 3, 2, 1, 0]
}

test "the class closes the way that's too long, or buys a step if there's no other way" (
  skill: Skill,
) {
  expect choose(last_turn("cccCc cTTTc", 1, 1), skill) == :close(route("c1", "t2"))
  expect choose(last_turn("cCcCc", 1, 1), skill) == :buy_step
}

test "the teacher forks to join two runs" (skill: Skill) {
  game = Game(draw("cTTtttc ceeeEEc"), 1, 1, 2, 0)
  expect choose(game, :sleepy) == :add_fork(at("c4"))
  expect game.refusal(choose(game, skill)) is none
}

test "a sharp teacher puts her date where the class can't go round it" {
  game = Game(draw("CcCcc Ctccc"), 1, 1, 2, 0)
  expect choose(game, :sleepy) == :add_date(at("t2"))
  expect choose(game, :sharp) == :add_date(at("c4"))
  expect winning_move(game) == :add_date(at("c4"))
}

// A date on c1 or on c4 makes a run of three, but one on c4 keeps both c3 and t2 safe.
test "between equal leads, the teacher takes the one that leaves more dates safe" (skill: Skill) {
  expect choose(Game(draw("ccCcC cTtcC"), 1, 1, 2, 0), skill) == :add_date(at("c4"))
}

test "there's no winning move in a lost game, but the page still plays" {
  game = Game(draw("ccCcc ctttc"), 2, 1, 2, 1)
  expect winning_move(game) is none
  expect choose(game, :ruthless) is :add_date(_)
}
