import ./argument { argue }
import ./draft { Draft }
import ./helpers { doodle, tangle }
import ./steps_needed

// This model tries the moves in no special order, remembers nothing, and holds the real argument at
// the end of each line of play.
fn plain_winner(game: Game) -> Side {
  max_depth 10

  if game.is_over() {
    return if argue(game.calendar, game.steps).survivors.is_empty() { :class } else { :teacher }
  }

  for move in game.tries() {
    next = game.try_after(move) else continue
    if plain_winner(next) == game.mover() { return game.mover() }
  }

  game.mover().rival()
}

test "the solver agrees with the plain model" {
  seed = each(0..30)
  calendar = tangle(u32(seed))
  if not calendar.has_a_way() { return }
  rounds: u8 = if calendar.days <= 5 { 2 } else { 1 }
  var solver = Solver()
  for steps in 1..=4 {
    game = Game(calendar, rounds, 1, u8(steps), 1)
    expect solver.winner(game) == plain_winner(game)
  }
}

test "by the plain model, the steps that the class needs are enough, and no fewer are" {
  seed = each(0..40)
  calendar = doodle(u32(seed))
  if not calendar.has_a_way() { return }
  (dates, steps_for_sale) = (u8(seed % 4), u8(seed / 4 % 4))
  rounds: u8 = if calendar.days <= 4 { 2 } else { 1 }
  needed =
    steps_needed.fewest(Draft { ..Draft.blank(), calendar, rounds, dates, steps_for_sale }.term())
  for steps in 1..=needed {
    winner = plain_winner(Game(calendar, rounds, dates, steps, steps_for_sale))
    expect (winner == :class) == (steps == needed)
  }
}
