import ./argument { argue }
import ./helpers { tangle }

// This model tries the moves in no special order, remembers nothing, and holds the real argument at
// the end of each line of play.
fn plain_winner(game: Game) -> Side {
  max_depth 10

  if game.is_over() {
    return if argue(game.calendar, game.steps).survivors.is_empty() { :class } else { :teacher }
  }

  for move in game.tries() {
    next = game.try_after(move) else continue
    if plain_winner(next) == game.mover() { return game.mover() }
  }

  game.mover().rival()
}

test "the solver agrees with the plain model" {
  seed = each(0..30)
  calendar = tangle(u32(seed))
  if not calendar.has_a_way() { return }
  rounds: u8 = if calendar.days <= 5 { 2 } else { 1 }
  var solver = Solver()
  for steps in 1..=4 {
    game = Game(calendar, rounds, 1, u8(steps), 1)
    expect solver.winner(game) == plain_winner(game)
  }
}
