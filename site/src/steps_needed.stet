// How many steps the class needs on a drawn term.
import ./calendar { max_days }
import ./game { Game, Move, Side }
import ./search { Solver, rightful_winner }
import ./terms { Term }

// This says who wins with best play if the term is given these steps, whoever plays the class.
spec fn is_won_by(winner: Side, term: Term, steps: u8) -> Bool {
  every favored: Side {
    if Term { ..term, steps }.start(favored) returns game { rightful_winner(game) == winner }
  }
}

// Finds the fewest starting steps, from 1, with which the class can force a win.
pub fn fewest(term: Term) -> u8 {
  require term.is_drawn()
  claim 1 <= result <= 10 and is_won_by(:class, term, result)
  claim every fewer: u8 {
    if 1 <= fewer < result { is_won_by(:teacher, term, fewer) }
  }

  for steps in u8(1)..max_days {
    if Solver().winner(Term { ..term, steps }.start(:teacher)) == :class { return steps }
  }

  prove every favored: Side {
    if Term { ..term, steps: max_days }.start(favored) returns game {
      rightful_winner(game) == :class
    }
  } by {
    if Term { ..term, steps: max_days }.start(favored) returns game { wins_with_a_step_a_day(game) }
  }

  max_days
}

// No run is longer than the longest term, and no move takes a step away.
proof fn wins_with_a_step_a_day(game: Game) {
  require game.steps >= max_days
  claim rightful_winner(game) == :class
  decreases game.turns_left

  if game.is_over() { return }
  prove every move: Move {
    if game.try_after(move) is some(next) { rightful_winner(next) == :class }
  } by {
    if game.try_after(move) is some(next) { wins_with_a_step_a_day(next) }
  }

  prove game.try_after(:pass) is not none
}
