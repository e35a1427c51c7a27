// How many steps the class needs on a drawn term.
import ./calendar { max_days }
import ./game { Game, Move, Side }
import ./search { Solver, rightful_winner }
import ./terms { Term }

// This says who wins with best play if the term is given these steps, whoever plays the class.
spec fn is_won_by(winner: Side, term: Term, steps: u8) -> Bool {
  every favored: Side {
    if Term { ..term, steps }.start(favored) returns game { rightful_winner(game) == winner }
  }
}

// Finds the fewest starting steps, from 1, with which the class can force a win.
pub fn fewest(term: Term) -> u8 {
  require term.is_drawn()
  claim 1 <= result <= 10 and is_won_by(:class, term, result)
  claim every fewer: u8 {
    if 1 <= fewer < result { is_won_by(:teacher, term, fewer) }
  }

  for steps in u8(1)..max_days {
    if Solver().winner(Term { ..term, steps }.start(:teacher)) == :class { return steps }
  }

  max_days
}
