// How the page plays. It has no fixed idea of what a date is worth: each position is judged by what
// would survive the steps that the class has in that position.
import ./argument { stands }
import ./calendar { Spot }
import ./game { Game, Move }
import ./move_rules { is_allowed }
import ./run_lemmas { survives_by_run }
import ./runs
import ./search { Option, Solver, options, rightful_winner }

pub table Skill | label: Str | stars: Int | habit: Str {
  sleepy        | "Sleepy"   | 1          | "Takes whatever looks best right now."
  sharp         | "Sharp"    | 2          | "Thinks about your best reply."
  ruthless      | "Ruthless" | 3          | "Sees to the end of the game."
}

// Lists the dates that are worth something, which are those that outlast the class's steps.
pub fn safe_dates(game: Game) -> List<Spot> {
  claim every date: Spot { result.has(date) == stands(game.calendar, date, game.steps) }

  prove every date: Spot {
    stands(game.calendar, date, game.steps)
      == (game.calendar.is_possible(date) and runs.run_from(game.calendar, date) > game.steps)
  } by {
    survives_by_run(game.calendar, date, game.steps)
  }

  from_each = runs.from_each_spot(game.calendar)
  game.calendar.possible_dates().filter(date => from_each[date.index()] > game.steps)
}

// Scores a move for the teacher. The later parts only break ties.
fn worth(option: Option, skill: Skill) -> List<Int> {
  after_reply = if skill == :sleepy { none } else { options(option.game).first()?.lead }
  [
    after_reply else option.lead,
    option.lead,
    safe_dates(option.game).size,
    option.game.calendar.possible_dates().size,
  ]
}

// Lists the moves that are allowed, starting with the one that this skill likes most.
fn ranked(game: Game, skill: Skill) -> List<Option> {
  claim is_permutation(result, options(game))

  options(game).sorted_by(option => worth(option, skill).map(part => -game.mover().gain(part)))
}

// Finds a move that wins whatever the other side does, if there is one.
pub fn winning_move(game: Game) -> Move? {
  claim if not game.is_over() {
    (result is not none) == (rightful_winner(game) == game.mover())
  }

  claim if result is some(move) {
    game.try_after(move) is some(next) and rightful_winner(next) == game.mover()
  }

  var solver = Solver()
  solver.first_win(game, ranked(game, :ruthless))
}

pub fn choose(game: Game, skill: Skill) -> Move {
  require not game.is_over()

  // The page never cheats.
  claim is_allowed(game, result)

  // When it's ruthless, it never lets a won game slip.
  claim if skill == :ruthless and rightful_winner(game) == game.mover() {
    game.try_after(result) is some(next) and rightful_winner(next) == game.mover()
  }

  if skill == :ruthless and winning_move(game) is some(move) { return move }
  ranked(game, skill).first()?.move else Move.pass
}
