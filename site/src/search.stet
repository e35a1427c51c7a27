// Plays a game out to its end in every way that matters, to see who wins it.
import ./game { Game, Move, Side }
import ./move_rules { is_allowed }

// This defines the winner with best play: the side to move, if some move leaves it the winner.
pub spec fn rightful_winner(game: Game) -> Side {
  decreases game.turns_left

  if game.is_over() { return game.leader() }
  can_win = any move: Move {
    game.try_after(move) is some(next) and rightful_winner(next) == game.mover()
  }

  if can_win { game.mover() } else { game.mover().rival() }
}

// `lead` is the teacher's, once the move has been made.
pub type Option { pub readonly move: Move, pub readonly game: Game, pub readonly lead: Int }
  claim @lead == @game.lead()

// Lists the moves that are allowed, starting with those that do most for the side to move.
pub fn options(game: Game) -> List<Option> {
  claim every option in result { game.try_after(option.move) == option.game }
  claim every option in result { option.game.turns_left == game.turns_left - 1 }
  claim every move: Move { result.any(it => it.move == move) == is_allowed(game, move) }
  claim every option in result {
    if game.mover() == :teacher {
      result[0].lead >= option.lead
    } else {
      result[0].lead <= option.lead
    }
  }

  var found = List<Option>()
  for move in game.tries() {
    next = game.try_after(move) else continue
    found.push(Option { move, lead: next.lead(), game: next })
  }

  found.sort_by(option => -game.mover().gain(option.lead))
  found
}

// The same moves in another order often lead to the same position, so each is only solved once.
pub type Solver { solved: Map<Game, Side> = Map() }
  claim every game, winner in @solved { winner == rightful_winner(game) }

pub fn Solver.new() -> Solver { Solver {} }

pub fn Solver.winner(edit self, game: Game) -> Side {
  claim result == rightful_winner(game)
  decreases (game.turns_left, 1)

  if game.is_over() { return game.leader() }
  if @solved.get(game) is some(known) { return known }
  winner = if @first_win(game, options(game)) is none { game.mover().rival() } else { game.mover() }
  @solved[game] = winner
  winner
}

// Finds the first of these options that leaves the side to move the winner.
pub fn Solver.first_win(edit self, game: Game, choices: [Option]) -> Move? {
  proved require every option in choices { option.game.turns_left < game.turns_left }
  claim match result {
    some(move) => any option in choices {
      option.move == move and rightful_winner(option.game) == game.mover()
    }
    none => every option in choices { rightful_winner(option.game) != game.mover() }
  }

  claim terminates
  decreases (game.turns_left, 0)

  for option in choices {
    if @winner(option.game) == game.mover() { return option.move }
  }

  none
}
