// How the page plays. It has no fixed idea of what a date is worth: each position is judged by what
// would survive the steps that the class has in that position.
import json { Json }
import ./argument { stands }
import ./calendar { Spot }
import ./game { Game, Move, Side }
import ./move_rules { is_allowed }
import ./run_lemmas { survives_by_run }
import ./runs
import ./search { Option, Solver, options, rightful_winner }

pub table Skill | label: Str | stars: Int | habit: Str {
  sleepy        | "Sleepy"   | 1          | "Takes whatever looks best right now."
  sharp         | "Sharp"    | 2          | "Thinks about your best reply."
  ruthless      | "Ruthless" | 3          | "Sees to the end of the game."
}

Skill is Json

// Lists the dates that are worth something, which are those that outlast the class's steps.
pub fn safe_dates(game: Game) -> List<Spot> {
  claim every date: Spot { result.has(date) == stands(game.calendar, date, game.steps) }
  claim result.size
    == game.calendar.possible_dates().count(date => stands(game.calendar, date, game.steps))

  prove every date: Spot {
    stands(game.calendar, date, game.steps)
      == (game.calendar.is_possible(date) and runs.run_from(game.calendar, date) > game.steps)
  } by {
    survives_by_run(game.calendar, date, game.steps)
  }

  from_each = runs.from_each_spot(game.calendar)
  game.calendar.possible_dates().filter(date => from_each[date.index()] > game.steps)
}

// This scores a move for the teacher. The later parts only break ties.
data Worth { lead_after_reply: Int, lead: Int, safe_dates: Int, possible_dates: Int }
Worth is Ordered

// This defines the lead that's left once the side to move has done the most that it can.
spec fn is_lead_after_best_move(game: Game, lead: Int) -> Bool {
  if game.is_over() { return lead == game.lead() }
  any move: Move { game.try_after(move) is some(next) and next.lead() == lead }
    and every move: Move {
      if game.try_after(move) is some(next) {
        if game.mover() == :teacher { next.lead() <= lead } else { next.lead() >= lead }
      }
    }
}

fn lead_after_reply(option: Option) -> Int {
  claim is_lead_after_best_move(option.game, result)

  replies = options(option.game)
  prove option.game.is_over() or is_allowed(option.game, :pass)

  replies.first()?.lead else option.lead
}

fn worth(option: Option, skill: Skill) -> Worth {
  spec game = option.game
  spec dates = game.calendar.possible_dates()
  claim result.lead == game.lead() and result.possible_dates == dates.size
  claim result.safe_dates == dates.count(date => stands(game.calendar, date, game.steps))
  claim if skill == :sleepy {
    result.lead_after_reply == game.lead()
  } else {
    is_lead_after_best_move(game, result.lead_after_reply)
  }

  Worth {
    lead_after_reply: if skill == :sleepy { option.lead } else { lead_after_reply(option) },
    lead: option.lead,
    safe_dates: safe_dates(option.game).size,
    possible_dates: option.game.calendar.possible_dates().size,
  }
}

fn Worth.to(self, side: Side) -> Worth {
  Worth {
    lead_after_reply: side.gain(@lead_after_reply),
    lead: side.gain(@lead),
    safe_dates: side.gain(@safe_dates),
    possible_dates: side.gain(@possible_dates),
  }
}

// This defines which part of a score counts first.
spec fn is_at_least(a: Worth, b: Worth) -> Bool {
  if a.lead_after_reply != b.lead_after_reply { return a.lead_after_reply > b.lead_after_reply }
  if a.lead != b.lead { return a.lead > b.lead }
  if a.safe_dates != b.safe_dates { return a.safe_dates > b.safe_dates }
  a.possible_dates >= b.possible_dates
}

// The teacher likes the move that's worth most, and the class the one that's worth least.
spec fn is_favorite(game: Game, skill: Skill, favorite: Option) -> Bool {
  every other in options(game) {
    (its, others) = (worth(favorite, skill), worth(other, skill))
    if game.mover() == :teacher { is_at_least(its, others) } else { is_at_least(others, its) }
  }
}

// Lists the moves that are allowed, starting with the one that this skill likes most.
fn ranked(game: Game, skill: Skill) -> List<Option> {
  claim is_permutation(result, options(game))
  claim if result.first() is some(first) { is_favorite(game, skill, first) }
  claim if game.turns_left == 1 {
    every option in result { result[0].lead <= option.lead }
  }

  options(game).sorted_by(option => worth(option, skill).to(game.mover().rival()))
}

// Finds a move that wins whatever the other side does, if there is one.
pub fn winning_move(game: Game) -> Move? {
  claim if not game.is_over() {
    (result is not none) == (rightful_winner(game) == game.mover())
  }

  claim if result is some(move) {
    game.try_after(move) is some(next) and rightful_winner(next) == game.mover()
  }

  var solver = Solver()
  solver.first_win(game, ranked(game, :ruthless))
}

pub fn choose(game: Game, skill: Skill) -> Move {
  require not game.is_over()

  // The page never cheats.
  claim is_allowed(game, result)

  // When it's ruthless, it never lets a won game slip.
  claim if skill == :ruthless and rightful_winner(game) == game.mover() {
    game.try_after(result) is some(next) and rightful_winner(next) == game.mover()
  }

  // Otherwise it plays the move that it values most.
  claim if skill != :ruthless or rightful_winner(game) != game.mover() {
    any option in options(game) { option.move == result and is_favorite(game, skill, option) }
  }

  // At any skill, a class that can win with the game's last move does.
  claim if game.turns_left == 1 and rightful_winner(game) == :class {
    game.try_after(result) is some(next) and next.leader() == :class
  }

  if skill == :ruthless and winning_move(game) is some(move) { return move }
  choices = ranked(game, skill)
  prove if game.turns_left == 1 {
    every option in choices {
      (rightful_winner(option.game) == :class) == (option.lead <= 0)
    }
  }

  prove if game.turns_left == 1 and rightful_winner(game) == :class {
    any option in choices { rightful_winner(option.game) == :class }
  }

  // There's always a choice, since the side to move can pass.
  prove is_allowed(game, :pass) and not choices.is_empty()

  choices[0].move
}
