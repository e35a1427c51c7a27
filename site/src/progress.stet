// What's kept in the browser between visits: the wins, and the latest choices.
import json { Json }
import ./game { Game, Side }
import ./opponent { Skill }
import ./seat { Seat }
import ./sitting { Setup, Sitting }
import ./terms { Term }

// A term is saved by its title.
pub data Win { term: Text, side: Side, skill: Skill }
Win is Json

pub data Progress {
  wins: List<Win> = [],
  term: Text = "",
  seat: Seat = :teacher,
  skill: Skill = :sharp,
}

Progress is Json

pub fn Progress.add(edit self, win: Win) {
  // No earlier win is lost, and none is made up.
  claim every other: Win { @wins.has(other) == (other == win or old @wins.has(other)) }

  if not @wins.has(win) { @wins.push(win) }
}

// Gives the win that a game has earned, if any.
pub fn win_in(sitting: Sitting, game: Game) -> Win? {
  spec setup = sitting.setup
  claim (result is not none)
    == (setup.seat.has_won(game) and terms.all.has(setup.term) and sitting.handover is none)
  claim if result is some(win) {
    win == Win { term: setup.term.title, side: game.leader(), skill: setup.skill }
  }

  // A drawn term earns nothing, even with the title and the calendar of one of the six.
  claim if setup.term.drawing is not none { result is none }

  // Nor does a game that has changed hands, whoever wins it.
  claim if sitting.has_changed_hands() { result is none }

  Setup { term, seat, skill } = sitting.setup
  if not seat.has_won(game) or not terms.all.has(term) or sitting.has_changed_hands() {
    return none
  }

  Win { term: term.title, side: game.leader(), skill }
}

// Counts the stars for the hardest opponent that's been beaten.
pub fn Progress.stars(self, term: Term, side: Side) -> Int {
  spec beaten = Skill.all.filter(skill => @wins.has(Win { term: term.title, side, skill }))
  claim every skill in beaten { skill.stars <= result }
  claim if beaten.is_empty() {
    result == 0
  } else {
    any skill in beaten { skill.stars == result }
  }

  @wins.filter(win => win.term == term.title and win.side == side).map(win => win.skill.stars).max()
    else 0
}

// Gives the game to open the page with: the one that was left, or else a new one.
pub fn Progress.opening(self, left: Sitting?) -> Sitting {
  claim if left is some(game) and game.is_lawful() {
    result == game
  } else {
    result.moves.is_empty() and terms.all.has(result.setup.term)
  }

  if left is some(game) and game.is_lawful() { return game }
  term = terms.all.first_where(term => term.title == @term) else terms.all[0]
  Sitting { setup: Setup { term, seat: @seat, skill: @skill }, moves: [] }
}
