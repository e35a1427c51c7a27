import json { Json }
import ./argument { stands }
import ./calendar { Spot }
import ./game { Game, Side }

// This says which sides a person plays. The page plays the rest.
pub table Seat | label: Str {
  teacher      | "Teacher"
  class        | "Class"
  both         | "Both"
  watch        | "Watch"
}

Seat is Json

pub table holds(seat: Seat, side: Side) -> Bool {
  :both    | _        => true
  :teacher | :teacher => true
  :class   | :class   => true
  _        | _        => false
}

// Gives the side that a person plays against the page, if it's that kind of game.
pub table lone_side(seat: Seat) -> Side? {
  :teacher => :teacher
  :class   => :class
  else     => none
}

// Says whether a person has beaten the page.
pub fn Seat.has_won(self, game: Game) -> Bool {
  spec has_survivor = any date: Spot { stands(game.calendar, date, game.steps) }
  claim result
    == (game.turns_left == 0 and self == (if has_survivor { Seat.teacher } else { :class }))

  game.is_over() and lone_side(self) == game.leader()
}
