import ./game { Side }

// This says which sides a person plays. The page plays the rest.
pub table Seat | label: Str {
  teacher      | "Teacher"
  class        | "Class"
  both         | "Both"
  watch        | "Watch"
}

pub table holds(seat: Seat, side: Side) -> Bool {
  :both    | _        => true
  :teacher | :teacher => true
  :class   | :class   => true
  _        | _        => false
}

// Gives the side that a person plays against the page, if it's that kind of game.
pub table lone_side(seat: Seat) -> Side? {
  :teacher => :teacher
  :class   => :class
  else     => none
}
