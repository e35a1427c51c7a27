// A game with the people who play it. All the rest that the page shows follows from this.
import ./game { Move }
import ./opponent { Skill }
import ./seat { Seat, holds, lone_side }
import ./terms { Term }
import ./transcript { Transcript }

pub data Setup { term: Term, seat: Seat, skill: Skill }
pub data Sitting { setup: Setup, moves: List<Move> = [] }

pub fn Sitting.transcript(self) -> Transcript {
  Transcript { term: @setup.term, favored: lone_side(@setup.seat) else :teacher, moves: @moves }
}

// The teacher makes move 0, and the sides alternate.
fn Sitting.is_persons_move(self, index: Int) -> Bool {
  claim result == match @setup.seat {
    :teacher => index % 2 == 0
    :class => index % 2 != 0
    :both => true
    :watch => false
  }

  holds(@setup.seat, if index % 2 == 0 { :teacher } else { :class })
}

// Goes back to just before a person's last move, which also takes back the page's reply.
pub fn Sitting.taken_back(self) -> Sitting? {
  claim (result is none) == every index in 0..@moves.size { not @is_persons_move(index) }
  claim if result is some(earlier) {
    kept = earlier.moves.size
    kept < @moves.size
      and earlier == Sitting { setup: @setup, moves: @moves[..kept] }
      and every index in kept..@moves.size { @is_persons_move(index) == (index == kept) }
  }

  for index in reverse 0..@moves.size {
    if @is_persons_move(index) { return Sitting { setup: @setup, moves: @moves[..index] } }
  }

  none
}
