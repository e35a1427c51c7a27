// A game with the people who play it. All the rest that the page shows follows from this.
import json { Json }
import ./draft { is_savable }
import ./game { Game, Move, Side }
import ./move_rules { is_allowed }
import ./opponent { Skill }
import ./seat { Seat, holds, lone_side }
import ./shuffle
import ./terms { Term }
import ./transcript { Transcript }

pub data Setup { term: Term, seat: Seat, skill: Skill }
Setup is Json

pub data Sitting { setup: Setup, moves: List<Move> }
Sitting is Json

// What's saved reads back as the very same game.
pub proof fn reads_back(sitting: Sitting) {
  claim json.try_decode<Sitting>(json.encode(sitting)) == sitting
}

pub fn Sitting.transcript(self) -> Transcript {
  Transcript { term: @setup.term, favored: lone_side(@setup.seat) else :teacher, moves: @moves }
}

// The teacher makes move 0, and the sides alternate.
fn Sitting.is_persons_move(self, index: Int) -> Bool {
  claim result == match @setup.seat {
    :teacher => index % 2 == 0
    :class => index % 2 != 0
    :both => true
    :watch => false
  }

  holds(@setup.seat, if index % 2 == 0 { :teacher } else { :class })
}

// Goes back to just before a person's last move, which also takes back the page's reply.
pub fn Sitting.taken_back(self) -> Sitting? {
  claim (result is none) == every index in 0..@moves.size { not @is_persons_move(index) }
  claim if result is some(earlier) {
    kept = earlier.moves.size
    kept < @moves.size
      and earlier == Sitting { setup: @setup, moves: @moves[..kept] }
      and every index in kept..@moves.size { @is_persons_move(index) == (index == kept) }
  }

  for index in reverse 0..@moves.size {
    if @is_persons_move(index) { return Sitting { setup: @setup, moves: @moves[..index] } }
  }

  none
}

// Says whether a new game would throw away something of a person's.
pub fn Sitting.is_at_stake(self) -> Bool {
  spec has_moved = any index in 0..@moves.size { @is_persons_move(index) }
  claim result == (has_moved and @moves.size < 2 * @setup.term.rounds)

  @taken_back() is not none and @moves.size < 2 * Int(@setup.term.rounds)
}

// This defines a run of moves in which each is allowed when its turn comes.
spec fn are_allowed(game: Game, moves: [Move]) -> Bool {
  decreases moves.size

  first = moves.first() else return true
  is_allowed(game, first) and game.try_after(first) is some(next) and are_allowed(next, moves[1..])
}

// Says whether the rules allow this game. One that's been saved may have been written by anyone.
pub fn Sitting.is_lawful(self) -> Bool {
  spec term = @setup.term
  spec favored = if @setup.seat == :class { Side.class } else { :teacher }
  spec is_known = terms.all.has(term) or shuffle.is_quiz(term) or is_savable(term)
  claim result == (is_known and are_allowed(term.start(favored), @moves))

  if not (terms.all.has(@setup.term) or shuffle.is_quiz(@setup.term) or is_savable(@setup.term)) {
    return false
  }

  var position = @transcript().position_after(0)
  for move in @moves { position = position.try_after(move) else return false }

  true
}
