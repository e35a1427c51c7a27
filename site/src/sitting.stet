// A game with the people who play it. All the rest that the page shows follows from this.
import json { Json }
import ./draft { is_savable }
import ./game { Game, Move, Side }
import ./move_rules { is_allowed }
import ./opponent { Skill }
import ./seat { Seat, holds, lone_side }
import ./shuffle
import ./terms { Term }
import ./transcript { Transcript }

pub data Setup { term: Term, seat: Seat, skill: Skill }
Setup is Json

// What a game that has changed hands can no longer tell from its seat: which side its start
// favored, and whether a person made each move from before the latest change.
pub data Handover { favored: Side, by_person: List<Bool> }
Handover is Json

pub data Sitting { setup: Setup, moves: List<Move>, handover: Handover? = none }
Sitting is Json

// What's saved reads back as the very same game.
pub proof fn reads_back(sitting: Sitting) {
  claim json.try_decode<Sitting>(json.encode(sitting)) == sitting
}

pub fn Sitting.has_changed_hands(self) -> Bool { @handover is not none }

fn Sitting.favored(self) -> Side { @handover?.favored else lone_side(@setup.seat) else :teacher }

pub fn Sitting.transcript(self) -> Transcript {
  Transcript { term: @setup.term, favored: @favored(), moves: @moves }
}

// Says whether a person now plays this move's side. The teacher makes move 0, and they alternate.
fn Sitting.is_on_persons_side(self, index: Int) -> Bool {
  claim result == match @setup.seat {
    :teacher => index % 2 == 0
    :class => index % 2 != 0
    :both => true
    :watch => false
  }

  holds(@setup.seat, if index % 2 == 0 { :teacher } else { :class })
}

fn Sitting.was_made_by_person(self, index: Int) -> Bool {
  if @handover is some(handover) and index < handover.by_person.size {
    return handover.by_person[index]
  }

  @is_on_persons_side(index)
}

pub fn Sitting.after(self, move: Move) -> Sitting {
  claim result.setup == @setup and result.moves == @moves + [move] and result.handover == @handover

  Sitting { ..self, moves: @moves + [move] }
}

// Gives the same game with other players.
pub fn Sitting.carried_on(self, seat: Seat, skill: Skill) -> Sitting {
  claim result.setup == Setup { term: @setup.term, seat, skill } and result.has_changed_hands()

  // The position is worked out from the transcript alone.
  claim result.transcript() == @transcript()
  claim every index in 0..@moves.size {
    result.was_made_by_person(index) == @was_made_by_person(index)
  }

  // Whoever takes over, a reload doesn't drop the game, and a new one still has to ask.
  claim if @is_lawful() returns true {
    if result.is_lawful() returns is_still_lawful { is_still_lawful }
  }

  claim result.is_at_stake() == @is_at_stake()

  by_person = List.filled_by(@moves.size, index => @was_made_by_person(index))
  Sitting {
    setup: Setup { ..@setup, seat, skill },
    moves: @moves,
    handover: Handover { favored: @favored(), by_person },
  }
}

// Goes back to just before the last move of a side that a person now plays, whoever made it. That
// also takes back the page's reply.
pub fn Sitting.taken_back(self) -> Sitting? {
  claim (result is none) == every index in 0..@moves.size { not @is_on_persons_side(index) }
  claim if result is some(earlier) {
    kept = earlier.moves.size
    kept < @moves.size
      and earlier.setup == @setup
      and earlier.moves == @moves[..kept]
      and every index in kept..@moves.size { @is_on_persons_side(index) == (index == kept) }
  }

  // It never undoes a change of hands, or changes how the game began.
  claim if result is some(earlier) {
    earlier.has_changed_hands() == @has_changed_hands() and earlier.favored() == @favored()
  }

  // The moves that stand keep their makers, and those to come are made by today's players.
  claim if result is some(earlier) {
    every index: Size {
      earlier.was_made_by_person(index)
        == (if index < earlier.moves.size {
          @was_made_by_person(index)
        } else {
          @is_on_persons_side(index)
        })
    }
  }

  for index in reverse 0..@moves.size {
    if @is_on_persons_side(index) { return @cut_to(index) }
  }

  none
}

fn Sitting.cut_to(take self, move_count: Size) -> Sitting {
  @moves.truncate(move_count)
  if edit @handover is some(handover) { handover.by_person.truncate(move_count) }
  self
}

// Says whether a new game would throw away something of a person's.
pub fn Sitting.is_at_stake(self) -> Bool {
  spec has_moved = any index in 0..@moves.size { @was_made_by_person(index) }
  claim result == (has_moved and @moves.size < 2 * @setup.term.rounds)

  // Until a game changes hands, a person's moves are those of their side.
  claim if not @has_changed_hands() and @moves.size < 2 * @setup.term.rounds {
    result == any index in 0..@moves.size { @is_on_persons_side(index) }
  }

  for index in 0..@moves.size {
    if @was_made_by_person(index) { return @moves.size < 2 * Int(@setup.term.rounds) }
  }

  false
}

// This defines a run of moves in which each is allowed when its turn comes.
spec fn are_allowed(game: Game, moves: [Move]) -> Bool {
  decreases moves.size

  first = moves.first() else return true
  is_allowed(game, first) and game.try_after(first) is some(next) and are_allowed(next, moves[1..])
}

// Says whether the rules allow this game. One that's been saved may have been written by anyone.
pub fn Sitting.is_lawful(self) -> Bool {
  spec term = @setup.term
  spec favored = match @handover {
    some(handover) => handover.favored
    none => if @setup.seat == :class { Side.class } else { :teacher }
  }

  spec handed_over_at = @handover?.by_person.size else 0
  spec is_known = term.is_one_of_the_six() or shuffle.is_quiz(term) or is_savable(term)
  claim result
    == (is_known and handed_over_at <= @moves.size and are_allowed(term.start(favored), @moves))

  if not (@setup.term.is_one_of_the_six()
      or shuffle.is_quiz(@setup.term)
      or is_savable(@setup.term)) {
    return false
  }

  if @handover is some(handover) and handover.by_person.size > @moves.size { return false }
  var position = @transcript().position_after(0)
  for move in @moves { position = position.try_after(move) else return false }

  true
}
