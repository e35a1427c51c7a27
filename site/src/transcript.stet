import ./game { Game, Move, Side }
import ./terms { Term }

// A whole game, written down as the start that it had and the moves since.
pub data Transcript { term: Term, favored: Side, moves: List<Move> = [] }

pub fn Transcript.position_after(self, move_count: Int) -> Game {
  var position = @term.start(@favored)
  for move in @moves[..move_count] {
    position = position.try_after(move) else panic("only allowed moves are written down")
  }

  position
}

pub fn Transcript.position(self) -> Game { @position_after(@moves.size) }
