// The game that's on the board.
import extra/undo
import ./game { Game, Move }
import ./terms

pub var current = terms.all[0].start(:teacher)

// This is the move that the pointer or the focus is on.
pub var considered: Move? = none

var history = undo.History<Game>.new()

pub live is_persons_turn = not @current.is_over()
pub live can_take_back = @history.can_undo()

// The board shows what a move would do before it's made.
pub live previewed = if @considered is some(move) {
  @current.try_after(move) else @current
} else {
  @current
}

pub fn consider(move: Move) { @considered = move }

pub fn stop_considering(move: Move) {
  if @considered == move { @considered = none }
}

// A move that's refused stays under consideration, so that a tap shows why.
pub fn make(move: Move) {
  if not @is_persons_turn { return }
  @considered = move
  next = @current.try_after(move) else return
  @history.record(@current)
  show(next)
}

pub fn take_back() {
  var earlier = copy @current
  if @history.undo(edit earlier) { show(earlier) }
}

fn show(position: Game) {
  @current = position
  @considered = none
}
