// The game that's on the board. Each change to it is saved, and ends any preview, hint or argument.
import ./game { Move }
import ./hints
import ./opponent { Skill }
import ./playback
import ./progress { win_in }
import ./saves
import ./seat { Seat }
import ./sitting { Setup, Sitting }

// The saved game is read only as the page opens, so each tab goes on with its own.
pub var on_board = saves.progress.opening(saves.latest_game)

pub live setup = @on_board.setup
pub live played = @on_board.transcript()
pub live current = @played.position()

// This is the move that the pointer or the focus is on.
pub var considered: Move? = none

pub live is_at_stake = @on_board.is_at_stake()
pub live can_take_back = @on_board.taken_back() is not none
pub live has_changed_hands = @on_board.has_changed_hands()
pub live has_won = @setup.seat.has_won(@current)

// The argument that's acted out is always about the game on the board.
tested claim if playback.current is some(showing) { showing.is_about(@current) }

// No game ends without its argument.
tested claim if @current.is_over() { playback.current is not none }

// The board shows what a move would do before it's made.
pub live previewed = if @considered is some(move) {
  @current.try_after(move) else @current
} else {
  @current
}

task return_to_verdict {
  if @current.is_over() {
    playback.open(@current)
    playback.skip_to_verdict()
  }
}

// This throws away the game that was there, so a person's choice goes through new_game.stet.
pub fn begin(chosen: Setup) {
  put_on_board(Sitting { setup: chosen, moves: [] })
  saves.save_choices(chosen)

  // With no rounds, the argument starts at once.
  if @current.is_over() { finish() }
}

pub fn hand_over(seat: Seat, skill: Skill) {
  put_on_board(@on_board.carried_on(seat, skill))
  saves.save_choices(@setup)
}

pub fn add(move: Move) {
  put_on_board(@on_board.after(move))
  if @current.is_over() { finish() }
}

pub fn take_back() {
  if @on_board.taken_back() is some(earlier) { put_on_board(earlier) }
}

// Shows how the argument would go if the game ended now.
pub fn rehearse() {
  clear_marks()
  playback.open(@current)
}

pub fn consider(move: Move) { @considered = move }

pub fn stop_considering(move: Move) {
  if @considered == move { @considered = none }
}

pub fn drop_preview() { @considered = none }

fn finish() {
  playback.open(@current)
  if win_in(@on_board, @current) is some(win) { saves.save_win(win) }
}

fn put_on_board(take changed: Sitting) {
  @on_board = changed
  saves.save_game(@on_board)
  clear_marks()
}

fn clear_marks() {
  drop_preview()
  hints.clear()
  playback.close()
}
