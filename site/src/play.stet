// The game that's on the board, and who plays it.
import worker
import widgets/dialog
import ./editing
import ./game { Move }
import ./heavy
import ./hints
import ./opponent { Skill }
import ./playback
import ./progress { win_in }
import ./saves
import ./seat { Seat, holds }
import ./sitting { Setup, Sitting }
import ./terms { Term }

// The page waits this long before it moves, so that the last move can be taken in.
const pause_to_think = 1200ms

pub const new_game_question = "Start a new game?"

// The saved game is read only as the page opens, so each tab goes on with its own.
var on_board = saves.progress.opening(saves.latest_game)

pub live setup = @on_board.setup
pub live played = @on_board.transcript()
pub live current = @played.position()

// This is the move that the pointer or the focus is on.
pub var considered: Move? = none
pub var is_making_quiz = false

// This has the side and opponent that were chosen, while the page asks what to do with the game.
var proposed: Setup? = none
pub live is_offering_handover = @proposed is not none

live is_under_way = not @current.is_over() and playback.current is none and not @is_making_quiz
pub live is_persons_turn = @is_under_way and holds(@setup.seat, @current.mover())
pub live is_pages_turn = @is_under_way and not @is_persons_turn
pub live can_take_back = @on_board.taken_back() is not none
pub live has_changed_hands = @on_board.has_changed_hands()
pub live has_won = @setup.seat.has_won(@current)

// The argument that's acted out is always about the game on the board.
tested claim if playback.current is some(showing) { showing.is_about(@current) }

// No game ends without its argument.
tested claim if @current.is_over() { playback.current is not none }

// The board shows what a move would do before it's made.
pub live previewed = if @considered is some(move) {
  @current.try_after(move) else @current
} else {
  @current
}

task return_to_verdict {
  if @current.is_over() {
    playback.open(@current)
    playback.skip_to_verdict()
  }
}

// The game stands still while the page asks whether to start again, or a term is being drawn.
task take_pages_turn {
  run while @is_pages_turn
    and not start.running
    and not @is_offering_handover
    and not editing.is_open
  restart on @on_board

  (so_far, skill) = (@played, @setup.skill)
  await sleep(pause_to_think)

  // If a worker can't be loaded, the page does the thinking itself.
  add(await worker.run(() => heavy.choose(so_far, skill)) else heavy.choose(so_far, skill))
}

// For a pop quiz, the chosen term stands in until the quiz has been made.
pub action start(chosen: Setup, is_quiz: Bool = false) {
  restart if running

  if @on_board.is_at_stake() and not await agrees_to_start_again() { return }
  clear_board(chosen)
  @is_making_quiz = is_quiz
  if not is_quiz { return }

  seed = u32(Random.below(1_000_000_000))
  term = await worker.run(() => heavy.make_term(seed)) else heavy.make_term(seed)
  clear_board(Setup { ..chosen, term })
  @is_making_quiz = false
}

fn agrees_to_start_again() -> Bool {
  await dialog.confirm(
    new_game_question,
    detail: "The moves in this one will be lost.",
    accept: "Start again",
    decline: "Keep playing",
    is_destructive: true,
  )
}

// Other players can take over a game that's at stake, so this question has three answers.
pub fn choose_players(seat: Seat, skill: Skill) {
  chosen = Setup { ..@setup, seat, skill }
  if @on_board.is_at_stake() { @proposed = chosen } else { start(chosen) }
}

pub fn keep_playing() { @proposed = none }

pub fn start_again() {
  if @proposed.take() is some(chosen) { clear_board(chosen) }
}

pub fn carry_on() {
  chosen = @proposed.take() else return
  put_on_board(@on_board.carried_on(chosen.seat, chosen.skill))
  saves.save_choices(chosen)
}

fn clear_board(chosen: Setup) {
  put_on_board(Sitting { setup: chosen, moves: [] })
  saves.save_choices(chosen)

  // With no rounds, the argument starts at once.
  if @current.is_over() { finish() }
}

pub fn start_term(term: Term) { start(Setup { ..@setup, term }) }

// A term with no rounds can't stand in for the quiz, since its argument would start.
pub fn start_pop_quiz() {
  term = if @setup.term.rounds > 0 { @setup.term } else { saves.progress.opening(none).setup.term }
  start(Setup { ..@setup, term }, is_quiz: true)
}

// Shows how the argument would go if the game ended now.
pub fn rehearse() {
  clear_marks()
  playback.open(@current)
}

pub fn ask_for_hint() {
  if not @is_persons_turn { return }
  @considered = none
  hints.ask(@played)
}

pub fn consider(move: Move) { @considered = move }

pub fn stop_considering(move: Move) {
  if @considered == move { @considered = none }
}

// A move that's refused stays under consideration, so that a tap shows why.
pub fn make(move: Move) {
  if not @is_persons_turn { return }
  @considered = move
  if @current.refusal(move) is none { add(move) }
}

// Only the first click of a double click moves, since the next would take the other side's turn.
pub fn click(move: Move, clicks_in_a_row: Int) {
  if clicks_in_a_row <= 1 { make(move) }
}

pub fn take_back() {
  if @on_board.taken_back() is some(earlier) { put_on_board(earlier) }
}

fn add(move: Move) {
  put_on_board(@on_board.after(move))
  if @current.is_over() { finish() }
}

fn finish() {
  playback.open(@current)
  if win_in(@on_board, @current) is some(win) { saves.save_win(win) }
}

fn put_on_board(take changed: Sitting) {
  @on_board = changed
  saves.save_game(@on_board)
  clear_marks()
}

fn clear_marks() {
  @considered = none
  hints.clear()
  playback.close()
}
