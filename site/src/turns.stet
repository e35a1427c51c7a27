// Says whose turn it is, and takes it: a person's when they press a move, and the page's by itself.
import worker
import ./editing
import ./game { Move }
import ./heavy
import ./hints
import ./new_game
import ./play
import ./playback
import ./pop_quiz
import ./seat { holds }

// The page waits this long before it moves, so that the last move can be taken in.
const pause_to_think = 1200ms

live is_under_way =
  not play.current.is_over() and playback.current is none and not pop_quiz.is_being_made

pub live is_persons_turn = @is_under_way and holds(play.setup.seat, play.current.mover())
pub live is_pages_turn = @is_under_way and not @is_persons_turn

// The game stands still while the page asks whether to start again, or a term is being drawn.
task take_pages_turn {
  run while @is_pages_turn and not new_game.is_asking and not editing.is_open
  restart on play.on_board

  (so_far, skill) = (play.played, play.setup.skill)
  await sleep(pause_to_think)

  // If a worker can't be loaded, the page does the thinking itself.
  play.add(await worker.run(() => heavy.choose(so_far, skill)) else heavy.choose(so_far, skill))
}

// A move that's refused stays under consideration, so that a tap shows why.
pub fn make(move: Move) {
  if not @is_persons_turn { return }
  play.consider(move)
  if play.current.refusal(move) is none { play.add(move) }
}

pub fn ask_for_hint() {
  if not @is_persons_turn { return }
  play.drop_preview()
  hints.ask(play.played)
}
