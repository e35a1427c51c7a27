// Keeps the progress and the game in the browser. My terms are in shelf.stet.
import storage
import ./progress { Progress, Win, read_progress }
import ./sitting { Setup, Sitting }

live progress_slot = storage.slot("exam-nobody-expects", Progress {}, from_text: read_progress)
pub live progress = @progress_slot.value

// The game is saved apart from the progress, so that a damaged one can't take the stars with it.
live game_slot = storage.slot<Sitting?>("exam-nobody-expects-game", none, shows_notice: false)
pub live latest_game = @game_slot.value
pub live is_game_unsaved = @game_slot.has_failed

pub fn save_choices(chosen: Setup) {
  @progress_slot.change(it => {
    if chosen.term.is_one_of_the_six() { it.term = chosen.term.title }
    it.seat = chosen.seat
    it.skill = chosen.skill
  })
}

pub fn save_win(win: Win) { @progress_slot.change(it => it.add(win)) }

pub fn save_game(take game: Sitting) { @game_slot.set(game) }
