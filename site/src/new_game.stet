// Every choice of a new game comes here, so that none throws away a game that's at stake unasked.
import ./opponent { Skill }
import ./play
import ./pop_quiz
import ./seat { Seat }
import ./sitting { Setup }
import ./terms { Term }

pub type Choice = term(Term) | pop_quiz | players(seat: Seat, skill: Skill)

// This is the choice that "Start a new game?" is being asked about.
var proposed: Choice? = none

pub live is_asking = @proposed is not none
pub live can_carry_on = @proposed is some(:players(_, _))

pub fn choose(choice: Choice) {
  if play.is_at_stake { @proposed = choice } else { start(choice) }
}

// These three are the question's answers.
pub fn keep_playing() { @proposed = none }

pub fn carry_on() {
  if @proposed.take() is some(:players(seat, skill)) { play.hand_over(seat, skill) }
}

pub fn start_again() {
  if @proposed.take() is some(choice) { start(choice) }
}

fn start(choice: Choice) {
  // A quiz that's still being made would replace this game when it arrived.
  pop_quiz.start.stop()
  match choice {
    :term(term) => play.begin(Setup { ..play.setup, term })
    :pop_quiz => pop_quiz.start()
    :players(seat, skill) => play.begin(Setup { ..play.setup, seat, skill })
  }
}
