// Makes up a pop quiz, and starts a game on it.
import worker
import ./heavy
import ./play
import ./saves
import ./sitting { Setup }
import ./terms { Term }

pub live is_being_made = start.running

pub action start() {
  restart if running

  play.begin(Setup { ..play.setup, term: stand_in() })
  seed = u32(Random.below(1_000_000_000))
  term = await worker.run(() => heavy.make_term(seed)) else heavy.make_term(seed)
  play.begin(Setup { ..play.setup, term })
}

// Gives the term that's on the board until the quiz arrives. One with no rounds won't do, since its
// argument would start.
fn stand_in() -> Term {
  if play.setup.term.rounds > 0 { play.setup.term } else { saves.progress.latest_term() }
}
