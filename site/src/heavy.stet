// The page runs these as Wasm, since in JavaScript the last term takes many seconds to solve. A
// Game hides its parts and can't be passed to Wasm, so it's replayed from its transcript.
import ./game { Move }
import ./opponent { Skill }
import ./shuffle
import ./steps_needed
import ./terms { Term }
import ./transcript { Transcript }

export fn choose(played: Transcript, skill: Skill) -> Move {
  opponent.choose(played.position(), skill)
}

export fn winning_move(played: Transcript) -> Move? { opponent.winning_move(played.position()) }

export fn make_term(seed: u32) -> Term { shuffle.make_term(seed) }

export fn fewest_steps(term: Term) -> u8 { steps_needed.fewest(term) }
