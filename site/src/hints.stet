// The hint that a person has asked for, and the search for it.
import worker
import ./game { Move }
import ./heavy
import ./transcript { Transcript }

pub type Hint = thinking(Transcript) | play(Move) | hopeless

pub var current: Hint? = none

task find_winning_move {
  run while @current is some(:thinking(so_far))

  // If a worker can't be loaded, the page does the thinking itself.
  found = await worker.run(() => heavy.winning_move(so_far)) else heavy.winning_move(so_far)
  @current = if found is some(move) { :play(move) } else { :hopeless }
}

pub fn ask(so_far: Transcript) { @current = :thinking(so_far) }

pub fn clear() { @current = none }
