// The bar under the board, which says what to do and has the buttons for it.
import icons { Icon }
import ./game { Move }
import ./play
import ./wording

pub view Desk() {
  <section class="desk" aria-label="Your desk">
    <div class="caption" role="status">
      if play.considered is some(move) {
        <h3>{wording.command(move)}</h3>
        <p>{wording.consequence(play.current, move)}</p>
      } else if play.is_persons_turn {
        <h3>"Your move, {wording.side_name(play.current.mover())}"</h3>
        <p>{wording.advice(play.current)}</p>
      }
    </div>
    <div class="buttons">
      if play.is_persons_turn {
        if play.current.mover() == :class { <MoveButton move={:buy_step} class="primary"/> }
        <MoveButton move={:pass}/>
      }
      <TakeBack/>
    </div>
  </section>
}

view MoveButton(move: Move, ...button) {
  <button
    disabled={play.current.refusal(move) is not none}
    on.pointerenter={play.consider(move)}
    on.pointerleave={play.stop_considering(move)}
    on.click={play.make(move)}
    ...
  >
    {wording.command(move)}
  </button>
}

view TakeBack() {
  <button class="ghost" disabled={not play.can_take_back} on.click={play.take_back()}>
    <Icon name={icons.undo_2}/>
    "Take back"
  </button>
}
