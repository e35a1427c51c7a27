// The bar under the board, which says what to do and has the buttons for it.
import icons { Icon }
import ./game { Move }
import ./play
import ./wording

pub view Desk() {
  <section class="desk" aria-label="Your desk">
    <div class="caption" role="status"><Prompt/></div>
    <div class="buttons">
      if play.is_persons_turn {
        if play.current.mover() == :class { <MoveButton move={:buy_step} class="primary"/> }
        <MoveButton move={:pass}/>
        <button class="ghost" on.click={play.ask_for_hint()}>
          <Icon name={icons.lightbulb}/>"Hint"
        </button>
      }
      <TakeBack/>
    </div>
  </section>
}

view Prompt() {
  live mover = wording.side_name(play.current.mover())

  if play.is_pages_turn {
    <h3 class="thinking">"The {@mover.lower_ascii()} is thinking…"</h3>
  } else if play.considered is some(move) {
    <h3>{wording.command(move)}</h3>
    <p>{wording.consequence(play.current, move)}</p>
  } else {
    match play.hint {
      none => {
        <h3>"Your move, {@mover}"</h3>
        <p>{wording.advice(play.current)}</p>
      }
      some(:thinking) => <h3 class="thinking">"Looking ahead…"</h3>
      some(:play(move)) => {
        <h3>"Hint: {wording.command(move)}"</h3>
        <p>"After that you can force a win, whatever the other side does."</p>
      }
      some(:hopeless) => {
        <h3>"No move wins by force"</h3>
        <p>"Unless the other side slips, this one is lost."</p>
      }
    }
  }
}

view MoveButton(move: Move, ...button) {
  <button
    class.hinted={play.hint == :play(move)}
    disabled={play.current.refusal(move) is not none}
    on.pointerenter={play.consider(move)}
    on.pointerleave={play.stop_considering(move)}
    on.click={play.make(move)}
    ...
  >
    {wording.command(move)}
  </button>
}

view TakeBack() {
  <button class="ghost" disabled={not play.can_take_back} on.click={play.take_back()}>
    <Icon name={icons.undo_2}/>
    "Take back"
  </button>
}
