// The bar under the board, which says what to do and has the buttons for it.
import icons { Icon }
import ./desk_frame { DeskFrame, Spacer, Thinking }
import ./game { Move }
import ./hearing { Hearing }
import ./hints
import ./move_controls
import ./new_game
import ./play
import ./playback
import ./pop_quiz
import ./seat { lone_side }
import ./turns
import ./wording

pub view Desk() {
  <DeskFrame>
    view caption() {
      if playback.current is some(showing) {
        <ArgumentCaption showing={showing}/>
      } else {
        <Prompt/>
      }
    }
    view spacers() {
      if turns.is_persons_turn { <Spacers/> }
    }
    view buttons() {
      if playback.current is none { <TurnButtons/> } else { <ArgumentButtons/> }
    }
  </DeskFrame>
}

view ArgumentCaption(showing: Hearing) {
  (headline, detail) = showing.caption()

  <h2>
    if not play.current.is_over() { <span class="rehearsal">"Rehearsal: "</span> }
    "{headline} "
    if playback.is_at_verdict and play.current.is_over() { <Result/> }
  </h2>
  <p>
    if playback.is_at_start and play.current.is_over() { <LastMove/> }
    {detail}
  </p>
}

view TurnButtons() {
  <div class="row">
    if turns.is_persons_turn {
      if play.current.mover() == :class { <MoveButton move={:buy_step} class="primary"/> }
      <MoveButton move={:pass}/>
    }
    <TakeBack/>
  </div>
  if turns.is_persons_turn {
    <div class="row">
      <button class="ghost" on.click={turns.ask_for_hint()}>
        <Icon name={icons.lightbulb}/>"Hint"
      </button>
      <button class="ghost" data-tip="Hear the argument as things stand" on.click={play.rehearse()}>
        <Icon name={icons.message_circle_question}/>
        "Rehearse"
      </button>
    </div>
  }
}

view ArgumentButtons() {
  <div class="row">
    <Control
      label="Previous"
      icon={icons.chevron_left}
      disabled={playback.is_at_start}
      on.click={playback.step_back()}
    />
    <Control
      label={if playback.is_playing { "Pause" } else { "Play the argument" }}
      icon={if playback.is_playing { icons.pause } else { icons.play }}
      on.click={playback.play_or_pause()}
    />
    <Control
      label="Next"
      icon={icons.chevron_right}
      disabled={playback.is_at_verdict}
      on.click={playback.step_forward()}
    />
    <Control
      label="Skip to the verdict"
      icon={icons.chevron_last}
      disabled={playback.is_at_verdict}
      on.click={playback.skip_to_verdict()}
    />
  </div>
  <div class="row">
    if not play.current.is_over() {
      <button class="primary" on.click={playback.close()}>"Back to the game"</button>
    } else {
      <TakeBack/>
      <button on.click={new_game.choose(:term(play.setup.term))}>"Play again"</button>
      if play.has_won and playback.is_at_verdict { <Onward/> }
    }
  </div>
}

view Result() {
  <span class="result" class.lost={not play.has_won and lone_side(play.setup.seat) is not none}>
    if play.has_won { "You win" } else { "The {play.current.leader().name} wins" }
  </span>
}

view Onward() {
  if play.setup.term.next() is some(term) {
    <button class="primary" on.click={new_game.choose(:term(term))}>"Next term"</button>
  } else {
    <button class="primary" on.click={new_game.choose(:pop_quiz)}>"Pop quiz"</button>
  }
}

view Control(label: Str, icon: icons.Drawing, ...button) {
  <button class="icon" aria-label={label} data-tip={label} ...><Icon name={icon}/></button>
}

view Prompt() {
  if pop_quiz.is_being_made {
    <Thinking>"Drawing up a calendar…"</Thinking>
  } else if turns.is_pages_turn {
    <Thinking>"The {play.current.mover().name} is thinking…"</Thinking>
  } else if play.considered is some(move) {
    <Preview move={move}/>
  } else {
    <Advice/>
  }
}

// These keep the desk as tall as its tallest caption needs. A preview that resized it would move a
// button out from under the pointer.
view Spacers() {
  <Spacer><Advice/></Spacer>
  for index, move in play.current.tries() key index {
    <Spacer><Preview move={move}/></Spacer>
  }
}

view Preview(move: Move) {
  <h2>{wording.command(move)}</h2>
  <p>{wording.consequence(play.current, move)}</p>
}

view Advice() {
  match hints.current {
    none => {
      <h2>"Your move, {wording.side_name(play.current.mover())}"</h2>
      <p><LastMove/>{wording.advice(play.current)}</p>
    }
    some(:thinking(_)) => <Thinking>"Looking ahead…"</Thinking>
    some(:play(move)) => {
      <h2>"Hint: {wording.command(move)}"</h2>
      <p>"After that you can force a win, whatever the other side does."</p>
    }
    some(:hopeless) => {
      <h2>"No move wins by force"</h2>
      <p>"Unless the other side slips, this one is lost."</p>
    }
  }
}

view LastMove() {
  if play.played.moves.last() is some(move) {
    <b>"{wording.report(play.current.mover().rival(), move)} "</b>
  }
}

// Only the first click of a double click moves, since the next would take the other side's turn.
view MoveButton(move: Move, ...button) {
  <button
    id={move_controls.id_for(move)}
    class.hinted={move_controls.is_hinted(move)}
    disabled={play.current.refusal(move) is not none}
    data-move={wording.command(move)}
    on.click={if event.click_count <= 1 { turns.make(move) }}
    ...
  >
    {wording.command(move)}
  </button>
}

view TakeBack() {
  <button class="ghost" disabled={not play.can_take_back} on.click={play.take_back()}>
    <Icon name={icons.undo_2}/>
    "Take back"
  </button>
}
