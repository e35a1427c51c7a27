// The controls that choose a side and an opponent. A new choice starts the term again, or hands
// the game over.
import widgets/dialog
import ./opponent { Skill }
import ./play
import ./seat { Seat }

pub view Choices() {
  <div class="choice">
    <span id="seat-label">"Play as"</span>
    <div class="segmented" role="group" aria-labelledby="seat-label">
      for choice in Seat.all {
        <button
          aria-pressed={choice == play.setup.seat}
          on.click={if choice != play.setup.seat { play.choose_players(choice, play.setup.skill) }}
        >
          {choice.label}
        </button>
      }
    </div>
  </div>
  <label class="choice">
    "Opponent"
    <select
      data-tip={play.setup.skill.habit}
      disabled={play.setup.seat == :both}
      value={play.setup.skill}
      on.change={play.choose_players(play.setup.seat, value)}
    >
      for skill in Skill.all { <option value={skill.name}>{skill.label}</option> }
    </select>
  </label>
}

// dialog.confirm has only two answers. This looks the same, and is declined in the same ways.
pub view HandoverQuestion() {
  task decline_on_back_or_forward {
    await Window.wait_for(["popstate"])
    play.keep_playing()
  }

  <dialog.AlertDialog
    class="confirm"
    aria-labelledby="handover-title"
    aria-describedby="handover-detail"
    on.close={play.keep_playing()}
  >
    <h2 id="handover-title">{play.new_game_question}</h2>
    <p id="handover-detail">
      "If you start again, the moves in this one will be lost. If you carry on, only the players change, and it earns no star."
    </p>
    <div class="confirm-buttons">
      <button autofocus on.click={play.keep_playing()}>"Keep playing"</button>
      <button on.click={play.carry_on()}>"Carry on from here"</button>
      <button class="danger" on.click={play.start_again()}>"Start again"</button>
    </div>
  </dialog.AlertDialog>
}
