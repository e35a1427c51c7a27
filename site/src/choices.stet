// The controls that choose a side and an opponent. A new choice starts the term again, or hands
// the game over.
import ./new_game
import ./opponent { Skill }
import ./play
import ./seat { Seat }

pub view Choices() {
  <div class="choice">
    <span id="seat-label">"Play as"</span>
    <div class="segmented" role="group" aria-labelledby="seat-label">
      for choice in Seat.all {
        <button
          aria-pressed={choice == play.setup.seat}
          on.click={
            if choice != play.setup.seat { new_game.choose(:players(choice, play.setup.skill)) }
          }
        >
          {choice.label}
        </button>
      }
    </div>
  </div>
  <label class="choice">
    "Opponent"
    <select
      data-tip={play.setup.skill.habit}
      disabled={play.setup.seat == :both}
      value={play.setup.skill}
      on.change={new_game.choose(:players(play.setup.seat, value))}
    >
      for skill in Skill.all { <option value={skill.name}>{skill.label}</option> }
    </select>
  </label>
}
