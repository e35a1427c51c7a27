// The controls that choose a side and an opponent. A new choice starts the term again.
import ./opponent { Skill }
import ./play
import ./seat { Seat }
import ./sitting { Setup }

pub view Choices() {
  <div class="choice">
    <span id="seat-label">"Play as"</span>
    <div class="segmented" role="group" aria-labelledby="seat-label">
      for choice in Seat.all {
        <button
          aria-pressed={choice == play.setup.seat}
          on.click={
            if choice != play.setup.seat { play.start(Setup { ..play.setup, seat: choice }) }
          }
        >
          {choice.label}
        </button>
      }
    </div>
  </div>
  <label class="choice">
    "Opponent"
    <select
      data-tip={play.setup.skill.habit}
      disabled={play.setup.seat == :both}
      value={play.setup.skill}
      on.change={play.start(Setup { ..play.setup, skill: value })}
    >
      for skill in Skill.all { <option value={skill.name}>{skill.label}</option> }
    </select>
  </label>
}
