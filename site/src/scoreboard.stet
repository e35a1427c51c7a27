// The strip above the board: what each side has left, and the longest run against the steps.
import ./game { Game, Side }
import ./play
import ./portraits { ClassPortrait, TeacherPortrait }
import ./runs
import ./seat { holds }
import ./wording

pub view Scoreboard() {
  live position = play.previewed

  <section class="scoreboard" aria-label="Score">
    <div class="player teacher">
      <TeacherPortrait is_ahead={@position.leader() == :teacher}/>
      <Player side={:teacher} supply="{wording.dates(@position.dates_left)} to add"/>
    </div>
    <Tally position={@position}/>
    <div class="player class">
      <ClassPortrait is_ahead={@position.leader() == :class}/>
      <Player side={:class} supply="{wording.steps(@position.steps_for_sale)} for sale"/>
    </div>
  </section>
}

view Player(side: Side, supply: Str) {
  live has_turn = not play.current.is_over() and play.current.mover() == side

  <div class="nameplate">
    <b class.has-turn={@has_turn}>{wording.side_name(side)}</b>
    <small>
      if holds(play.setup.seat, side) { "You" } else { "{play.setup.skill.label} computer" }
    </small>
    <span class="supply">{supply}</span>
  </div>
}

// The steps line up under the end of the run, as that's where the argument starts.
view Tally(position: Game) {
  live run = runs.longest(position.calendar)

  <div class="tally" style.--pips={max(@run, position.steps)}>
    <small class="round">{wording.round(play.current, play.setup.term.rounds)}</small>
    <div class="pips" aria-hidden="true">
      for number in reverse 1..=@run { <i class="date" class.safe={number > position.steps}></i> }
    </div>
    <span class="count">"Longest run: " <b>{wording.dates(@run)}</b></span>
    <div class="pips" aria-hidden="true">
      // With ten steps or more, a pip is too narrow for its number.
      for number in reverse 1..=position.steps {
        <i class="step">
          if position.steps < 10 { "{number}" }
        </i>
      }
    </div>
    <span class="count">"The class has " <b>{wording.steps(position.steps)}</b></span>
  </div>
}
