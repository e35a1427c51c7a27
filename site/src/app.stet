import icons { Icon }
import site
import widgets/tooltips
import ./choices { Choices }
import ./board { Board }
import ./layout { Layout }
import ./scene
import ./scoreboard { Scoreboard }
import ./timetable { Timetable }
import ./targets { Ripple, Targets }
import ./desk { Desk }
import ./play
import ./playback
import ./notebook { Notebook }

const config = site.Config { base: "./", wasm: ["site/src/heavy"] }

view Page() {
  var is_choosing_term = false

  <div class="school">
    <header class="masthead">
      <hgroup>
        <h1>"The Exam " <em>"Nobody"</em> " Expects"</h1>
        <p>"Can any day still come as a surprise?"</p>
      </hgroup>
      <div class="controls">
        <Choices/>
        <button on.click={@is_choosing_term = true}>
          <Icon name={icons.calendar_days}/>"Terms"
        </button>
      </div>
    </header>
    <main>
      <div class="front">
        <Scoreboard/>
        <Blackboard/>
        <Desk/>
      </div>
      <Notebook/>
    </main>
    if @is_choosing_term { <Timetable on.close={@is_choosing_term = false}/> }
    <tooltips.Tooltips/>
  </div>
}

view Blackboard() {
  live grid = Layout { days: play.current.calendar.days, is_tall: false }
  live shown = match playback.current {
    some(showing) => showing.scene(playback.singled_out)
    none => scene.forecast(play.previewed.calendar, play.previewed.steps)
  }

  <section class="blackboard">
    <Board shown={@shown} grid={@grid}>
      if play.played.moves.last() is some(move) {
        <Ripple key={play.played.moves.size} move={move} grid={@grid}/>
      }
      if play.is_persons_turn { <Targets position={play.current} grid={@grid}/> }
    </Board>
  </section>
}
