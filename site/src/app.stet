import icons { Icon }
import site
import widgets/tooltips
import ./choices { Choices }
import ./blackboard { Blackboard }
import ./scoreboard { Scoreboard }
import ./timetable { Timetable }
import ./desk { Desk }
import ./notebook { Notebook }

const config = site.Config { base: "./", wasm: ["site/src/heavy"] }

view Page() {
  var is_choosing_term = false

  <div class="school">
    <header class="masthead">
      <hgroup>
        <h1>"The Exam " <em>"Nobody"</em> " Expects"</h1>
        <p>"Can any day still come as a surprise?"</p>
      </hgroup>
      <div class="controls">
        <Choices/>
        <button on.click={@is_choosing_term = true}>
          <Icon name={icons.calendar_days}/>"Terms"
        </button>
      </div>
    </header>
    <main>
      <div class="front">
        <Scoreboard/>
        <Blackboard/>
        <Desk/>
      </div>
      <Notebook/>
    </main>
    if @is_choosing_term { <Timetable on.close={@is_choosing_term = false}/> }
    <tooltips.Tooltips/>
  </div>
}
