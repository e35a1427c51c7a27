import site
import widgets/tooltips
import ./choices { Choices }
import ./board { Board }
import ./layout { Layout }
import ./scene
import ./targets { Targets }
import ./desk { Desk }
import ./play

const config = site.Config { base: "./", wasm: ["site/src/heavy"] }

view Page() {
  <div class="school">
    <header class="masthead">
      <hgroup>
        <h1>"The Exam " <em>"Nobody"</em> " Expects"</h1>
        <p>"Can any day still come as a surprise?"</p>
      </hgroup>
      <div class="controls"><Choices/></div>
    </header>
    <main>
      <Blackboard/>
      <Desk/>
    </main>
    <tooltips.Tooltips/>
  </div>
}

view Blackboard() {
  live grid = Layout { days: play.current.calendar.days, is_tall: false }

  <section class="blackboard">
    <Board shown={scene.forecast(play.previewed.calendar, play.previewed.steps)} grid={@grid}>
      if play.is_persons_turn { <Targets position={play.current} grid={@grid}/> }
    </Board>
  </section>
}
