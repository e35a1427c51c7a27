import widgets/tooltips
import ./board { Board }
import ./layout { Layout }
import ./scene
import ./terms

view Page() {
  live game = terms.all[0].start(:teacher)

  <div class="school">
    <header class="masthead">
      <hgroup>
        <h1>"The Exam " <em>"Nobody"</em> " Expects"</h1>
        <p>"Can any day still come as a surprise?"</p>
      </hgroup>
    </header>
    <main>
      <section class="blackboard">
        <Board
          shown={scene.forecast(@game.calendar, @game.steps)}
          layout={Layout { days: @game.calendar.days, is_tall: false }}
        />
      </section>
    </main>
    <tooltips.Tooltips/>
  </div>
}
