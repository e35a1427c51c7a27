// The dialog that explains the paradox and the rules.
import widgets/shortcuts
import ./argument { argue }
import ./keys
import ./names { day_name }
import ./sketch
import ./titled_dialog { TitledDialog }
import ./wording

pub view Help(on.close) {
  <TitledDialog class="help" title="How to play" on.close={on.close()}>
    <p>
      "A teacher promises an exam that nobody will see coming. It can't be on Friday, says the class, since by then no other day is left. That makes Thursday the last day, so it can't be on Thursday either. But real pupils can only manage so many steps."
    </p>
    <ClassicWeek/>
    <p>
      "Here the calendar forks, and one date comes after another only if open routes lead to it. Each step rules out, all together, the dates that have no possible date after them."
    </p>
    <div class="sides">
      <div>
        <h3>"The teacher wins if a date survives"</h3>
        <p><b>"Put a date"</b> " on a stop. Each term says how many you have."</p>
        <p>
          <b>"Fork"</b>
          " through an empty space. The new stop joins the stops beside it, on the days before and after."
        </p>
      </div>
      <div>
        <h3>"The class wins if none does"</h3>
        <p><b>"Buy a step,"</b> " which costs your turn. Each term says how many are for sale."</p>
        <p>
          <b>"Close a route,"</b>
          " as long as some way through the term is left. A date that no way passes is no longer possible."
        </p>
      </div>
    </div>
    <p>
      "In each round the teacher and then the class make one move, or pass. After the last, the class argues."
    </p>
    <p>
      <b>"Let someone else take over"</b>
      " by choosing another side or opponent during a game, and then “Carry on from here”. Only the players change, but the game earns no star."
    </p>
    <p>
      <b>"Draw your own term"</b>
      " from Terms, with “Draw a term”, or with “Copy this term” to start from the one on the board. The editor says how many steps the class needs. Save it to play it, or to copy a link for your class. A drawn term earns no stars."
    </p>
    <shortcuts.Sheet class="wide-only" commands={keys.commands}/>
  </TitledDialog>
}

// This is the paradox as it's usually told, worked out by the same code as the game.
view ClassicWeek() {
  var steps: Int = 2
  live week = sketch.draw("CCCCC")
  live survivors = argue(@week, @steps).survivors

  <figure>
    <ol>
      for date in @week.stops() key date.day {
        <li class.ruled-out={not @survivors.has(date)}>{day_name(date.day)}</li>
      }
    </ol>
    <input type="range" aria-label="Steps of reasoning" min="0" max="5" value={edit @steps}/>
    <figcaption role="status">
      "With {wording.steps(@steps)}, "
      if @survivors.is_empty() {
        "no surprise is possible."
      } else {
        "{wording.dates(@survivors.size)} can still surprise."
      }
    </figcaption>
  </figure>
}
