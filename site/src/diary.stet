// The notebook's page during play: the story, a key to the board, and the moves so far.
import ./play
import ./wording

pub view Diary() {
  if play.played.moves.size < 2 {
    <h3>"“There will be a surprise exam.”"</h3>
    <p>
      "It can't be on the last possible date, or we'd see it coming. So it can't be on the one before, either… But we can only manage a few such steps. If any date is left after the last round, the teacher wins."
    </p>
  }
  <h3>"Reading the board"</h3>
  <ul class="key">
    <li><i class="swatch date">"2"</i> "A date that falls at step 2"</li>
    <li><i class="swatch date safe"></i> "A date that outlasts the class's steps"</li>
    <li><i class="swatch stop"></i> "A stop with no date"</li>
    <li><i class="swatch run"></i> "The longest run of dates on one way"</li>
  </ul>
  if not play.played.moves.is_empty() {
    <h3>"So far"</h3>
    <ol class="moves">
      for index, move in play.played.moves key index {
        position = play.played.position_after(index + 1)
        <li>
          <b>{wording.report(position.mover().rival(), move)}</b> " {wording.outlook(position)}"
        </li>
      }
    </ol>
  }
}
