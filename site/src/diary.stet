// The notebook's page during play: the story, a key to the board, and the moves so far.
import ./play
import ./wording

pub view Heading() {
  <h2>{play.setup.term.title}</h2>
  <p>
    <i>
      if play.setup.term.is_drawn() {
        "This term was drawn by hand. No win is promised, and it earns no stars."
      } else {
        {play.setup.term.moral}
      }
    </i>
  </p>
  <StarNote/>
}

// Only the six terms have a star to lose.
pub view StarNote() {
  if play.has_changed_hands and play.setup.term.is_one_of_the_six() {
    <p><b>"This game has changed hands, so it earns no star."</b></p>
  }
}

pub view Diary() {
  <Heading/>
  if play.played.moves.size < 2 {
    <h3>"“There will be a surprise exam.”"</h3>
    <p>
      "It can't be on the last possible date, or we'd see it coming. So it can't be on the one before, either… But we can only manage a few such steps. If any date is left after the last round, the teacher wins."
    </p>
  }
  <h3>"Reading the board"</h3>
  <ul class="key">
    <li><i class="swatch date">"2"</i> "A date that falls at step 2"</li>
    <li><i class="swatch date safe"></i> "A date that outlasts the class's steps"</li>
    <li><i class="swatch stop"></i> "A stop with no date"</li>
    <li><i class="swatch run"></i> "The longest run of dates on one way"</li>
  </ul>
  if not play.played.moves.is_empty() {
    <h3>"So far"</h3>
    <ol class="moves">
      for index, move in play.played.moves key index {
        position = play.played.position_after(index + 1)
        <li>
          <b>{wording.report(position.mover().rival(), move)}</b> " {wording.outlook(position)}"
        </li>
      }
    </ol>
  }
}
