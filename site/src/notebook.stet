// The notebook beside the board. It shows the diary or the reasons, with the notes round them.
import ./diary { Diary }
import ./play
import ./playback
import ./reasons { Reasons }
import ./saves

// A browser scrolls no further than it can.
const far_down = 100_000

pub view Notebook() {
  task keep_newest_in_view {
    restart on playback.current

    Window.scroll("notebook", 0, if playback.current is none { 0 } else { far_down })
  }

  <section id="notebook" class="notebook" aria-label="Notebook" tabindex="0">
    if saves.is_game_unsaved {
      <p class="unsaved" role="alert">
        <b>"This game couldn't be saved, so a reload would lose it."</b>
      </p>
    }
    if playback.current is some(showing) {
      // A term with no rounds goes straight to its argument, so its title has to show here.
      if play.setup.term.rounds == 0 { <header><TermHeading/></header> }
      <Reasons showing={showing}/>
      <footer><NoStarNote/></footer>
    } else {
      <TermHeading/>
      <NoStarNote/>
      <Diary/>
    }
  </section>
}

view TermHeading() {
  <h2>{play.setup.term.title}</h2>
  <p>
    <i>
      if play.setup.term.is_drawn() {
        "This term was drawn by hand. No win is promised, and it earns no stars."
      } else {
        {play.setup.term.moral}
      }
    </i>
  </p>
}

// Only the six terms have a star to lose.
view NoStarNote() {
  if play.has_changed_hands and play.setup.term.is_one_of_the_six() {
    <p><b>"This game has changed hands, so it earns no star."</b></p>
  }
}
