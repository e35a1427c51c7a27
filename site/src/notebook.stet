// The notebook beside the board.
import ./diary { Diary, Heading, StarNote }
import ./play
import ./playback
import ./reasons { Reasons }
import ./saves

// A browser scrolls no further than it can.
const far_down = 100_000

pub view Notebook() {
  task keep_newest_in_view {
    restart on playback.current

    Window.scroll("notebook", 0, if playback.current is none { 0 } else { far_down })
  }

  <section id="notebook" class="notebook" aria-label="Notebook" tabindex="0">
    if saves.is_game_unsaved {
      <p class="unsaved" role="alert">
        <b>"This game couldn't be saved, so a reload would lose it."</b>
      </p>
    }

    // A term with no rounds has no diary to give its title.
    if play.setup.term.rounds == 0 { <header><Heading/></header> }
    if playback.current is some(showing) {
      <Reasons showing={showing}/>
      <footer><StarNote/></footer>
    } else {
      <Diary/>
    }
  </section>
}
