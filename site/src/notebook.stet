// The notebook beside the board.
import ./diary { Diary }
import ./playback
import ./reasons { Reasons }

// A browser scrolls no further than it can.
const far_down = 100_000

pub view Notebook() {
  task keep_newest_in_view {
    restart on playback.current

    Window.scroll("notebook", 0, if playback.current is none { 0 } else { far_down })
  }

  <section id="notebook" class="notebook" aria-label="Notebook" tabindex="0">
    if playback.current is some(showing) { <Reasons showing={showing}/> } else { <Diary/> }
  </section>
}
