// Puts the game or its argument on the board, laid out to suit the window.
import ./board { Board }
import ./hints
import ./layout { Layout }
import ./play
import ./playback
import ./scene
import ./targets { Ripple, Targets }
import ./turns

// This is the width at which the style sheets change to a phone's layout.
const phone_width = "(max-width: 44rem)"

pub helper window_shape() {
  pub var is_narrow = Window.matches_media(phone_width)

  task follow_window {
    loop {
      await Window.wait_for(["resize"])
      @is_narrow = Window.matches_media(phone_width)
    }
  }
}

pub view Blackboard() {
  live shape = window_shape()
  live grid = Layout { days: play.current.calendar.days, is_tall: @shape.is_narrow }
  live shown = match playback.current {
    some(showing) => showing.scene(playback.singled_out)
    none => scene.forecast(play.previewed.calendar, play.previewed.steps)
  }

  live spotlight = @shown.cards.first_where(card => card.look is :accused | :surprise)?.spot

  // The board may not fit above the desk, so the screen follows the argument across it.
  task follow_argument {
    restart on @spotlight

    if @spotlight is some(spot) { Window.scroll_into_view("stop-{spot.index()}") }
  }

  task show_hint {
    restart on hints.current

    if hints.current is some(:play(_)) { Window.scroll_into_view("hint") }
  }

  <section class="blackboard">
    <Board shown={@shown} grid={@grid}>
      if play.played.moves.last() is some(move) {
        <Ripple key={play.played.moves.size} move={move} grid={@grid}/>
      }
      if turns.is_persons_turn { <Targets position={play.current} grid={@grid}/> }
    </Board>
  </section>
}
