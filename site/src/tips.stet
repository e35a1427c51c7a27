// Shows the tips. A tooltip keeps the words that it opened with, so it's put away if they change.
import widgets/tooltips
import ./editing
import ./play
import ./playback

pub view Tips() {
  // Tooltips has no way to close a tip. But this is its key, so a new edition starts it afresh,
  // with no tip showing.
  var edition = 0

  task drop_stale_tip {
    restart on play.setup,
      play.previewed,
      playback.current,
      playback.is_playing,
      editing.current,
      editing.is_open

    await next_draw()
    (showing, _) = Window.find("[role=tooltip]", "").first() else return
    if not Window.find("[data-tip]", "data-tip").any(((tip, _)) => tip == showing) { @edition += 1 }
  }

  <tooltips.Tooltips key={@edition}/>
}
