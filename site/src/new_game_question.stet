// Asks "Start a new game?". It's no dialog.confirm, which has only two answers, but it looks the
// same and is declined in the same ways.
import widgets/dialog
import ./new_game

pub view NewGameQuestion() {
  var is_open = false

  // The choice may have just closed the editor, and the focus can't go back to Terms once this is
  // open. So the page is drawn without it first.
  task open_after_the_page {
    await next_draw()
    @is_open = true
  }

  task decline_on_back_or_forward {
    await Window.wait_for(["popstate"])
    new_game.keep_playing()
  }

  if not @is_open { return }
  <dialog.AlertDialog
    class="confirm"
    aria-labelledby="new-game-title"
    aria-describedby="new-game-detail"
    on.close={new_game.keep_playing()}
  >
    <h2 id="new-game-title">"Start a new game?"</h2>
    <p id="new-game-detail">
      if new_game.can_carry_on {
        "If you start again, the moves in this one will be lost. If you carry on, only the players change, and it earns no star."
      } else {
        "The moves in this one will be lost."
      }
    </p>
    <div class="confirm-buttons" class.three-answers={new_game.can_carry_on}>
      <button autofocus on.click={new_game.keep_playing()}>"Keep playing"</button>
      if new_game.can_carry_on {
        <button on.click={new_game.carry_on()}>"Carry on from here"</button>
      }
      <button class="danger" on.click={new_game.start_again()}>"Start again"</button>
    </div>
  </dialog.AlertDialog>
}
