import browser
import icons { Icon }
import site
import widgets/dialog
import widgets/shortcuts
import ./choices { Choices }
import ./blackboard { Blackboard }
import ./scoreboard { Scoreboard }
import ./timetable { Timetable }
import ./copier { BrowserCopier, Copier }
import ./desk { Desk }
import ./editing
import ./editor { Editor }
import ./help { Help }
import ./keys
import ./link_opener { LinkOpener }
import ./move_controls
import ./new_game
import ./new_game_question { NewGameQuestion }
import ./notebook { Notebook }
import ./saves
import ./shelf
import ./tips { Tips }

const config = site.Config { base: "./", wasm: ["site/src/heavy"] }

// Only the shelf touches My terms. The other three save the progress and the game.
claim never uses Storage.set except [
  shelf.save,
  shelf.delete,
  saves.save_choices,
  saves.save_win,
  saves.save_game,
]

with Copier = BrowserCopier {}

view Page() {
  var is_choosing_term = false
  var just_saved: Text? = none
  var shows_help = false
  var listener = shortcuts.Listener()

  fn close_dialogs() {
    @shows_help = false
    @is_choosing_term = false
    @just_saved = none
  }

  task return_focus_from_editor {
    loop {
      await until editing.is_open
      await until not editing.is_open and not @is_choosing_term
      Window.focus("terms")
    }
  }

  <div
    class="school"
    on.keydown={
      if @listener.press(keys.for_listener(event), keys.commands) is some(id) { keys.perform(id) }
    }
  >
    <header class="masthead">
      <hgroup>
        <h1>"The Exam " <em>"Nobody"</em> " Expects"</h1>
        <p>"Can any day still come as a surprise?"</p>
      </hgroup>
      <div class="controls">
        if not editing.is_open {
          <Choices/>
          <button id="terms" on.click={@is_choosing_term = true}>
            <Icon name={icons.calendar_days}/>"Terms"
          </button>
        }
        <button aria-label="How to play" on.click={@shows_help = true}>
          <Icon name={icons.circle_question_mark}/><span class="wide-only">"How to play"</span>
        </button>
      </div>
    </header>
    <LinkOpener on.arrive={close_dialogs()}/>
    if editing.is_open {
      <Editor
        on.saved={
          @just_saved = value
          @is_choosing_term = true
        }
      />
    } else {
      <main>
        <div class="front" on.mount={move_controls.preview_moves_in(element)}>
          <Scoreboard/>
          <Blackboard/>
          <Desk/>
        </div>
        <Notebook/>
      </main>
    }
    if @is_choosing_term {
      <Timetable just_saved={@just_saved} on.close={close_dialogs()}/>
    }
    if @shows_help { <Help on.close={@shows_help = false}/> }
    if new_game.is_asking { <NewGameQuestion/> }
    <dialog.ConfirmDialog/>
    <Tips/>
  </div>
}
