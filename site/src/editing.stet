// The term that's in the editor, and what changes it.
import router
import extra/undo
import widgets/dialog
import ./calendar { Calendar }
import ./draft { Draft }
import ./edits { Edit }
import ./shelf { Kept }

const leaving_question = "Leave without saving?"

pub type Setback = unfinished | browser_refused

pub var is_open = false
pub var current = Draft.blank()

// This is why the latest Save didn't work.
pub var setback: Setback? = none

var as_opened = Draft.blank()
var original: Kept? = none
var history = undo.History<Calendar>.new(max_steps: u32.max_value())

pub live can_undo = @history.can_undo()
live has_changes = @is_open and @current != @as_opened

task ask_before_reloading {
  run while @has_changes

  await router.ask_before_leaving(leaving_question)
}

pub fn open(start: Draft, replacing: Kept? = none) {
  @is_open = true
  @current = start
  @as_opened = start
  @original = replacing
  @setback = none
  @history.clear()
}

// This is for the title and the figures, which Undo leaves alone.
pub fn set(take changed: Draft) { @current = changed }

pub fn make(change: Edit) {
  @history.change(edit @current.calendar, it => edits.make(edit it, change))
}

pub fn undo_change() { @history.undo(edit @current.calendar) }

// Gives the term's id in My terms, unless it can't be saved.
pub fn save() -> Text? {
  if not @current.needs().is_empty() {
    @setback = :unfinished
    return none
  }

  id = shelf.save(@current.term(), @original)
  if id is none { @setback = :browser_refused } else { @is_open = false }
  id
}

pub action leave() {
  skip if running

  _ = await try_to_leave()
}

// Returns false if the person would sooner keep drawing.
pub fn try_to_leave() -> Bool {
  if @has_changes and not await agrees_to_leave() { return false }
  @is_open = false
  true
}

fn agrees_to_leave() -> Bool {
  await dialog.confirm(
    leaving_question,
    detail: "Your changes to this term will be lost.",
    accept: "Leave",
    decline: "Keep drawing",
    is_destructive: true,
  )
}
