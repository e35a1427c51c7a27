// The keyboard's shortcuts.
import widgets/shortcuts { Command }
import ./editing
import ./play
import ./playback
import ./turns

pub type Shortcut = take_back | hint | previous | next

pub const commands: List<Command<Shortcut>> = [
  Command { id: :take_back, label: "Take a move back", keys: "u" },
  Command { id: :hint, label: "Ask for a hint", keys: "h" },
  Command { id: :previous, label: "Go back in the argument", keys: "left" },
  Command { id: :next, label: "Go on in the argument", keys: "right" },
]

// The listener leaves a menu all its keys, as it would a text field. While an argument shows, it
// has to take left and right, or they'd choose another opponent.
pub fn for_listener(key: KeyEvent) -> KeyEvent {
  is_arguing = playback.current is not none and not editing.is_open
  if is_arguing and key.key is "ArrowLeft" | "ArrowRight" {
    KeyEvent { ..key, in_text_field: false }
  } else {
    key
  }
}

pub fn perform(shortcut: Shortcut) {
  if editing.is_open { return }
  match shortcut {
    :take_back => play.take_back()
    :hint => turns.ask_for_hint()
    :previous => playback.step_back()
    :next => playback.step_forward()
  }
}
