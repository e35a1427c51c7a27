// The keyboard's shortcuts.
import widgets/shortcuts { Command }
import ./editing
import ./play
import ./playback

pub type Shortcut = take_back | hint | previous | next

pub const commands: List<Command<Shortcut>> = [
  Command { id: :take_back, label: "Take a move back", keys: "u" },
  Command { id: :hint, label: "Ask for a hint", keys: "h" },
  Command { id: :previous, label: "Go back in the argument", keys: "left" },
  Command { id: :next, label: "Go on in the argument", keys: "right" },
]

pub fn perform(shortcut: Shortcut) {
  if editing.is_open { return }
  match shortcut {
    :take_back => play.take_back()
    :hint => play.ask_for_hint()
    :previous => playback.step_back()
    :next => playback.step_forward()
  }
}
