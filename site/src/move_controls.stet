// What the controls for moves share. Those on the desk are buttons and those on the board are SVG,
// and one view can't pass its handlers to both. So each names its move in `data-move`, by its
// command, and one set of listeners previews them all.
import browser
import ./game { Move }
import ./hints
import ./play
import ./wording

pub fn is_hinted(move: Move) -> Bool { hints.current == :play(move) }

// The page scrolls to a hint by this id.
pub fn id_for(move: Move) -> Literal? {
  if is_hinted(move) { "hint" } else { none }
}

// These four events don't bubble, so they're captured on their way down to a control.
pub fn preview_moves_in(area: Element) {
  area.on_pointerenter(event => start_preview(event.target), capture: true)
  area.on_pointerleave(event => end_preview(event.target), capture: true)
  area.on_focus(event => start_preview(event.target), capture: true)
  area.on_blur(event => end_preview(event.target), capture: true)
}

fn start_preview(target: EventTarget?) {
  if move_of(target) is some(move) { play.consider(move) }
}

fn end_preview(target: EventTarget?) {
  if move_of(target) is some(move) { play.stop_considering(move) }
}

fn move_of(target: EventTarget?) -> Move? {
  command = try target?.as<Element>()?.get_attribute("data-move")
  play.current.tries().first_where(move => wording.command(move) == command)
}
