// A button that lies over the board, in a game or in the editor, and the parts to draw it with.
import ./board { Outline }
import ./layout { Point }

// A double click is one press. Its children are drawn around the origin.
pub view BoardButton(at: Point, label: Str, on.press, children: view(), ...g) {
  <g
    class="board-button"
    transform="translate({at.text()})"
    role="button"
    tabindex="0"
    aria-label={label}
    on.click={if event.click_count <= 1 { on.press() }}
    on.keydown.enter={on.press()}
    on.keydown.space.prevent={on.press()}
    ...
  >
    children()
  </g>
}

// A button's reach is the area that takes a press, and that gets its ring.
pub view CardReach(is_gap: Bool = false) { <Outline class="reach" class.gap={is_gap}/> }

pub view RouteReach(radius: F64) { <circle class="reach" r={radius}/> }

// Marks where a route could go, as a CardReach that's a gap marks where a stop could.
pub view RouteGap(path: Str) { <path class="gap" d={path}/> }

pub view Knob(radius: F64 = 11.0, children: view(), ...g) {
  <g class="knob" ...><circle r={radius}/> children()</g>
}

pub view SignKnob(removes: Bool = false, ...Knob) {
  <Knob class.removes={removes} ...>
    <path class="sign" d={if removes { "M -5 0 H 5" } else { "M -5 0 H 5 M 0 -5 V 5" }}/>
  </Knob>
}
