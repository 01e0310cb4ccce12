// A part of the drawing that can be taken hold of and dragged.
import ../drawing/gesture { Hold }
import ../state/input

// An element captures the pointer only if it handles both the press and the move. So the empty
// handler keeps the pointer with this part until it lifts, even off the drawing. The moves bubble
// up to the sheet, which follows the drag.
pub view Grip(hold: Hold, children: view(), ...g) {
  <g on.pointerdown={input.grab(hold)} on.pointermove={} ...>children()</g>
}
