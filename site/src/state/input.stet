// Hands each pointer on the drawing to the pencil or to a pinch. Once a second finger has landed,
// none of them is the pencil until all have lifted.
import browser
import extra/zoomable/zoom { Zoom }
import ../drawing/gesture { Hold, Spot }
import ../drawing/paper
import ./layout
import ./pencil
import ./pinch

// A member hears a press just before the sheet does, and only the sheet knows where it was.
var grabbed: Hold? = none

// The second may land anywhere, even off the drawing.
task watch_for_a_second_finger {
  document.on_pointerdown(finger => {
    if finger.pointer_type != "touch" { return }
    pinch.note_finger(finger.is_primary)
    if pinch.is_on { pencil.put_away() }
  }, capture: true)
}

fn spot_under(event: PointerEvent) -> Spot { paper.spot_under(event, layout.bounds) }

pub fn grab(hold: Hold) { @grabbed = hold }

pub fn press(event: PointerEvent) {
  hold = @grabbed.take()
  is_pencils = not pinch.includes(event) and pencil.press(spot_under(event), hold, event)
  pinch.press(event, is_pencils)
}

// Returns the new zoom, if the move changes it.
pub fn move(event: PointerEvent, from: Zoom) -> Zoom? {
  if not pinch.includes(event) { pencil.move(spot_under(event), event) }
  pinch.move(event, from)
}

pub fn lift(event: PointerEvent) {
  pencil.lift(spot_under(event), event)
  pinch.lift(event)
}

pub fn cancel(event: PointerEvent) {
  pencil.cancel()
  pinch.lift(event)
}
