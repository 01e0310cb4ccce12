// Two fingers, which zoom the drawing and never change the sketch.
import browser
import page
import extra/gestures { Pointers }
import extra/zoomable/zoom { Extent, Zoom }
import ./pencil

pub const most_zoom = 4.0

// The Zoomable mustn't hear the pencil's presses, or it would pan. So if the pencil's finger turns
// out to be half of a pinch, that pinch is followed here.
var fingers = Pointers.new()

// A finger is primary only if no other is down. The second may land anywhere, even off the drawing.
task watch_for_a_second_finger {
  document.on_pointerdown(finger => {
    if finger.pointer_type != "touch" { return }
    if finger.is_primary { @fingers = Pointers.new() }
    pencil.set_pinching(not finger.is_primary)
  }, capture: true)
}

// Keeps a press from the Zoomable if it's the pencil's, or joins a finger that was.
pub fn press(event: PointerEvent, is_pencils: Bool) {
  if not is_pencils and not (event.touch and @fingers.count() > 0) { return }
  event.stop_propagation()
  if event.touch { @fingers.press(in_window(event)) }
}

// Returns the new zoom, if the move is part of a pinch that's followed here.
pub fn move(event: PointerEvent, from: Zoom) -> Zoom? {
  if not event.touch { return none }
  at = in_window(event)
  motion = try @fingers.move(at)
  if not pencil.is_pinching { return none }
  var zoomed = copy from
  zoomed.follow(motion, Extent(at.width, at.width), Extent(at.height, at.height), most_zoom)
  zoomed
}

pub fn lift(event: PointerEvent) { @fingers.cancel(event) }

// The sheet moves as it's zoomed, so fingers are measured from the window that it fills.
fn in_window(event: PointerEvent) -> PointerEvent {
  frame = page.rect(".window") else panic("the sheet is in its window")
  PointerEvent {
    ..event,
    x: event.client_x - frame.x,
    y: event.client_y - frame.y,
    width: frame.width,
    height: frame.height,
  }
}
