// Two fingers, which zoom the drawing and never change the sketch.
import page
import extra/gestures { Pointers }
import extra/zoomable/zoom { Extent, Zoom }

pub const most_zoom = 4.0

// The Zoomable mustn't hear the pencil's presses, or it would pan. So if the pencil's finger turns
// out to be half of a pinch, that pinch is followed here.
var fingers = Pointers.new()

// This is on from when a second finger lands until all have lifted and a first lands again.
pub var is_on = false

// Hears of every finger that lands on the page. One is primary only if no other is down.
pub fn note_finger(is_primary: Bool) {
  if is_primary { @fingers = Pointers.new() }
  @is_on = not is_primary
}

pub fn includes(event: PointerEvent) -> Bool { event.touch and @is_on }

// Keeps a press from the Zoomable if it's the pencil's, or joins a finger that was.
pub fn press(event: PointerEvent, is_pencils: Bool) {
  if not is_pencils and not (event.touch and @fingers.count() > 0) { return }
  event.stop_propagation()
  if event.touch { @fingers.press(in_window(event)) }
}

// Returns the new zoom, if the move is part of a pinch that's followed here.
pub fn move(event: PointerEvent, from: Zoom) -> Zoom? {
  if not event.touch { return none }
  at = in_window(event)
  motion = try @fingers.move(at)
  if not @is_on { return none }
  var zoomed = copy from
  zoomed.follow(motion, Extent(at.width, at.width), Extent(at.height, at.height), most_zoom)
  zoomed
}

pub fn lift(event: PointerEvent) { @fingers.cancel(event) }

// The sheet moves as it's zoomed, so fingers are measured from the window that it fills.
fn in_window(event: PointerEvent) -> PointerEvent {
  frame = page.rect(".window") else panic("the sheet is in its window")
  PointerEvent {
    ..event,
    x: event.client_x - frame.x,
    y: event.client_y - frame.y,
    width: frame.width,
    height: frame.height,
  }
}
