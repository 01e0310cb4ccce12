// Drawing and dragging on the sheet.
import widgets/toasts
import ../drawing/gesture { Gesture, Hold, Spot }
import ../rules/shape { Kind, Point, Shape }
import ../rules/sketch { max_members }
import ./desk
import ./house
import ./layout

// The kind of member that's being drawn, or none to select and move.
pub var tool: Kind? = none
pub var pointer: Spot? = none

var underway: Gesture? = none

// The pointer that's down. Any other is a stray.
var pointer_id: Int? = none

// The member that's being drawn, as far as it has got.
pub live draft = if @underway is some(stroke) and stroke.aim is :draw(_) and @pointer is some(to) {
  stroke.shape_at(to)
} else {
  none
}

pub fn pick(kind: Kind?) {
  cancel()
  @tool = kind
}

pub fn cancel() {
  (@underway, @pointer_id) = (none, none)
  house.preview(none)
  layout.release()
}

// Drops the gesture, and the cursor too.
pub fn put_away() {
  cancel()
  @pointer = none
}

task put_down_between_modes {
  restart on desk.mode

  pick(none)
}

// `hold` is what the press is on, if anything. Returns whether the press is part of a gesture.
pub fn press(at: Spot, hold: Hold?, event: PointerEvent) -> Bool {
  if desk.mode != :sketch or event.button != 0 { return false }
  if @pointer_id is some(id) and id != event.id { return true }
  if @tool is some(kind) {
    if @underway is none { @underway = Gesture { aim: :draw(kind), from: at } }
  } else {
    desk.select(hold?.member.id)
    @underway = Gesture { aim: :move(hold else return false), from: at }
  }

  (@pointer, @pointer_id) = (at, event.id)
  true
}

pub fn move(to: Spot, event: PointerEvent) {
  if @pointer_id is some(id) and id != event.id { return }
  @pointer = to
  if @underway is some(drag) and drag.aim is :move(hold) and drag.shape_at(to) is some(shape) {
    layout.hold_still()
    house.preview((hold.member.id, shape))
  }
}

pub fn leave() {
  if @underway is none { @pointer = none }
}

// A stroke that has no length yet stays open, so that a member can be drawn with two clicks.
pub fn lift(at: Spot, event: PointerEvent) {
  if @pointer_id != event.id { return }
  @pointer_id = none
  ended = @underway else return
  match ended.aim {
    :draw(_) => add(ended.shape_at(at) else return)
    :move(_) => house.keep_preview()
  }

  cancel()
}

// Adds a member without the pointer, to be put in place by its measurements.
pub fn add_by_numbers(kind: Kind) {
  add(Shape.stroked(kind, Point { x: 0, y: 0 }, Point { x: 96, y: 96 }) else return)
  pick(none)
}

fn add(shape: Shape) {
  id = house.add(shape)
  if id is none {
    toasts.show("A sketch can have up to {max_members} members.", kind: :warning)
  }

  desk.select(id)
}
