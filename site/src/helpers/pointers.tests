// Moves a mouse or fingers over the drawing.
import test_tabs { BrowserTab, css }

// Across, and up from the ground.
pub type Feet = (F64, F64)

// The drawing's units are inches, with y turned over.
fn in_drawing(at: Feet) -> (F64, F64) { (at.0 * 12.0, at.1 * -12.0) }

pub fn point(tab: BrowserTab, at: Feet) {
  (x, y) = in_drawing(at)
  tab.point_at(css("#stage"), x, y)
}

pub fn start_drag(tab: BrowserTab, from: Feet, to: Feet) {
  point(tab, from)
  tab.pointer_down()
  point(tab, to)
}

pub fn drag(tab: BrowserTab, from: Feet, to: Feet) {
  start_drag(tab, from, to)
  tab.pointer_up()
}

pub fn click_at(tab: BrowserTab, at: Feet) { drag(tab, at, at) }

pub fn land(tab: BrowserTab, finger: Int, at: Feet) {
  (x, y) = in_drawing(at)
  tab.finger_down(css("#stage"), x, y, finger: finger)
}

pub fn slide(tab: BrowserTab, finger: Int, to: Feet) {
  (x, y) = in_drawing(to)
  tab.finger_move(css("#stage"), x, y, finger: finger)
}

pub fn swipe(tab: BrowserTab, from: Feet, to: Feet) {
  land(tab, 1, from)
  if to != from { slide(tab, 1, to) }
  tab.finger_up()
}

pub fn tap_at(tab: BrowserTab, at: Feet) { swipe(tab, at, at) }
