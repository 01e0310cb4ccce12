import test_tabs { BrowserTab, css }
import ../helpers { fits_inside, ledger, open_with }
import ../rules/examples

with test_tabs

const buttons = ["Rewind to the start", "Back", "Next step", "Play", "Skip to the end"]
const modes = ["Sketch", "Follow", "What if…"]

// All that's wrong with the walk's controls as the browser has laid them out. A button has to be
// at least `least_side` pixels each way.
fn faults(tab: BrowserTab, least_side: F64) -> List<Text> {
  var found = List<Text>()
  if tab.overflows_horizontally(css("html")) { found.push("the page slides") }
  (frame, boxes) = (tab.bounding_box(css(".board")), tab.bounding_boxes(css(".transport > *")))
  expect boxes.size == buttons.size + 1
  for i, box in boxes {
    name = buttons.get(i) else "the slider"
    is_small = if i < buttons.size {
      min(box.width, box.height) < least_side
    } else {
      box.width < 150.0
    }

    if is_small { found.push("{name} is too small") }
    if not fits_inside(box, frame) { found.push("{name} is cut") }
    if boxes[..i].any(other => other.overlaps(box)) { found.push("{name} is on another control") }
  }

  found
}

// Drags the slider by a finger, from one part of its length to another.
fn slide(tab: BrowserTab, from: F64, to: F64) {
  box = tab.bounding_box("Step")
  travel = box.width - box.height
  tab.finger_down("Step", box.height / 2.0 + from * travel, box.height / 2.0)
  tab.finger_move("Step", box.height / 2.0 + to * travel, box.height / 2.0)
  tab.finger_up()
}

test "on a phone, the walk's controls show whole, and a finger scrubs from end to end" {
  set_time_limit(120s)
  tab = open_with(examples.farmhouse(), has_touch_screen: true)
  tab.resize(each(320, 360, 390, 430), 844)
  for mode in modes {
    tab.click(mode)
    expect faults(tab, 44.0) == []
    slide(tab, 0.0, 1.0)
    expect ledger(tab)[0] == "37,380 lb"
    slide(tab, 1.0, 0.0)
    expect ledger(tab)[0] == "0 lb"
  }
}
