import test_tabs { BrowserTab, css }
import ../helpers/browser_tabs { fits_inside, ledger, open_with }
import ../helpers/sample_houses { shed }
import ../rules/examples

with test_tabs

const buttons = ["Rewind to the start", "Back", "Next step", "Play", "Skip to the end"]
const modes = ["Sketch", "Follow", "What if…"]

// All that's wrong with the walk's controls as the browser has laid them out. A button has to be
// at least `least_side` pixels each way.
fn faults(tab: BrowserTab, least_side: F64) -> List<Text> {
  var found = List<Text>()
  if tab.overflows_horizontally(css("html")) { found.push("the page slides") }
  (frame, boxes) = (tab.bounding_box(css(".board")), tab.bounding_boxes(css(".transport > *")))
  expect boxes.size == buttons.size + 1
  for i, box in boxes {
    name = buttons.get(i) else "the slider"
    is_small = if i < buttons.size {
      min(box.width, box.height) < least_side
    } else {
      box.width < 150.0
    }

    if is_small { found.push("{name} is too small") }
    if not fits_inside(box, frame) { found.push("{name} is cut") }
    if boxes[..i].any(other => other.overlaps(box)) { found.push("{name} is on another control") }
  }

  found
}

// Drags the slider by a finger, from one part of its length to another.
fn scrub(tab: BrowserTab, from: F64, to: F64) {
  box = tab.bounding_box("Step")
  travel = box.width - box.height
  tab.finger_down("Step", box.height / 2.0 + from * travel, box.height / 2.0)
  tab.finger_move("Step", box.height / 2.0 + to * travel, box.height / 2.0)
  tab.finger_up()
}

test "on a phone, the walk's controls show whole, and a finger scrubs from end to end" {
  set_time_limit(120s)
  tab = open_with(examples.farmhouse(), has_touch_screen: true)
  tab.resize(each(320, 360, 390, 430), 844)
  for mode in modes {
    tab.click(mode)
    expect faults(tab, 44.0) == []
    scrub(tab, 0.0, 1.0)
    expect ledger(tab)[0] == "37,380 lb"
    scrub(tab, 1.0, 0.0)
    expect ledger(tab)[0] == "0 lb"
  }
}

test "in any window, every control is whole and full size, and so is each figure beside them" {
  set_time_limit(240s)
  (has_touch_screen, least_side) = each((true, 44.0), (false, 32.0))
  sketch = each(examples.farmhouse(), shed(floor: 1_000_000, wall: 1_000_000))
  tab = open_with(sketch, has_touch_screen)
  sizes = button_sizes(tab)

  // Partway through the walk, all three figures are long.
  tab.type("Step", "{tab.attribute("Step", "max") else panic("the slider has an end")}")
  tab.click("Back")
  for i, width in [320, 335, 350, 375, 412, 480, 568, 641, 740, 820, 960, 1024, 1180, 1280, 1920] {
    tab.resize(width, if i % 2 == 0 { 844 } else { 320 })
    tab.click(modes[i % modes.size])
    expect faults(tab, least_side) == [] and button_sizes(tab) == sizes
    frame = tab.bounding_box(css(".board"))
    expect tab.bounding_boxes(css(".ledger b")).all(box => fits_inside(box, frame))
  }
}

fn button_sizes(tab: BrowserTab) -> List<(F64, F64)> {
  tab.bounding_boxes(css(".transport button")).map(box => (box.width.round(), box.height.round()))
}

test "in the narrowest window, every control can be pressed, by a finger or a mouse" {
  has_touch_screen = each(true, false)
  tab = open_with(examples.farmhouse(), has_touch_screen)
  tab.resize(320, 568)
  for (button, step) in [
    ("Next step", "1"), ("Skip to the end", "16"), ("Back", "15"), ("Rewind to the start", "0"),
    ("Play", "1"), ("Pause", "1"), ("Step", "8"),
  ] {
    if has_touch_screen { tab.tap(button) } else { tab.click(button) }
    expect tab.value("Step") == step
  }
}
