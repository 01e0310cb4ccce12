import random { Rng }
import test_tabs { BrowserTab, css, open_tab }
import ../helpers/browser_tabs { ledger, row }
import ../helpers/pointers { Feet, land, slide }
import ../rules/shape { Kind }

with test_tabs

// On this phone, 3 ft is about 20 pixels.
fn spread_and_lift(tab: BrowserTab, west: Feet, east: Feet) {
  slide(tab, 1, (west.0 - 3.0, west.1))
  slide(tab, 2, (east.0 + 3.0, east.1))
  for finger in [1, 2] { tab.finger_up(finger: finger) }
}

fn farmhouse_on_a_phone() -> BrowserTab {
  tab = open_tab("/")
  tab.resize(390, 844)
  tab.click("Sketch")
  tab
}

fn drawn_width(tab: BrowserTab) -> F64 { tab.bounding_box(css("#stage")).width }

test "a pinch over a wall zooms and leaves the wall, though the first finger has dragged it" {
  dragged_to = each(19.0, 18.0)
  tab = farmhouse_on_a_phone()
  unzoomed = drawn_width(tab)
  land(tab, 1, (19.0, 5.0))
  slide(tab, 1, (dragged_to, 5.0))
  expect tab.value("Across") == "{dragged_to}"
  land(tab, 2, (24.0, 5.0))
  spread_and_lift(tab, (dragged_to, 5.0), (24.0, 5.0))
  expect tab.value("Across") == "19" and tab.is_disabled("Undo")
  expect row(tab, "Cellar post") == ["60 lb", "7,860 lb"]
  expect drawn_width(tab) > 1.5 * unzoomed
}

test "a pinch adds no heavy thing, and one finger then does" {
  tab = farmhouse_on_a_phone()
  tab.click("Heavy thing")
  land(tab, 1, (36.0, 20.0))
  land(tab, 2, (41.0, 20.0))
  spread_and_lift(tab, (36.0, 20.0), (41.0, 20.0))
  expect ledger(tab)[2] == "37,380 lb"
  land(tab, 1, (36.0, 20.0))
  tab.finger_up()
  expect ledger(tab)[2] == "37,880 lb" and tab.value("Across") == "36"
}

// Places on a wall, on that wall's dot, on a floor, on the tank and on bare paper.
const places: List<Feet> = [(19.0, 5.0), (19.0, 10.0), (9.0, 10.0), (18.0, 19.0), (36.0, 20.0)]

fn near(at: Feet, edit rng: Rng) -> Feet {
  (at.0 + F64(rng.below(7) - 3), at.1 + F64(rng.below(7) - 3))
}

// Puts a finger on the middle of the drawing, which is there however it's zoomed, or just off it.
fn land_anywhere(tab: BrowserTab, finger: Int, edit rng: Rng) {
  target = [".window", ".window", ".board footer"][rng.below(3)]
  (x, y) = if target == ".window" { (60 + rng.below(200), 60 + rng.below(200)) } else { (4, 4) }
  tab.finger_down(css(target), F64(x), F64(y), finger: finger)
}

test "whatever fingers do once two are down, with any tool, the sketch stays as it was" {
  set_time_limit(240s)
  tools = ["Select", "Select", "Select"] + Kind.all.map(kind => kind.label)
  tab = farmhouse_on_a_phone()
  (figures, saved) = (tab.texts(css("#final .caption")), tab.stored(:local, "sketch"))
  for seed in 0..3 * tools.size {
    var rng = random.new(seed)
    tab.reload()
    for control in ["Sketch", tools[seed % tools.size]] { tab.click(control) }
    tab.press_in("Select Kitchen wall", "enter")
    at = places[seed % places.size]
    if rng.chance(0.2) {
      tab.finger_down(css(".board footer"), 4.0, 4.0)
    } else {
      land(tab, 1, at)
      if rng.chance(0.5) { slide(tab, 1, near(at, edit rng)) }
    }

    land_anywhere(tab, 2, edit rng)
    var down: List<Int> = [1, 2]
    for next in 3..=6 {
      match rng.below(4) {
        0 if down.size > 1 => tab.finger_up(finger: down.remove(rng.below(down.size)))
        1 => {
          land_anywhere(tab, next, edit rng)
          down.push(next)
        }
        else => slide(tab, down[rng.below(down.size)], near(at, edit rng))
      }

      expect tab.texts(css("#final .caption")) == figures and tab.count(css("#draft")) == 0
    }

    rng.shuffle(edit down)
    for finger in down { tab.finger_up(finger: finger) }
    expect tab.stored(:local, "sketch") == saved and tab.is_disabled("Undo")
  }
}

test "a pinch zooms in Sketch just as it does in Follow, wherever it starts" {
  set_time_limit(120s)
  tab = farmhouse_on_a_phone()
  for i, first in places {
    second = places[(i + 2) % places.size]
    var views = List<List<F64>>()
    for controls in [["Follow", "Follow"], ["Sketch", "Select"], ["Sketch", "Wall"]] {
      tab.reload()
      for control in controls { tab.click(control) }
      frame = tab.bounding_box(css(".window"))
      land(tab, 1, first)
      land(tab, 2, second)
      slide(tab, 1, (1.5 * first.0 - 0.5 * second.0, 1.5 * first.1 - 0.5 * second.1))
      for finger in [1, 2] { tab.finger_up(finger: finger) }
      drawn = tab.bounding_box(css("#stage"))
      expect drawn.width > 1.4 * frame.width
      views.push([drawn.x - frame.x, drawn.y - frame.y, drawn.width])
    }

    for view in views {
      for part, pixels in view { expect (pixels - views[0][part]).abs() < 2.0 }
    }
  }
}
