import test_tabs { BrowserTab, css, open_tab }
import ../helpers { ledger, row }

with test_tabs

type Feet = (F64, F64)

fn land(tab: BrowserTab, finger: Int, at: Feet) {
  tab.finger_down(css("#stage"), at.0 * 12.0, at.1 * -12.0, finger: finger)
}

fn slide(tab: BrowserTab, finger: Int, to: Feet) {
  tab.finger_move(css("#stage"), to.0 * 12.0, to.1 * -12.0, finger: finger)
}

// On this phone, 3 ft is about 20 pixels.
fn spread_and_lift(tab: BrowserTab, west: Feet, east: Feet) {
  slide(tab, 1, (west.0 - 3.0, west.1))
  slide(tab, 2, (east.0 + 3.0, east.1))
  for finger in [1, 2] { tab.finger_up(finger: finger) }
}

fn farmhouse_on_a_phone() -> BrowserTab {
  tab = open_tab("/")
  tab.resize(390, 844)
  tab.click("Sketch")
  tab
}

fn drawn_width(tab: BrowserTab) -> F64 { tab.bounding_box(css("#stage")).width }

test "a pinch over a wall zooms and leaves the wall, though the first finger has dragged it" {
  dragged_to = each(19.0, 18.0)
  tab = farmhouse_on_a_phone()
  unzoomed = drawn_width(tab)
  land(tab, 1, (19.0, 5.0))
  slide(tab, 1, (dragged_to, 5.0))
  expect tab.value("Across") == "{dragged_to}"
  land(tab, 2, (24.0, 5.0))
  spread_and_lift(tab, (dragged_to, 5.0), (24.0, 5.0))
  expect tab.value("Across") == "19" and tab.is_disabled("Undo")
  expect row(tab, "Cellar post") == ["60 lb", "7,860 lb"]
  expect drawn_width(tab) > 1.5 * unzoomed
}

test "a pinch adds no heavy thing, and one finger then does" {
  tab = farmhouse_on_a_phone()
  tab.click("Heavy thing")
  land(tab, 1, (36.0, 20.0))
  land(tab, 2, (41.0, 20.0))
  spread_and_lift(tab, (36.0, 20.0), (41.0, 20.0))
  expect ledger(tab)[2] == "37,380 lb"
  land(tab, 1, (36.0, 20.0))
  tab.finger_up()
  expect ledger(tab)[2] == "37,880 lb" and tab.value("Across") == "36"
}
