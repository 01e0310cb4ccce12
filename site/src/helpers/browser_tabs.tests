// Opens the page, works its controls and reads what it shows.
import json
import test_tabs { BoundingBox, BrowserTab, css, open_blank_tab }
import ../rules/examples
import ../rules/sketch { Sketch }

pub fn open_with(sketch: Sketch, has_touch_screen: Bool = false) -> BrowserTab {
  tab = open_blank_tab()
  if has_touch_screen { tab.add_touch_screen() }
  tab.store(:local, "sketch", json.encode(sketch))
  tab.visit("/")
  tab
}

pub fn open_barn() -> BrowserTab { open_with(examples.barn()) }

// The barn, walked to its end and open in Sketch.
pub fn sketching_barn() -> BrowserTab {
  tab = open_barn()
  tab.click("Skip to the end")
  tab.click("Sketch")
  tab
}

pub fn editing_in_barn(name: Str) -> BrowserTab {
  tab = sketching_barn()
  tab.click("Edit {name}")
  tab
}

pub fn step(tab: BrowserTab, count: Int) {
  for _ in 0..count { tab.click("Next step") }
}

// The weight at the footings, still traveling and entered.
pub fn ledger(tab: BrowserTab) -> List<Text> { tab.texts(css(".ledger b")) }

// What the drawing says under a member's name.
pub fn reading(tab: BrowserTab, name: Str) -> Text {
  tab.texts(css("#stage [data-name='{name}'] .reading")).join("|")
}

// What the table of loads says after a member's name.
pub fn row(tab: BrowserTab, name: Str) -> List<Text> {
  cells = tab.texts(css("#report td"))
  start = cells.find(name) else panic("there's no such row")
  cells[start + 1..start + tab.count(css("#report th"))]
}

pub fn questions_in(tab: BrowserTab) -> Text { tab.texts(css("#questions li")).join("\n") }

pub fn enter(tab: BrowserTab, field: Str, text: Str) {
  tab.type(field, text)
  tab.press("enter")
}

// Browsers round to a fraction of a pixel, so an edge may be out by that much.
pub fn fits_across(inner: BoundingBox, outer: BoundingBox) -> Bool {
  outer.x - 0.5 <= inner.x and inner.x + inner.width <= outer.x + outer.width + 0.5
}

pub fn fits_inside(inner: BoundingBox, outer: BoundingBox) -> Bool {
  fits_down = outer.y - 0.5 <= inner.y and inner.y + inner.height <= outer.y + outer.height + 0.5
  fits_down and fits_across(inner, outer)
}
