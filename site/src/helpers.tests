import json
import test_tabs { BrowserTab, css, open_blank_tab }
import ./rules/examples
import ./rules/sketch { Sketch }

pub fn open_with(sketch: Sketch) -> BrowserTab {
  tab = open_blank_tab()
  tab.store(:local, "sketch", json.encode(sketch))
  tab.visit("/")
  tab
}

pub fn open_barn() -> BrowserTab { open_with(examples.barn()) }

pub fn step(tab: BrowserTab, count: Int) {
  for _ in 0..count { tab.click("Next step") }
}

// The weight at the footings, still traveling and entered.
pub fn ledger(tab: BrowserTab) -> List<Text> { tab.texts(css(".ledger b")) }

// What the drawing says under a member's name.
pub fn reading(tab: BrowserTab, name: Str) -> Text {
  tab.texts(css("#stage [data-name='{name}'] .reading")).join("|")
}

// What the table of loads says after a member's name.
pub fn row(tab: BrowserTab, name: Str) -> List<Text> {
  cells = tab.texts(css("#report td"))
  start = cells.find(name) else panic("there's no such row")
  cells[start + 1..start + tab.count(css("#report th"))]
}

pub fn enter(tab: BrowserTab, field: Str, text: Str) {
  tab.type(field, text)
  tab.press("enter")
}
