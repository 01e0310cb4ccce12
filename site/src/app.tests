import test_tabs { css, open_tab, wait }
import ./helpers/browser_tabs { ledger, open_barn, questions_in, reading, step }

with test_tabs

test "the page opens on the farmhouse, drawn to scale" {
  tab = open_tab("/")
  expect tab.count(css("#stage .figure")) == 20
  expect tab.attribute(css("#stage .rafter_pair .body"), "points") == "30,-204 192,-312 354,-204"
  expect reading(tab, "Roof") == "5,400 lb"
  expect ledger(tab) == ["0 lb", "37,380 lb", "37,380 lb"]
  expect tab.is_disabled("Back")
}

// This is the example in README.md.
test "the farmhouse is walked to the ground, and its kitchen wall is taken out" {
  tab = open_tab("/")
  tab.click("Skip to the end")
  expect ledger(tab)[0] == "37,380 lb"
  for control in ["What if…", "Take out Kitchen wall"] { tab.click(control) }
  shifts = tab.texts(css("#shifts li"))
  expect shifts.has("West wall 7,965 → 9,900 lb +1,935")
  expect shifts.has("East wall 7,475 → 10,700 lb +3,225")
  expect shifts.has("Cellar post 7,860 → 3,660 lb −4,200")
  expect tab.has_text(css("#difference"), "weighs 440 lb less")
  expect ledger(tab)[0] == "36,940 lb"
  expect questions_in(tab).starts_with(
    "We’d like to take out Kitchen wall, which passes down 5,600 lb today. What has to take its place, and how is the house propped during the work?"
  )
  tab.click("Put back Kitchen wall")
  expect ledger(tab)[0] == "37,380 lb"
}

test "each step moves weight down, and Back moves it up again" {
  tab = open_barn()
  step(tab, 2)
  expect tab.texts(css("#stage .pile")) == ["600", "1,400", "800"]
  expect tab.attribute(css(".pile .tag", text: "1,400"), "transform") == "translate(240 -228)"
  step(tab, 3)
  expect tab.texts(css("#stage .pile")) == ["1,200", "2,400"]
  expect ledger(tab) == ["2,300 lb", "4,400 lb", "6,700 lb"]
  expect reading(tab, "West wall") == "2,300 lb" and reading(tab, "West footing") == "2,300 lb"
  tab.click("Back")
  expect tab.texts(css("#stage .handoff")) == ["1,200", "2,400", "400"]
  expect ledger(tab) == ["0 lb", "6,700 lb", "6,700 lb"]
  expect reading(tab, "West wall") == "500 lb" and reading(tab, "West footing") == "0 lb so far"
}

test "the walk can be skipped, scrubbed and rewound" {
  tab = open_barn()
  tab.click("Skip to the end")
  expect ledger(tab) == ["6,700 lb", "0 lb", "6,700 lb"] and tab.is_disabled("Next step")
  tab.click("Back")
  expect ledger(tab)[0] == "5,000 lb"
  tab.type("Step", "5")
  expect ledger(tab)[0] == "2,300 lb" and tab.count(css("#stage .ribbon")) == 5
  tab.click("Rewind to the start")
  expect tab.count(css("#stage .ribbon")) == 0
}

test "a ribbon is as wide as the weight that passes along it" {
  tab = open_barn()
  tab.click("Skip to the end")
  stall = tab.attribute(css("#stage .ribbon[data-name='Stall wall']"), "points") else ""
  east = tab.attribute(css("#stage .ribbon[data-name='East wall']"), "points") else ""
  loft = tab.attribute(css("#stage .ribbon[data-name='Loft beam']"), "points") else ""

  // 2,700 lb is 24 inches wide, so 1,700 lb is 15.1, 1,200 lb is 10.7 and 2,000 lb is 17.8.
  expect stall.starts_with("276,-120 300,-120 ") and east.starts_with("376.4,-120 391.6,-120 ")
  expect loft.starts_with("96,-125.3 ") and loft.contains(" 288,-128.9 288,-121.8 ")
}

test "playing goes on until it's paused, stepped by hand or over" {
  tab = open_barn()
  tab.click("Play")
  wait(2s)
  tab.click("Pause")
  wait(10s)
  expect tab.value("Step") == "2"
  tab.click("Play")
  tab.click("Back")
  wait(10s)
  expect tab.value("Step") == "2"
  tab.click("Play")
  wait(20s)
  expect tab.value("Step") == "7"
  tab.click("Play")
  expect tab.value("Step") == "1"
}

test "every panel fits a phone" {
  tab = open_tab("/")
  tab.resize(360, 740)
  for control in ["Next step", "What if…", "Take out Kitchen wall", "Sketch", "Edit Roof"] {
    tab.click(control)
    expect not tab.overflows_horizontally(css("html"))
  }
}

test "pressing things at random breaks nothing" {
  set_time_limit(120s)
  tab = open_barn()
  tab.click("Sketch")
  tab.run_random_steps(80)
}
