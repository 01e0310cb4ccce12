import test_tabs { BrowserTab, css, open_tab }
import ../helpers/browser_tabs { enter, ledger, open_barn, questions_in, reading }
import ../helpers/pointers { drag }

with test_tabs

test "a sketch that's saved to a file opens in another browser" {
  tab = open_barn()
  tab.click("What if…")
  tab.click("Take out Stall wall")
  tab.click("Save")
  file = tab.downloads()[0]
  expect file.name == "The small barn.json"
  other = open_tab("/", browser: "phone")
  other.add_file(file.name, "application/json", file.body)
  other.type(css("input[type=file]"), file.name)
  expect ledger(other) == ["0 lb", "6,400 lb", "6,400 lb"]
}

test "some other file is turned away" {
  tab = open_barn()
  tab.add_file("list.json", "application/json", `{"eggs":12}`)
  tab.type(css("input[type=file]"), "list.json")
  expect tab.has_text(css(".toast"), "isn’t a sketch") and ledger(tab)[2] == "6,700 lb"
}

test "starting over asks first only if there's work to lose, and can be undone" {
  tab = open_tab("/")
  tab.click("New")
  tab.click("The example barn")
  tab.click("What if…")
  tab.click("Take out Stall wall")
  for (answer, entered) in [("Cancel", "6,400 lb"), ("Replace", "0 lb")] {
    tab.click("New")
    tab.click("A blank sheet")
    tab.click(answer)
    expect ledger(tab)[2] == entered
  }

  expect tab.is_disabled("Next step") and tab.count(css("#report")) == 0
  tab.click("Undo")
  expect ledger(tab) == ["0 lb", "6,400 lb", "6,400 lb"]
}

fn expect_the_girder_to_carry_the_floor(tab: BrowserTab) {
  tab.click("Skip to the end")
  expect ["Beam 1", "Post 1", "Post 2"].map(name => reading(tab, name))
    == ["7,740 lb +7,740", "5,575 lb +5,575", "2,345 lb +2,345"]
  expect ledger(tab) == ["37,420 lb", "0 lb", "37,420 lb"]
  asked = questions_in(tab)
  expect asked.contains("We’d add Beam 1, with a load of 7,740 lb.")
  expect asked.contains("Beam 1 holds up Upper floor from 14 to 24 ft (7,440 lb).")
  expect not asked.contains("share a stretch") and not asked.contains("Upper floor puts")
}

test "a beam is drawn and made a girder, which outlasts a reload, and Save and Open" {
  set_time_limit(120s)
  tab = open_tab("/")
  for control in ["What if…", "Take out Kitchen wall", "Draw a replacement"] { tab.click(control) }
  for (tool, from, to) in [
    ("Post", (14.0, 1.0), (14.0, 10.0)),
    ("Post", (24.0, 1.0), (24.0, 10.0)),
    ("Beam", (14.0, 10.0), (24.0, 10.0)),
  ] {
    tab.click(tool)
    drag(tab, from, to)
  }

  enter(tab, "Weight in pounds", "300")
  expect reading(tab, "Beam 1") == "300 lb +300"
  expect questions_in(tab).contains("Upper floor and Beam 1 are beams that share a stretch")
  for control in ["Make it a girder", "Rewind to the start"] { tab.click(control) }
  expect_the_girder_to_carry_the_floor(tab)
  tab.reload()
  expect_the_girder_to_carry_the_floor(tab)

  tab.click("Save")
  file = tab.downloads()[0]
  other = open_tab("/", browser: "phone")
  other.add_file(file.name, "application/json", file.body)
  other.type(css("input[type=file]"), file.name)
  expect_the_girder_to_carry_the_floor(other)
}
