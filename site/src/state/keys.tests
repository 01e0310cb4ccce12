import test_tabs { css }
import ../helpers/browser_tabs { ledger, open_barn }

with test_tabs

test "keys step the walk, and are listed" {
  tab = open_barn()
  for key in ["n", "n", "n", "b"] { tab.press(key) }
  expect tab.value("Step") == "2"
  tab.click("Keyboard shortcuts")
  expect tab.has_text(css("dl.shortcuts"), "Back a step")
}

test "Delete erases only a member that's visibly selected, and never from inside a field" {
  tab = open_barn()
  tab.click("Sketch")
  tab.click("Edit Stall wall")
  for field in ["Name", "Across"] { tab.press_in(field, "delete") }
  tab.click("Follow")
  tab.press("delete")
  expect ledger(tab)[2] == "6,700 lb"
  tab.click("Sketch")
  for (key, entered) in [
    ("delete", "6,400 lb"), ("ctrl+z", "6,700 lb"), ("ctrl+shift+z", "6,400 lb"),
  ] {
    tab.press(key)
    expect ledger(tab)[2] == entered
  }
}
