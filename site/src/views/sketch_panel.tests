import test_tabs { css }
import ../helpers/browser_tabs { editing_in_barn, enter, ledger, open_with, reading }
import ../helpers/sample_houses { shed }

with test_tabs

test "a weight that's entered goes all the way down" {
  tab = editing_in_barn("Ridge post")
  expect tab.texts(css("#neighbors"))
    == ["As drawn, it holds up West rafter and East rafter. It rests on Loft beam at 20 ft."]
  enter(tab, "Weight in pounds", "1,000")
  expect ledger(tab) == ["7,500 lb", "0 lb", "7,500 lb"]
  expect reading(tab, "West footing") == "2,500 lb" and reading(tab, "Stall footing") == "3,300 lb"
  tab.click("Done")
  expect tab.texts(css("#members li"))[..3]
    == ["West rafter 1,200 lb", "East rafter 1,600 lb", "Ridge post 1,000 lb"]
}

test "a sketch's name is trimmed to name its file, and a blank one gives house.json" {
  tab = open_with(shed())
  tab.click("Sketch")
  for name in ["   ", "  Our shed "] {
    enter(tab, "Name of this sketch", name)
    tab.click("Save")
  }

  expect tab.downloads().map(file => file.name) == ["house.json", "Our shed.json"]
}
