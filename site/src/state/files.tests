import test_tabs { css, open_blank_tab, open_tab, role }
import ../helpers { ledger, open_barn }

with test_tabs

test "a sketch that's saved to a file opens in another browser" {
  tab = open_barn()
  tab.click("What if…")
  tab.click("Take out Stall wall")
  tab.click("Save")
  file = tab.downloads()[0]
  expect file.name == "The small barn.json"
  other = open_tab("/", browser: "phone")
  other.add_file(file.name, "application/json", file.body)
  other.type(css("input[type=file]"), file.name)
  expect ledger(other) == ["0 lb", "6,400 lb", "6,400 lb"]
}

test "some other file is turned away" {
  tab = open_barn()
  tab.add_file("list.json", "application/json", `{"eggs":12}`)
  tab.type(css("input[type=file]"), "list.json")
  expect tab.has_text(css(".toast"), "isn’t a sketch") and ledger(tab)[2] == "6,700 lb"
}

test "starting over asks first only if there's work to lose, and can be undone" {
  tab = open_tab("/")
  tab.click("New")
  tab.click("The example barn")
  tab.click("What if…")
  tab.click("Take out Stall wall")
  for (answer, entered) in [("Cancel", "6,400 lb"), ("Replace", "0 lb")] {
    tab.click("New")
    tab.click("A blank sheet")
    tab.click(answer)
    expect ledger(tab)[2] == entered
  }

  expect tab.is_disabled("Next step") and tab.count(css("#report")) == 0
  tab.click("Undo")
  expect ledger(tab) == ["0 lb", "6,400 lb", "6,400 lb"]
}

test "the page says so if the saved sketch can't be read" {
  tab = open_blank_tab()
  tab.store(:local, "sketch", "scribbles")
  tab.visit("/")
  expect tab.has_text(css(".alert"), "couldn’t be read") and ledger(tab)[2] == "37,380 lb"
}
