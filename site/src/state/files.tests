import test_tabs { css, open_blank_tab, open_tab, role }
import ../helpers/browser_tabs { ledger, open_barn, reading }

with test_tabs

test "a sketch that's saved to a file opens in another browser" {
  tab = open_barn()
  tab.click("What if…")
  tab.click("Take out Stall wall")
  tab.click("Save")
  file = tab.downloads()[0]
  expect file.name == "The small barn.json"
  other = open_tab("/", browser: "phone")
  other.add_file(file.name, "application/json", file.body)
  other.type(css("input[type=file]"), file.name)
  expect ledger(other) == ["0 lb", "6,400 lb", "6,400 lb"]
}

test "some other file is turned away" {
  tab = open_barn()
  tab.add_file("list.json", "application/json", `{"eggs":12}`)
  tab.type(css("input[type=file]"), "list.json")
  expect tab.has_text(css(".toast"), "isn’t a sketch") and ledger(tab)[2] == "6,700 lb"
}

test "starting over asks first only if there's work to lose, and can be undone" {
  tab = open_tab("/")
  tab.click("New")
  tab.click("The example barn")
  tab.click("What if…")
  tab.click("Take out Stall wall")
  for (answer, entered) in [("Cancel", "6,400 lb"), ("Replace", "0 lb")] {
    tab.click("New")
    tab.click("A blank sheet")
    tab.click(answer)
    expect ledger(tab)[2] == entered
  }

  expect tab.is_disabled("Next step") and tab.count(css("#report")) == 0
  tab.click("Undo")
  expect ledger(tab) == ["0 lb", "6,400 lb", "6,400 lb"]
}

test "the page says so if the saved sketch can't be read" {
  tab = open_blank_tab()
  tab.store(:local, "sketch", "scribbles")
  tab.visit("/")
  expect tab.has_text(css(".alert"), "couldn’t be read") and ledger(tab)[2] == "37,380 lb"
}

test "a sketch that was saved before there were girders opens with the same loads" {
  tab = open_blank_tab()
  members = [
    `{"id":0,"name":"Floor","shape":{"kind":"beam","corners":[{"x":0,"y":96},{"x":120,"y":96}]},"pounds":1000`,
    `{"id":1,"name":"Beam","shape":{"kind":"beam","corners":[{"x":0,"y":96},{"x":120,"y":96}]},"pounds":300`,
    `{"id":2,"name":"Post","shape":{"kind":"post","corners":[{"x":0,"y":0},{"x":0,"y":96}]},"pounds":80`,
    `{"id":3,"name":"Wall","shape":{"kind":"wall","corners":[{"x":120,"y":0},{"x":120,"y":96}]},"pounds":640`,
    `{"id":4,"name":"West","shape":{"kind":"footing","corners":[{"x":0,"y":0}]},"pounds":0`,
    `{"id":5,"name":"East","shape":{"kind":"footing","corners":[{"x":120,"y":0}]},"pounds":0`,
  ].map(start => start + `,"is_guess":false,"status":"existing"}`)
  tab.store(:local, "sketch", `{"title":"Shed","members":[` + members.join(",") + "]}")
  tab.visit("/")
  tab.click("Skip to the end")
  expect ["Beam", "West", "East"].map(name => reading(tab, name))
    == ["300 lb", "730 lb", "1,290 lb"]
}
