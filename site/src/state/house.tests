// Undo, and the sketch that the browser keeps.
import test_tabs { css, open_blank_tab, open_tab }
import ../helpers/browser_tabs { ledger, open_barn, reading }

with test_tabs

test "a change can be undone and redone, and outlasts a reload" {
  tab = open_barn()
  tab.click("What if…")
  tab.click("Take out Stall wall")
  tab.click("Undo")
  expect ledger(tab)[2] == "6,700 lb" and tab.is_disabled("Undo")
  tab.click("Redo")
  tab.reload()
  expect ledger(tab)[2] == "6,400 lb"
}

test "two tabs share the sketch, and neither can undo the other's work" {
  first = open_barn()
  second = open_tab("/")
  for tab in [first, second] { tab.click("What if…") }
  first.click("Take out Stall wall")
  second.click("Take out Ridge post")
  expect ledger(first)[2] == "6,200 lb" and ledger(second)[2] == "6,200 lb"
  expect first.is_disabled("Undo")
}

test "the page still works when nothing can be saved" {
  tab = open_barn()
  tab.set_storage_full(true)
  tab.click("What if…")
  tab.click("Take out Stall wall")
  expect ledger(tab)[2] == "6,400 lb"
}

test "the page says so if the saved sketch can't be read" {
  tab = open_blank_tab()
  tab.store(:local, "sketch", "scribbles")
  tab.visit("/")
  expect tab.has_text(css(".alert"), "couldn’t be read") and ledger(tab)[2] == "37,380 lb"
}

test "a sketch that was saved before there were girders opens with the same loads" {
  tab = open_blank_tab()
  members = [
    `{"id":0,"name":"Floor","shape":{"kind":"beam","corners":[{"x":0,"y":96},{"x":120,"y":96}]},"pounds":1000`,
    `{"id":1,"name":"Beam","shape":{"kind":"beam","corners":[{"x":0,"y":96},{"x":120,"y":96}]},"pounds":300`,
    `{"id":2,"name":"Post","shape":{"kind":"post","corners":[{"x":0,"y":0},{"x":0,"y":96}]},"pounds":80`,
    `{"id":3,"name":"Wall","shape":{"kind":"wall","corners":[{"x":120,"y":0},{"x":120,"y":96}]},"pounds":640`,
    `{"id":4,"name":"West","shape":{"kind":"footing","corners":[{"x":0,"y":0}]},"pounds":0`,
    `{"id":5,"name":"East","shape":{"kind":"footing","corners":[{"x":120,"y":0}]},"pounds":0`,
  ].map(start => start + `,"is_guess":false,"status":"existing"}`)
  tab.store(:local, "sketch", `{"title":"Shed","members":[` + members.join(",") + "]}")
  tab.visit("/")
  tab.click("Skip to the end")
  expect ["Beam", "West", "East"].map(name => reading(tab, name))
    == ["300 lb", "730 lb", "1,290 lb"]
}
