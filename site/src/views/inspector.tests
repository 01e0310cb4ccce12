import json
import test_tabs { BrowserTab, css, wait }
import ../helpers/browser_tabs { enter, open_with }
import ../helpers/edits { named }
import ../helpers/pointers { Feet, click_at, tap_at }
import ../rules/examples
import ../rules/sketch { Member, Sketch }

with test_tabs

const field = "Weight in pounds"

// A way to end an entry.
type Exit = key(Text) | click(Text) | tap(Text) | click_at(Feet) | tap_at(Feet)

const exits: List<Exit> = [
  :key("enter"),
  :key("tab"),
  :click("Name"),
  :click("Left end"),
  :click("Done"),
  :click("Follow"),
  :click("Make it a girder"),
  :click("Select Stall wall"),
  :click_at((40.0, 15.0)),
  :tap("Done"),
  :tap("Follow"),
  :tap("Make it a girder"),
  :tap("Select Stall wall"),
  :tap_at((40.0, 15.0)),
]

fn leave(tab: BrowserTab, exit: Exit) {
  match exit {
    :key(key) => tab.press(key)
    :click(target) => tab.click(target)
    :tap(target) => tab.tap(target)
    :click_at(at) => click_at(tab, at)
    :tap_at(at) => tap_at(tab, at)
  }
}

// The barn, with a stand-in of 7,200 lb for its loft beam.
fn guessed_barn() -> Sketch {
  var barn = examples.barn()
  barn.update(Member { ..named(barn, "Loft beam"), pounds: 7200, is_guess: true })
  barn
}

// The loft beam's saved weight, if it's been entered.
fn entered(tab: BrowserTab) -> Int? {
  saved = json.decode<Sketch>(tab.stored(:local, "sketch") else panic("nothing is saved"))
  beam = named(saved, "Loft beam")
  if beam.is_guess { none } else { Int(beam.pounds) }
}

test "however the field is left, a weight is entered just if one was typed" {
  set_time_limit(240s)
  (typed, weight): (Str?, Int?) = each(
    (some("7200"), some(7200)),
    (some("7201"), some(7201)),
    (some("7200 or so"), none),
    (some(""), none),
    (none, none),
  )
  tab = open_with(guessed_barn())
  for exit in exits {
    tab.store(:local, "sketch", json.encode(guessed_barn()))
    tab.click("Sketch")
    tab.press_in("Select Loft beam", "enter")
    if typed is some(text) { tab.type(field, text) } else { tab.focus(field) }
    leave(tab, exit)
    expect (exit, entered(tab)) == (exit, weight)

    // Passing through the field afterward enters nothing.
    wait(1s)
    tab.click("Sketch")
    tab.press_in("Select Loft beam", "enter")
    tab.press_in(field, "tab")
    expect (exit, entered(tab)) == (exit, weight)
  }
}

test "entering a weight is one step to undo, and leaving the field doesn't enter it again" {
  tab = open_with(guessed_barn())
  for control in ["Sketch", "Edit Loft beam"] { tab.click(control) }
  tab.type(field, each("7200", "7,200", "7201"))
  tab.press(each("enter", "tab"))
  tab.click("Undo")
  tab.press_in(field, "enter")
  tab.press("tab")
  expect entered(tab) is none
    and tab.value(field).replace(",", "") == "7200"
    and tab.is_disabled("Undo")
}

test "a stand-in that has followed its member's size is entered, and the size is kept" {
  tab = open_with(guessed_barn())
  for control in ["Sketch", "Edit Loft beam"] { tab.click(control) }
  enter(tab, "Right end", "33")
  tab.type(field, "7500")
  tab.click("Select Stall wall")
  tab.press_in("Select Loft beam", "enter")
  expect entered(tab) == 7500 and tab.value("Right end") == "33"
}
