import json
import test_tabs { BrowserTab, css, wait }
import ../helpers/browser_tabs {
  editing_in_barn, enter, ledger, open_with, reading, sketching_barn,
}
import ../helpers/edits { named }
import ../helpers/pointers { Feet, click_at, swipe, tap_at }
import ../rules/examples
import ../rules/sketch { Member, Sketch }

with test_tabs

const weight_field = "Weight in pounds"

// A way to end an entry.
type Exit = key(Text) | click(Text) | tap(Text) | click_at(Feet) | tap_at(Feet)

const exits: List<Exit> = [
  :key("enter"),
  :key("tab"),
  :click("Name"),
  :click("Left end"),
  :click("Done"),
  :click("Follow"),
  :click("Make it a girder"),
  :click("Select Stall wall"),
  :click_at((40.0, 15.0)),
  :tap("Done"),
  :tap("Follow"),
  :tap("Make it a girder"),
  :tap("Select Stall wall"),
  :tap_at((40.0, 15.0)),
]

fn leave(tab: BrowserTab, exit: Exit) {
  match exit {
    :key(key) => tab.press(key)
    :click(target) => tab.click(target)
    :tap(target) => tab.tap(target)
    :click_at(at) => click_at(tab, at)
    :tap_at(at) => tap_at(tab, at)
  }
}

// The barn, with a stand-in of 7,200 lb for its loft beam.
fn guessed_barn() -> Sketch {
  var barn = examples.barn()
  barn.update(Member { ..named(barn, "Loft beam"), pounds: 7200, is_guess: true })
  barn
}

// The loft beam's saved weight, if it's been entered.
fn entered(tab: BrowserTab) -> Int? {
  saved = json.decode<Sketch>(tab.stored(:local, "sketch") else panic("nothing is saved"))
  beam = named(saved, "Loft beam")
  if beam.is_guess { none } else { Int(beam.pounds) }
}

test "however the field is left, a weight is entered just if one was typed" {
  set_time_limit(240s)
  (typed, weight): (Str?, Int?) = each(
    (some("7200"), some(7200)),
    (some("7201"), some(7201)),
    (some("7200 or so"), none),
    (some(""), none),
    (none, none),
  )
  tab = open_with(guessed_barn())
  for exit in exits {
    tab.store(:local, "sketch", json.encode(guessed_barn()))
    tab.click("Sketch")
    tab.press_in("Select Loft beam", "enter")
    if typed is some(text) { tab.type(weight_field, text) } else { tab.focus(weight_field) }
    leave(tab, exit)
    expect (exit, entered(tab)) == (exit, weight)

    // Passing through the field afterward enters nothing.
    wait(1s)
    tab.click("Sketch")
    tab.press_in("Select Loft beam", "enter")
    tab.press_in(weight_field, "tab")
    expect (exit, entered(tab)) == (exit, weight)
  }
}

test "entering a weight is one step to undo, and leaving the field doesn't enter it again" {
  tab = open_with(guessed_barn())
  for control in ["Sketch", "Edit Loft beam"] { tab.click(control) }
  tab.type(weight_field, each("7200", "7,200", "7201"))
  tab.press(each("enter", "tab"))
  tab.click("Undo")
  tab.press_in(weight_field, "enter")
  tab.press("tab")
  expect entered(tab) is none
    and tab.value(weight_field).replace(",", "") == "7200"
    and tab.is_disabled("Undo")
}

test "a stand-in that has followed its member's size is entered, and the size is kept" {
  tab = open_with(guessed_barn())
  for control in ["Sketch", "Edit Loft beam"] { tab.click(control) }
  enter(tab, "Right end", "33")
  tab.type(weight_field, "7500")
  tab.click("Select Stall wall")
  tab.press_in("Select Loft beam", "enter")
  expect entered(tab) == 7500 and tab.value("Right end") == "33"
}

test "a weight that makes no sense changes nothing" {
  tab = editing_in_barn("Ridge post")
  enter(tab, weight_field, each("", "-5", "heavy", "1000001"))
  tab.click("Done")
  expect ledger(tab)[2] == "6,700 lb" and tab.is_disabled("Undo")
}

test "a weight that's still being typed goes to its own member when another is picked" {
  tab = editing_in_barn("Ridge post")
  tab.type(weight_field, "250")
  tab.click("Select Stall wall")
  expect tab.value(weight_field) == "300" and reading(tab, "Ridge post") == "1,650 lb"
}

test "a weight that's still being typed is kept when a beam is made a girder" {
  tab = editing_in_barn("Loft beam")
  tab.type(weight_field, "250")
  tab.click("Make it a girder")
  expect reading(tab, "Loft beam") == "1,850 lb" and tab.is_visible("Make it a beam")
}

// Whether the selected member's fields, and then the questions, call a weight a stand-in.
fn flags(tab: BrowserTab) -> (Bool, Bool) {
  (tab.has_text(css("aside"), "only a stand-in"), tab.has_text(css("#questions"), "A stand-in"))
}

test "a typed weight is entered though it's the same as the stand-in" {
  tab = open_with(Sketch("Blank"))
  for control in ["Sketch", "Beam", "Or type where it goes"] { tab.click(control) }
  for (field, feet) in [("Right end", "10"), ("Height", "8")] { enter(tab, field, feet) }
  tab.focus("In the plan")
  tab.press("tab")
  expect tab.is_focused(weight_field) and tab.value(weight_field) == "3000"
  tab.press("tab")
  expect flags(tab) == (true, true)
  enter(tab, weight_field, "3000")
  expect flags(tab) == (false, false)
  tab.click("Make it a girder")
  expect tab.value(weight_field) == "3000"
  enter(tab, "Right end", "20")
  expect tab.value(weight_field) == "3000"
  for control in ["Heavy thing", "Or type where it goes"] { tab.click(control) }
  expect flags(tab) == (true, true)
  tab.type(weight_field, "500")
  tab.click("Name")
  expect flags(tab) == (false, false)
}

test "a weight that's still being typed is kept when a finger picks the next member" {
  tab = sketching_barn()
  tab.click("Edit Ridge post")
  tab.type(weight_field, "250")
  tab.tap("Select Stall wall")
  expect tab.value("Name") == "Stall wall" and ledger(tab)[2] == "6,750 lb"
}

test "whatever a finger does to the drawing, a typed entry is kept as if Enter had come first" {
  set_time_limit(120s)
  (field, typed) = each(("Name", "Cow wall"), (weight_field, "250"), ("Foot", "1"))
  strokes: List<(Feet, Feet)> = [
    ((40.0, 15.0), (40.0, 15.0)),  // The paper.
    ((8.0, 5.0), (9.0, 5.0)),      // Another member.
    ((24.0, 5.0), (23.0, 5.0)),    // The same member.
    ((24.0, 10.0), (24.0, 8.0)),   // One of its dots.
  ]
  tab = sketching_barn()
  barn = tab.stored(:local, "sketch")
  for (from, to) in strokes {
    var saved = List<Text?>()
    for presses_enter in [true, false] {
      tab.store(:local, "sketch", barn)
      tab.press_in("Select Stall wall", "enter")
      tab.type(field, typed)
      if presses_enter { tab.press("enter") }
      swipe(tab, from, to)
      saved.push(tab.stored(:local, "sketch"))
      wait(1s)  // Two quick taps would zoom in.
    }

    expect saved[0] != barn and saved[1] == saved[0]
  }
}
