import test_tabs { css }
import ../helpers/browser_tabs { enter, ledger, open_barn, open_with, reading, row }
import ../helpers/sample_houses { old_and_new, shed, under_a_tank }

with test_tabs

// Without the stall wall, the loft's 2,400 lb and the ridge's 1,600 lb go half to each side.
test "taking out a wall shows where its share goes, and putting it back undoes that" {
  tab = open_barn()
  tab.click("What if…")
  expect tab.texts(css("#candidates .muted")) == ["1,600 lb", "2,300 lb", "2,700 lb", "1,700 lb"]
  tab.click("Take out Stall wall")
  expect tab.texts(css("#plan")) == ["Without Stall wall"]
  expect tab.texts(css("#shifts li")) == [
    "West wall 2,300 → 3,100 lb +800",
    "East wall 1,700 → 3,300 lb +1,600",
    "West footing 2,300 → 3,100 lb +800",
    "Stall footing 2,700 → 0 lb −2,700",
    "East footing 1,700 → 3,300 lb +1,600",
  ]
  expect tab.has_text(css("#difference"), "weighs 300 lb less")
  expect ledger(tab) == ["6,400 lb", "0 lb", "6,400 lb"]
  expect reading(tab, "East wall") == "3,300 lb +1,600"
    and reading(tab, "Stall wall") == "taken out"
  tab.click("Put Stall wall back in the drawing")
  expect reading(tab, "East wall") == "1,700 lb" and tab.count(css("#shifts")) == 0
}

test "taking out a wall that's needed halts the walk, and no load is made up past it" {
  tab = open_barn()
  tab.click("What if…")
  tab.click("Take Ridge post out of the drawing")
  expect tab.is_visible("The walk halts at West rafter")
  expect tab.count(css("#shifts li")) == 0
  expect ledger(tab) == ["0 lb", "6,500 lb", "6,500 lb"]
}

test "a replay starts at the first step that differs" {
  tab = open_barn()
  tab.click("What if…")
  tab.click("Take out Stall wall")
  tab.click("Replay from the change")
  expect tab.texts(css("#step-count")) == ["Step 4 of 6"]
  expect tab.texts(css("#step-shares li")) == ["To West wall 2,000 lb", "To East wall 2,000 lb"]
  expect reading(tab, "East footing") == "0 lb so far"
}

test "a girder is taken out and put back like a wall" {
  tab = open_with(under_a_tank([8, 16]))
  tab.click("What if…")
  tab.click("Take out Girder")
  expect tab.texts(css("#shifts li"))[..2]
    == ["West wall 600 → 800 lb +200", "Post 8 2,846 → 2,650 lb −196"]
  tab.click("Put back Girder")
  tab.click("Take out Post 16")
  expect tab.is_visible("The walk halts at Girder")
  tab.press_in("Take Girder out of the drawing", "enter")
  expect reading(tab, "Girder") == "taken out"
}

test "girders are among the gains and losses" {
  tab = open_with(old_and_new())
  tab.click("What if…")
  expect tab.texts(css("#shifts li")) == ["Old 3,600 → 1,750 lb −1,850", "New 0 → 1,850 lb +1,850"]
}

test "a wall that's moved while planning moves in today's house too" {
  tab = open_with(shed())
  for control in ["What if…", "Take out Post"] { tab.click(control) }
  expect row(tab, "Post")[1] == "2,480 lb"
  for control in ["Sketch", "Edit East wall"] { tab.click(control) }
  enter(tab, "Across", "23")
  expect row(tab, "Post")[1] == "2,370 lb"
  expect row(tab, "East wall") == ["402 lb", "1,722 lb", "2,927 lb", "+1,205"]
}
