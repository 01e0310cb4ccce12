import test_tabs { css, open_tab }
import ../helpers/browser_tabs { ledger, open_barn, open_with, reading, step }
import ../helpers/sample_houses { old_and_new, open_kitchen, overhanging, propped }
import ../rules/examples

with test_tabs

test "a step shows its shares and how each load was divided" {
  tab = open_barn()
  step(tab, 4)
  expect tab.texts(css("#step-count")) == ["Step 4 of 7"]
  expect tab.texts(css("#step-total"))
    == ["Its own 2,400 lb and 1,600 lb from above make 4,000 lb to pass down."]
  expect tab.texts(css("#step-shares li"))
    == ["To West wall 1,200 lb", "To Stall wall 2,400 lb", "To East wall 400 lb"]
  expect tab.texts(css(".working .load")) == [
    "16 ft of its own weight 1,600 lb",
    "From Ridge post 1,600 lb",
    "8 ft of its own weight 800 lb",
  ]
  expect tab.texts(css(".working .shares span"))[2..]
    == ["400 to West wall", "1,200 to Stall wall", "400 to Stall wall", "400 to East wall"]
  expect tab.texts(css(".working:nth-child(2) text")) == ["12 ft away", "4 ft away"]
  expect tab.attribute(css(".working:nth-child(2) circle"), "cx") == "251"
}

test "overhangs, and loads right over a support, are explained" {
  tab = open_tab("/")
  step(tab, 1)
  expect tab.texts(css(".working .shares span"))[..2]
    == ["309 to Upper west wall", "−9 to Upper east wall"]
  step(tab, 7)
  expect tab.texts(css(".working small")) == [
    "Right over West wall, so it all goes there.",
    "Right over East wall, so it all goes there.",
  ]
}

test "a rafter pair's step shows what each side weighs, and how long its slope is" {
  roof: examples.Row = ("Roof", :rafter_pair, 6600, [(0.0, 8.0), (5.0, 20.0), (21.0, 8.0)])
  tab = open_with(propped(roof, [
    ("West wall", :wall, 0.0, :existing),
    ("Post", :post, 5.0, :existing),
    ("East wall", :wall, 21.0, :existing),
  ]))
  step(tab, 1)
  expect tab.texts(css("#step-shares li"))
    == ["To West wall 1,300 lb", "To Post 3,300 lb", "To East wall 2,000 lb"]
  expect tab.texts(css(".working .load")) == [
    "5 ft of its own weight (13 ft of slope) 2,600 lb",
    "16 ft of its own weight (20 ft of slope) 4,000 lb",
  ]
}

test "the last step lists what each footing has" {
  tab = open_barn()
  step(tab, 7)
  expect tab.texts(css("#arrivals li"))
    == ["West footing 2,300 lb", "Stall footing 2,700 lb", "East footing 1,700 lb"]
}

test "a member without enough support halts the walk, which can still be rewound" {
  var barn = examples.barn()
  barn.erase(2)
  tab = open_with(barn)
  step(tab, 1)
  expect tab.is_visible("The walk halts at West rafter") and tab.is_disabled("Next step")
  expect tab.has_text(
    css(".halt"),
    "rests only on West wall, and needs a second support. Its 1,200 lb",
  )
  expect tab.attribute(css("#stage .halted .glow"), "points") == "96,-120 240,-228 240,-228"
  expect ledger(tab) == ["0 lb", "6,500 lb", "6,500 lb"]
  expect reading(tab, "West rafter") == "1,200 lb, halts here"
  tab.click("Back")
  expect tab.count(css(".halt")) == 0 and tab.is_enabled("Next step")
}

test "the advice beside a halt names a beam that hangs from the roof" {
  tab = open_with(examples.build("", [
    ("Roof", :rafter_pair, 5200, [(-1.0, 7.0), (12.0, 20.0), (25.0, 7.0)]),
    ("Tie", :beam, 2400, [(0.0, 8.0), (24.0, 8.0)]),
  ]))
  step(tab, 2)
  expect tab.has_text(css(".halt"), "Tie is taken to hang from Roof")
  tab.click("Sketch")
  expect tab.has_text(css(".unsupported"), "Tie is taken to hang from Roof")
}

test "a floor's step hands its girder one total, and the girder's step divides that" {
  tab = open_with(open_kitchen(:girder))
  tab.press_in("Go to Upper floor", "enter")
  expect tab.texts(css("#step-shares li"))
    == ["To West wall 5,735 lb", "To Beam 1 from 14 to 24 ft 7,440 lb", "To East wall 6,025 lb"]
  tab.press_in("Go to Beam 1", "enter")
  expect tab.texts(css(".working .load"))
    == ["From Upper floor, from 14 to 24 ft 7,440 lb", "10 ft of its own weight 300 lb"]
  expect tab.texts(css(".working .shares span"))
    == ["5,335 to Post 1", "2,105 to Post 2", "150 to Post 1", "150 to Post 2"]
}

test "a floor's own weight along a girder is one load, even where it's pried off" {
  tab = open_with(overhanging())
  step(tab, 1)
  expect tab.texts(css("#step-shares li")) == ["To Girder from 0 to 20 ft 4,800 lb"]
  expect tab.texts(css(".working .load"))
    == ["20 ft of its own weight 4,000 lb", "4 ft of its own weight 800 lb"]
  expect tab.texts(css(".working :is(.shares span, small)"))
    == ["4,000 to Girder", "Its two nearest supports are both on Girder, so it all goes there."]
  step(tab, 1)
  expect tab.texts(css(".stretch .load")) == ["From Floor, from 0 to 20 ft 4,800 lb"]
  expect tab.texts(css(".stretch .shares span"))
    == ["1,000 to Post 0", "1,840 to Post 10", "1,960 to Post 20"]
}

test "a floor on two girders hands each one total" {
  tab = open_with(old_and_new())
  step(tab, 1)
  expect tab.texts(css("#step-shares li"))[1..3]
    == ["To Old from 6 to 11.5 ft 1,750 lb", "To New from 12 to 18 ft 1,850 lb"]
  expect tab.texts(css(".working .load b")) == ["1,200 lb", "2,400 lb", "1,200 lb"]
  expect tab.texts(css(".stretch .shares span")) == ["1,150 to Old", "1,250 to New"]
}
