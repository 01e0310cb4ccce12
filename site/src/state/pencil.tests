import test_tabs { BrowserTab, css, wait }
import ../helpers/browser_tabs { enter, ledger, open_barn, open_with, reading, sketching_barn }
import ../helpers/edits { adding, marking, renaming }
import ../helpers/pointers { click_at, drag, land, point, slide, start_drag }
import ../helpers/sample_houses { shed, under_a_tank }
import ../rules/examples { Row }
import ../rules/sketch { Sketch }

with test_tabs

test "a shed is drawn from nothing, and its weight is followed down" {
  tab = open_with(Sketch("Shed"))
  tab.click("Sketch")
  tab.click("Beam")
  drag(tab, (10.1, 8.1), (19.9, 8.6))
  expect tab.has_text(css(".unsupported"), "Nothing in the sketch holds up Beam 1.")
  enter(tab, "Weight in pounds", "1000")
  tab.click("Wall")
  drag(tab, (10.0, 0.0), (10.0, 8.0))
  click_at(tab, (20.0, 8.0))
  click_at(tab, (20.0, 0.0))
  tab.click("Footing")
  for x in [10.0, 20.0] { click_at(tab, (x, 0.0)) }
  tab.click("Heavy thing")
  click_at(tab, (12.0, 8.0))
  tab.click("Skip to the end")
  expect reading(tab, "Footing 1") == "1,540 lb" and reading(tab, "Footing 2") == "1,240 lb"
  expect ledger(tab) == ["2,780 lb", "0 lb", "2,780 lb"]
}

test "loads follow a wall as it's dragged, and the whole drag is one step to undo" {
  tab = sketching_barn()
  start_drag(tab, (24.0, 5.0), (23.5, 5.0))
  point(tab, (23.0, 5.1))
  expect reading(tab, "Stall wall") == "2,780 lb"
  tab.pointer_up()
  expect tab.value("Across") == "23"
  tab.click("Undo")
  expect reading(tab, "Stall wall") == "2,700 lb" and tab.is_disabled("Undo")
}

test "a shaky click selects a member without moving it, and a click on the paper lets go" {
  tab = sketching_barn()
  drag(tab, (24.2, 5.2), (24.3, 5.3))
  expect tab.value("Name") == "Stall wall" and tab.is_disabled("Undo")
  click_at(tab, (40.0, 15.0))
  expect tab.count(css("#members li")) == 10
}

test "a dot stretches its member, which keeps a weight that was still being typed" {
  tab = sketching_barn()
  tab.click("Edit Loft beam")
  tab.type("Weight in pounds", "2700")
  drag(tab, (32.0, 10.0), (35.0, 10.0))
  expect (tab.value("Left end"), tab.value("Right end")) == ("8", "35")
  expect ledger(tab)[2] == "7,000 lb"
}

test "a drag that the browser cuts off changes nothing" {
  tab = sketching_barn()
  land(tab, 1, (24.0, 5.0))
  slide(tab, 1, (23.0, 5.0))
  expect reading(tab, "Stall wall") == "2,780 lb"
  tab.cancel_touch()
  expect reading(tab, "Stall wall") == "2,700 lb" and tab.is_disabled("Undo")
}

test "a half-drawn member is dropped on leaving the sketch" {
  tab = sketching_barn()
  tab.click("Post")
  click_at(tab, (14.0, 0.0))
  point(tab, (14.0, 6.0))
  expect tab.texts(css(".cursor")) == ["6 ft tall"]
  tab.click("Follow")
  tab.click("Sketch")
  click_at(tab, (14.0, 6.0))
  expect tab.count(css("#draft")) == 0 and tab.is_disabled("Undo")
}

test "a post that's drawn in place of a wall is compared with the house as it stands" {
  tab = open_barn()
  tab.click("What if…")
  tab.click("Take out Stall wall")
  tab.click("Draw a replacement")
  tab.click("Post")
  drag(tab, (24.0, 0.0), (24.0, 10.0))
  tab.click("What if…")
  expect tab.texts(css("#plan")) == ["Without Stall wall, and with Post 1 added"]
  expect tab.texts(css("#shifts li"))
    == ["Post 1 0 → 2,500 lb +2,500", "Stall footing 2,700 → 2,500 lb −200"]
  tab.click("Erase Post 1")
  expect tab.texts(css("#plan")) == ["Without Stall wall"]
}

test "every kind of member can be added without a pointer" {
  tab = sketching_barn()
  for kind in Kind.all {
    tab.click(kind.label)
    tab.click("Or type where it goes")
    expect tab.value("Name") == "{kind.label} 1"
  }
}

test "Escape, Undo or Delete in the middle of a drag ends it" {
  tab = sketching_barn()
  for (key, expected) in [("escape", "2,700 lb"), ("ctrl+z", "2,700 lb"), ("delete", "")] {
    start_drag(tab, (24.0, 5.0), (23.0, 5.0))
    tab.press(key)
    point(tab, (22.0, 5.0))
    tab.pointer_up()
    expect reading(tab, "Stall wall") == expected
  }
}

test "drawing lands under the pointer when zoomed in on a phone" {
  tab = sketching_barn()
  tab.resize(390, 800)
  tab.click("Zoom in")
  wait(1s)
  tab.click("Post")
  drag(tab, (18.0, 2.0), (18.0, 10.0))
  expect ["Across", "Foot", "Top"].map(field => tab.value(field)) == ["18", "2", "10"]
}

test "a girder and its beam can each be picked, even if one is taken out" {
  set_time_limit(120s)
  tab = open_with(marking(under_a_tank([8, 16]), each("Tank", "Girder", "Floor"), :removed))
  tab.click("Sketch")
  for (height, name) in [(7.6, "Girder"), (8.1, "Floor"), (7.2, "Girder"), (8.2, "Floor")] {
    click_at(tab, (13.0, height))
    expect tab.value("Name") == name
  }
}

test "a full sketch takes no more, and has nothing to undo, until a member is erased" {
  set_time_limit(120s)
  box: Row = ("Box", :heavy_thing, 10, [(12.0, 8.0)])
  tab = open_with(renaming(adding(shed(), List.filled(93, box)), "Box", "Spare box"))
  expect ledger(tab)[2] == "6,634 lb"
  for control in ["Sketch", "Heavy thing"] { tab.click(control) }
  click_at(tab, (6.0, 8.0))
  expect tab.has_text(css(".toast"), "A sketch can have up to 100 members.")
  expect ledger(tab)[2] == "6,634 lb" and tab.is_disabled("Undo")
  for control in ["Edit Spare box", "Erase"] { tab.click(control) }
  click_at(tab, (6.0, 8.0))
  expect ledger(tab)[2] == "7,124 lb"
}
