import test_tabs { BrowserTab, css }
import ../helpers/browser_tabs { editing_in_barn, enter, ledger, open_with, reading, row }
import ../helpers/sample_houses {
  floor_on, girder, old_and_new, open_kitchen, posts, propped, shed, under_a_tank,
}
import ../rules/examples

with test_tabs

test "a weight can be worked out from an area along the slope" {
  tab = editing_in_barn("West rafter")
  tab.click("Work it out from its area")
  tab.type("Lb per sq ft", "20")
  expect tab.is_disabled("Use it")
  tab.type("Depth in feet", "8")
  tab.click("Use 2,400 lb")
  expect ledger(tab)[2] == "7,900 lb"
}

test "the depth is kept from one member to the next, and the pounds per square foot aren't" {
  tab = open_with(shed())
  for control in ["Sketch", "Edit Floor", "Work it out from its area"] { tab.click(control) }
  tab.type("Lb per sq ft", "40")
  tab.type("Depth in feet", "10")
  for control in ["Use 9,600 lb", "Done", "Edit West wall", "Work it out from its area"] {
    tab.click(control)
  }

  expect (tab.value("Depth in feet"), tab.value("Lb per sq ft")) == ("10", "")
  expect tab.is_disabled("Use it")
  tab.type("Lb per sq ft", "8")
  tab.click("Use 640 lb")
  expect row(tab, "West wall") == ["640 lb", "3,040 lb"]
}

test "a typed place goes to the nearest half foot, and an impossible one is refused" {
  tab = editing_in_barn("Stall wall")
  enter(tab, "Across", "20.1")
  expect tab.value("Across") == "20" and tab.has_text(css(".unsupported"), "holds up Stall wall")
  enter(tab, "Top", "-3")
  expect tab.value("Top") == "10" and tab.has_text(css(".toast"), "can’t be drawn that way")
}

test "a member can be renamed, but not to nothing, and can be taken out or erased" {
  tab = editing_in_barn("Stall wall")
  enter(tab, "Name", " Cow wall ")
  enter(tab, "Name", " ")
  expect tab.value("Name") == "Cow wall"
  tab.type("In the plan", "Taken out")
  expect reading(tab, "Cow wall") == "taken out"
  tab.click("Erase")
  expect tab.count(css("#members li")) == 9 and reading(tab, "East wall") == "3,300 lb"
}

test "a stand-in weight is flagged until one is entered, which then outlasts a change of size" {
  tab = editing_in_barn("Ridge post")
  tab.click("Wall")
  tab.click("Or type where it goes")
  enter(tab, "Top", "10")
  expect tab.value("Weight in pounds") == "800" and tab.has_text(css("aside"), "only a stand-in")
  enter(tab, "Weight in pounds", "750")
  enter(tab, "Top", "12")
  expect tab.value("Weight in pounds") == "750"
    and not tab.has_text(css("aside"), "only a stand-in")
}

test "a wall with a new post inside it isn't said to hold up nothing" {
  floor: examples.Row = ("Floor", :beam, 2400, [(0.0, 8.0), (24.0, 8.0)])
  tab = open_with(propped(floor, [
    ("West wall", :wall, 0.0, :existing),
    ("East wall", :wall, 24.0, :existing),
    ("Post", :post, 24.0, :proposed),
  ]))
  for control in ["Sketch", "Edit East wall"] { tab.click(control) }
  expect tab.texts(css("#neighbors")) == [
    "As drawn, it could hold up Floor, but another wall or post in the same place is given that weight. It rests on Footing at 24 ft.",
  ]
  expect tab.texts(css("#questions li")).has(
    "Post and East wall could each hold up Floor at 24 ft. All the weight there is given to Post. How would they really share it?"
  )
}

test "a beam is made a girder and back, and keeps its name, place, status and weight" {
  tab = editing_in_barn("Loft beam")
  tab.type("In the plan", "New")
  as_beam = tab.stored(:local, "sketch") else ""
  tab.click("Make it a girder")
  expect tab.stored(:local, "sketch") == as_beam.replace(`"beam"`, `"girder"`)
  expect tab.count(css("#stage .girder")) == 1
    and reading(tab, "Stall wall").starts_with("2,700 lb")
  tab.click("Make it a beam")
  expect tab.stored(:local, "sketch") == as_beam
}

test "a girder's stand-in weight is 30 lb a foot" {
  tab = editing_in_barn("Ridge post")
  expect not tab.is_visible("Make it a girder")
  for control in ["Girder", "Or type where it goes"] { tab.click(control) }
  enter(tab, "Right end", "10.5")
  expect tab.value("Name") == "Girder 1" and tab.value("Weight in pounds") == "315"
  tab.click("Make it a beam")
  expect tab.value("Weight in pounds") == "3150" and tab.has_text(css("aside"), "only a stand-in")
}

fn neighbors(tab: BrowserTab, name: Str) -> Text {
  for control in ["Sketch", "Edit {name}"] { tab.click(control) }
  said = tab.texts(css("#neighbors")).join("|")
  tab.click("Done")
  said
}

test "the fields of a floor and of its girder name their stretch once" {
  tab = open_with(under_a_tank([8, 16]))
  expect neighbors(tab, "Floor")
    == "As drawn, it holds up Tank. It rests on West wall at 0 ft, Girder from 6 to 18 ft (4,800 lb) and East wall at 24 ft."
  expect neighbors(tab, "Girder")
    == "As drawn, it holds up Floor from 6 to 18 ft (4,800 lb). It rests on Post 8 at 8 ft and Post 16 at 16 ft."
}

test "a stretch has no total in the fields until its floor has been worked" {
  tab = open_with(floor_on(posts([0, 10]), [girder(0.0, 10.0)]))
  expect neighbors(tab, "Floor").ends_with("It rests on Girder from 0 to 10 ft.")
}

test "a girder's fields say where another is given its floor's weight" {
  expect neighbors(open_with(old_and_new()), "Old").starts_with(
    "As drawn, it holds up Floor from 6 to 11.5 ft (1,750 lb), and could hold up Floor from 12 to 18 ft, but another girder in the same place is given that weight."
  )
}

test "the fields of two beams that share a stretch say to make the lower one a girder" {
  tab = open_with(open_kitchen(:beam))
  tab.click("Sketch")
  for (name, other) in [("Upper floor", "Beam 1"), ("Beam 1", "Upper floor")] {
    tab.press_in("Select {name}", "enter")
    expect tab.texts(css("#alongside")) == [
      "It shares a stretch with {other} from 14 to 24 ft, and neither beam holds up the other. If one carries the other, make the lower one a girder.",
    ]
  }

  tab.click("Make it a girder")
  expect tab.count(css("#alongside")) == 0
}
