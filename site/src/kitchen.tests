// A family replaces the farmhouse's kitchen wall with a girder on two posts.
import test_tabs { BrowserTab, css, open_tab }
import ./helpers/browser_tabs { enter, ledger, open_with, reading }
import ./helpers/pointers { drag }
import ./helpers/sample_houses { open_kitchen }
import ./rules/shape { Kind, Shape }

with test_tabs

fn questions(tab: BrowserTab) -> Text { tab.texts(css("#questions li")).join("\n") }

fn expect_the_girder_to_carry_the_floor(tab: BrowserTab) {
  tab.click("Skip to the end")
  expect ["Beam 1", "Post 1", "Post 2"].map(name => reading(tab, name))
    == ["7,740 lb +7,740", "5,575 lb +5,575", "2,345 lb +2,345"]
  expect ledger(tab) == ["37,420 lb", "0 lb", "37,420 lb"]
  asked = questions(tab)
  expect asked.contains("We’d add Beam 1, with a load of 7,740 lb.")
  expect asked.contains("Beam 1 holds up Upper floor from 14 to 24 ft (7,440 lb).")
  expect not asked.contains("share a stretch") and not asked.contains("Upper floor puts")
}

test "a beam is drawn and made a girder, which outlasts a reload, and Save and Open" {
  set_time_limit(120s)
  tab = open_tab("/")
  for control in ["What if…", "Take out Kitchen wall", "Draw a replacement"] { tab.click(control) }
  for (tool, from, to) in [
    ("Post", (14.0, 1.0), (14.0, 10.0)),
    ("Post", (24.0, 1.0), (24.0, 10.0)),
    ("Beam", (14.0, 10.0), (24.0, 10.0)),
  ] {
    tab.click(tool)
    drag(tab, from, to)
  }

  enter(tab, "Weight in pounds", "300")
  expect reading(tab, "Beam 1") == "300 lb +300"
  expect questions(tab).contains("Upper floor and Beam 1 are beams that share a stretch")
  for control in ["Make it a girder", "Rewind to the start"] { tab.click(control) }
  expect_the_girder_to_carry_the_floor(tab)
  tab.reload()
  expect_the_girder_to_carry_the_floor(tab)

  tab.click("Save")
  file = tab.downloads()[0]
  other = open_tab("/", browser: "phone")
  other.add_file(file.name, "application/json", file.body)
  other.type(css("input[type=file]"), file.name)
  expect_the_girder_to_carry_the_floor(other)
}

// In inches on the sheet.
data Area { left: F64, right: F64, bottom: F64, top: F64 }

fn Area.crosses(self, other: Area) -> Bool {
  @left < other.right and other.left < @right and @bottom < other.top and other.bottom < @top
}

// What a member covers, by the sizes in views/diagram.
fn inked(shape: Shape) -> List<Area> {
  (across, down, up) = match shape.kind {
    :wall => (4.75, 0.0, 0.0)
    :post => (2.75, 0.0, 0.0)
    :girder => (0.0, 12.0, 0.0)
    :footing => (12.0, 9.0, 0.0)
    :heavy_thing => (8.0, 0.0, 21.0)
    else => (3.25, 3.25, 3.25)
  }

  List.filled_by(shape.right() - shape.left() + 1, i => {
    x = shape.left() + i
    (low, high) = (shape.height_at(x) else shape.bottom(), shape.height_at(x) else shape.top())
    Area {
      left: F64(x) - across,
      right: F64(x) + across,
      bottom: F64(low) - down,
      top: F64(high) + up,
    }
  })
}

test "no label crosses a member or another label, in either diagram" {
  set_time_limit(120s)
  (kind, width) = each((Kind.beam, 1400), (Kind.girder, 1400), (Kind.girder, 390))
  house = open_kitchen(kind)
  tab = open_with(house)
  tab.resize(width, 900)
  tab.click("Skip to the end")
  for diagram in ["#stage", "#final"] {
    // The earth is 6,000 inches wide, and the middle of its top is the sheet's zero.
    earth = tab.bounding_box(css("{diagram} .earth"))
    (scale, zero) = (6000.0 / earth.width, earth.x + earth.width / 2.0)
    var taken = house.members.map(it => (it.name, inked(it.shape)))
    for member in house.members {
      box = tab.bounding_box(css("{diagram} .caption[data-name='{member.name}']"))
      (left, top) = ((box.x - zero) * scale, (earth.y - box.y) * scale)
      label = Area { left, right: left + box.width * scale, bottom: top - box.height * scale, top }
      crossed = taken.filter(((_, areas)) => areas.any(it => it.crosses(label)))
      expect crossed.map(((name, _)) => "{member.name} crosses {name}") == []
      taken.push(("the label of {member.name}", [label]))
    }
  }
}
