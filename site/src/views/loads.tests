import random
import test_tabs { BrowserTab, css }
import ../helpers/browser_tabs { open_with, row }
import ../helpers/edits { adding, marking }
import ../helpers/pointers { point }
import ../helpers/random_houses
import ../helpers/sample_houses { open_kitchen, shed }
import ../rules/examples
import ../rules/shape { Kind, Point, Shape }
import ../rules/sketch { Member, Sketch }

with test_tabs

// The captions that the browser has laid out past an edge of a drawing.
fn cut_off(tab: BrowserTab, drawing: Str) -> List<Text> {
  (edges, captions) = (tab.bounding_box(css(drawing)), css("{drawing} .caption"))
  texts = tab.texts(captions)
  var found = List<Text>()
  for i, box in tab.bounding_boxes(captions) {
    fits_across = edges.x <= box.x and box.x + box.width <= edges.x + edges.width
    fits_down = edges.y <= box.y and box.y + box.height <= edges.y + edges.height
    if not fits_across or not fits_down { found.push(texts[i]) }
  }

  found
}

// Looks at both drawings in a wide window and on a phone, where the type is larger, and at a print.
fn cut_off_anywhere(tab: BrowserTab) -> List<Text> {
  var found = List<Text>()
  for (width, height) in [(390, 844), (1400, 900)] {
    tab.resize(width, height)
    found += cut_off(tab, "#stage") + cut_off(tab, "#final")
  }

  tab.set_printing(true)
  found += cut_off(tab, "#final")
  tab.set_printing(false)
  found
}

fn caption(tab: BrowserTab, name: Str) -> Text {
  tab.texts(css("#final .caption[data-name='{name}']")).join("|")
}

test "an outer wall's load and change show whole" {
  wide = shed(post: 20.0, east: 40.0, end: 40.0, floor: 24_000, wall: 600)
  (sketch, name, figures) = each(
    (shed(post: 6.0), "West wall", "2,822 lb +1,815"),
    (wide, "West wall", "12,600 lb +6,000"),
    (wide, "East wall", "12,600 lb +6,000"),
  )
  tab = open_with(marking(sketch, "Post", :removed))
  tab.click("Skip to the end")
  expect caption(tab, name) == "{name} {figures}"
  expect cut_off_anywhere(tab) == []
}

test "a new cellar footing's load shows whole, and so does a heavy thing on the peak" {
  replaced = adding(
    marking(examples.farmhouse(), "Kitchen wall", :removed),
    [
      ("Post 1", :post, 90, [(19.0, 1.0), (19.0, 10.0)]),
      ("Post 2", :post, 70, [(19.0, -6.0), (19.0, 1.0)]),
      ("Footing 1", :footing, 0, [(19.0, -6.0)]),
    ],
    :proposed,
  )
  topped = adding(replaced, [("Vane", :heavy_thing, 500, [(16.0, 26.0)])], :proposed)
  (sketch, name, figures) =
    each((replaced, "Footing 1", "7,120 lb +7,120"), (topped, "Vane", "500 lb +500"))
  tab = open_with(sketch)
  tab.click("Skip to the end")
  expect caption(tab, name) == "{name} {figures}"
  expect cut_off_anywhere(tab) == []
}

// Each is as long as the field allows, with the member's number, or is made of many words.
const names = [
  "Wall",
  "WWWWWWWWWWWWWWWWWWWWWWWWWWW",
  "mmmmmmmmmmmmmmmmmmmmmmmmmmm",
  "OLD GOODS ROOM AND COOKHOUSE",
  "ЖШЩЮЖШЩЮЖШЩЮЖШЩЮЖШЩЮЖШЩЮЖШЩ",
  "🏠🏠🏠🏠🏠🏠🏠🏠🏠🏠🏠🏠🏠",
  "a b c d e f g h i j k l m n",
]

// A generated house that's sunk in the ground and off to the east or west, with its footings
// doubled and something on its roof. So there are labels at every edge. Some are long or heavy.
fn at_the_edges(seed: u16) -> Sketch {
  var sketch = random_houses.scribbled(seed), rng = random.stream(seed, 2)
  for footing in sketch.members.filter(it => it.kind() == :footing) {
    _ = sketch.add(footing.shape)
  }

  (across, name) = (360 * rng.below(2), names[Int(seed) % names.size])
  for member in copy sketch.members {
    shape = member.shape.moved(across, -96) else panic("there's room on the sheet")
    pounds = if seed % 3 == 0 and member.kind() != :footing { 1_000_000 } else { member.pounds }
    sketch.update(Member { ..member, shape, pounds, name: "{name} {member.id}" })
  }

  high = Point { x: sketch.top_down()[0].shape.right(), y: 360 }
  if rng.chance(0.3) {
    _ = sketch.add(Shape { kind: :heavy_thing, corners: [high] })
  }

  sketch
}

test "all through a generated house's walk, the view holds still and every label is inside it" {
  set_time_limit(240s)
  for seed in 0..2 * names.size {
    sketch = at_the_edges(u16(seed))
    tab = open_with(sketch)
    if seed % 2 == 1 { tab.click("Round figures") }
    view = tab.attribute(css("#stage"), "viewBox")
    last = (tab.attribute("Step", "max") else "").to_int() else panic("the slider has an end")
    for moves in [0, last * 9 / 10, last] {
      tab.type("Step", "{moves}")
      expect tab.attribute(css("#stage"), "viewBox") == view
      expect cut_off_anywhere(tab) == []
    }

    tab.close()
  }
}

test "each whole load and change in a generated house's diagram is the one in the table" {
  set_time_limit(120s)
  var changes = 0
  for seed in 0..6 {
    sketch = random_houses.built(u16(seed)).sketch
    tab = open_with(sketch)
    if seed % 2 == 1 { tab.click("Round figures") }
    for member in sketch.members.filter(it => it.kind().is_receiver() and it.is_in(:planned)) {
      (cells, label) = (row(tab, member.name), "#final .caption[data-name='{member.name}']")
      (load, change) = if sketch.has_changes() { (cells[2], cells[3]) } else { (cells[1], "0") }
      expect tab.texts(css("{label} :is(.carried, .settled)"))
        == if load == "not reached" { [] } else { [load] }
      shown = tab.texts(css("{label} .change"))
      expect shown == if change == "0" or change == "unknown" { [] } else { [change] }
      changes += shown.size
    }

    tab.close()
  }

  expect changes >= 10
}

test "a member that's dragged to any edge keeps its label in view, and the view holds still" {
  set_time_limit(120s)
  tab = open_with(marking(shed(post: 6.0), "Post", :removed))
  tab.resize(390, 844)
  for control in ["Skip to the end", "Sketch"] { tab.click(control) }
  view = tab.attribute(css("#stage"), "viewBox")
  for on_a_member in [(0.0, 4.0), (15.0, 8.0), (24.0, -1.0 / 3.0)] {
    point(tab, on_a_member)
    tab.pointer_down()
    for (across, down) in [(8.0, 150.0), (360.0, 150.0), (180.0, 4.0), (180.0, 345.0)] {
      tab.point_at(css(".window"), across, down)
      expect tab.attribute(css("#stage"), "viewBox") == view
      expect cut_off(tab, "#stage") + cut_off(tab, "#final") == []
    }

    tab.press("escape")
    tab.pointer_up()
  }
}

test "the view stays put when an inner wall is moved, weighed, taken out or rounded" {
  tab = open_with(examples.farmhouse())
  view = tab.attribute(css("#stage"), "viewBox")
  for control in ["Sketch", "Edit Kitchen wall", "Round figures"] { tab.click(control) }
  for (field, text) in [
    ("Across", "17"), ("Weight in pounds", "9000"), ("In the plan", "Taken out"),
  ] {
    tab.type(field, text)
    tab.focus("Name")
    expect tab.attribute(css("#stage"), "viewBox") == view
  }

  expect caption(tab, "Kitchen wall") == "Kitchen wall taken out"
}

test "a tall house's printed diagram fits on one sheet" {
  tab = open_with(adding(shed(), [("Vane", :heavy_thing, 500, [(12.0, 50.0)])]))
  tab.resize(980, 740)  // A letter sheet, on its side.
  tab.set_printing(true)
  expect tab.bounding_box(css("figure")).height < 740.0 and cut_off(tab, "#final") == []
}

// In inches on the sheet.
data Area { left: F64, right: F64, bottom: F64, top: F64 }

fn Area.crosses(self, other: Area) -> Bool {
  @left < other.right and other.left < @right and @bottom < other.top and other.bottom < @top
}

// What a member covers, by the sizes in views/diagram.
fn inked(shape: Shape) -> List<Area> {
  (across, down, up) = match shape.kind {
    :wall => (4.75, 0.0, 0.0)
    :post => (2.75, 0.0, 0.0)
    :girder => (0.0, 12.0, 0.0)
    :footing => (12.0, 9.0, 0.0)
    :heavy_thing => (8.0, 0.0, 21.0)
    else => (3.25, 3.25, 3.25)
  }

  List.filled_by(shape.right() - shape.left() + 1, i => {
    x = shape.left() + i
    (low, high) = (shape.height_at(x) else shape.bottom(), shape.height_at(x) else shape.top())
    Area {
      left: F64(x) - across,
      right: F64(x) + across,
      bottom: F64(low) - down,
      top: F64(high) + up,
    }
  })
}

test "no label crosses a member or another label, in either diagram" {
  set_time_limit(120s)
  (kind, width) = each((Kind.beam, 1400), (Kind.girder, 1400), (Kind.girder, 390))
  house = open_kitchen(kind)
  tab = open_with(house)
  tab.resize(width, 900)
  tab.click("Skip to the end")
  for diagram in ["#stage", "#final"] {
    // The earth is 6,000 inches wide, and the middle of its top is the sheet's zero.
    earth = tab.bounding_box(css("{diagram} .earth"))
    (scale, zero) = (6000.0 / earth.width, earth.x + earth.width / 2.0)
    var taken = house.members.map(it => (it.name, inked(it.shape)))
    for member in house.members {
      box = tab.bounding_box(css("{diagram} .caption[data-name='{member.name}']"))
      (left, top) = ((box.x - zero) * scale, (earth.y - box.y) * scale)
      label = Area { left, right: left + box.width * scale, bottom: top - box.height * scale, top }
      crossed = taken.filter(((_, areas)) => areas.any(it => it.crosses(label)))
      expect crossed.map(((name, _)) => "{member.name} crosses {name}") == []
      taken.push(("the label of {member.name}", [label]))
    }
  }
}
