import random
import test_tabs { BrowserTab, css }
import ../helpers/browser_tabs { fits_across, fits_inside, open_with, row }
import ../helpers/edits { adding, marking, renaming }
import ../helpers/random_houses
import ../helpers/sample_houses { shed }
import ../rules/examples { Row }
import ../rules/sketch { Member, Sketch, Status, max_members }

with test_tabs

const headings: List<Text> = ["Member", "Own weight", "Load today", "As planned", "Change"]
const widest_name = "W".repeat(30)

// In pixels. A line of text is at most this tall, and a heading on a card needs this much room.
const line_height = 24.0
const heading_width = 90.0
const heading_height = 14.0

fn has_columns(tab: BrowserTab) -> Bool { tab.is_visible(css("#report th button")) }

// All that keeps someone from reading the table as the browser has laid it out.
fn faults(tab: BrowserTab) -> List<Text> {
  var found = List<Text>()
  for part in ["html", "#report [role=region]"] {
    if tab.overflows_horizontally(css(part)) { found.push("{part} is too narrow") }
  }

  if has_columns(tab) and tab.overflows_horizontally(css("#report th span")) {
    found.push("a heading is cut")
  }

  (frame, count) = (tab.bounding_box(css("#report")), tab.count(css("#report th")))
  columns = if has_columns(tab) { tab.bounding_boxes(css("#report th")) } else { [] }
  (cells, texts) = (tab.bounding_boxes(css("#report td")), tab.texts(css("#report td")))
  for i, box in tab.bounding_boxes(css("#report td > span")) {
    (cell, column) = (cells[i], i % count)
    if not fits_inside(box, cell) or not fits_across(box, frame) { found.push("{texts[i]} is cut") }
    if column == 0 { continue }
    if box.height > line_height { found.push("{texts[i]} is broken") }

    // On a card, a figure's heading is drawn in its own cell, before it or above it.
    has_heading = if columns.is_empty() {
      box.x - cell.x >= heading_width or box.y - cell.y >= heading_height
    } else {
      fits_across(box, columns[column])
    }

    if not has_heading { found.push("{texts[i]} has no heading") }
  }

  found
}

fn show_table(tab: BrowserTab, width: Int) {
  tab.resize(width, 844)
  tab.focus(css("#report [role=region]"))
}

fn without_kitchen_wall() -> Sketch { marking(examples.farmhouse(), "Kitchen wall", :removed) }

fn with_long_names() -> Sketch {
  west = renaming(without_kitchen_wall(), "West wall", "Downstairs outside wall, west")
  renaming(west, "East wall", "Downstairs outside wall, east")
}

fn first_name(tab: BrowserTab) -> Text { tab.texts(css("#report td"))[0] }

test "a phone shows each member with all of its figures" {
  tab = open_with(without_kitchen_wall(), has_touch_screen: true)
  show_table(tab, each(320, 360, 390))
  expect row(tab, "East wall") == ["700 lb", "7,475 lb", "10,700 lb", "+3,225"]
  expect row(tab, "Kitchen wall") == ["440 lb", "5,600 lb", "taken out", "−5,600"]
  expect row(tab, "West cellar wall") == ["4,000 lb", "13,765 lb", "15,700 lb", "+1,935"]
  for i, heading in headings {
    expect tab.count(css("#report td:nth-child({i + 1})[data-label='{heading}']")) == 14
  }

  expect faults(tab) == []
  tab.click("Round figures")
  expect row(tab, "East wall") == ["700 lb", "7,500 lb", "10,700 lb", "+3,200"]
  expect faults(tab) == []
}

test "long names show whole, with their changes in sight" {
  tab = open_with(with_long_names())
  for width in [390, 768, 1024, 1360] {
    show_table(tab, width)
    expect row(tab, "Downstairs outside wall, west")[3] == "+1,935"
    expect row(tab, "Downstairs outside wall, east")[3] == "+3,225"
    expect faults(tab) == [] and has_columns(tab) == (width > 390)
  }
}

test "a column's heading sorts by it" {
  tab = open_with(with_long_names())
  show_table(tab, 1360)
  tab.click(css("#report th button", text: "Change"))
  expect first_name(tab) == "Kitchen wall"
  tab.click(css("#report th button", text: "Change"))
  expect first_name(tab) == "Downstairs outside wall, east"
}

test "cards are sorted from a list, and the order lasts when there's room for columns again" {
  tab = open_with(with_long_names(), has_touch_screen: true)
  show_table(tab, 390)
  tab.type(css("#report select"), "Change, ascending")
  expect first_name(tab) == "Kitchen wall"
  show_table(tab, 844)
  expect first_name(tab) == "Kitchen wall" and has_columns(tab)
}

test "a window with room for three columns but not for five has them until there's a plan" {
  tab = open_with(examples.farmhouse())
  show_table(tab, 430)
  expect has_columns(tab) and faults(tab) == []
  for control in ["What if…", "Take out Kitchen wall"] { tab.click(control) }
  expect not has_columns(tab) and faults(tab) == []
}

test "the printed table has five columns, from a phone or from a wide window" {
  width = each(390, 1360)
  tab = open_with(with_long_names(), has_touch_screen: width == 390)
  show_table(tab, width)
  tab.set_printing(true)
  expect tab.texts(css("#report th")) == headings and not tab.is_visible(css("#report select"))
  columns = tab.bounding_boxes(css("#report th"))
  expect columns.all(column => column.y == columns[0].y)
  for i, cell in tab.bounding_boxes(css("#report td")) { expect fits_across(cell, columns[i % 5]) }
}

test "the widest name shows whole beside loads of a million pounds" {
  heavy = marking(shed(floor: 1_000_000, wall: 1_000_000), "Post", :removed)
  tab = open_with(renaming(heavy, "West wall", widest_name), has_touch_screen: each(false, true))
  for width in [320, 1024] {
    show_table(tab, width)
    expect row(tab, widest_name) == ["1,000,000 lb", "1,250,000 lb", "1,500,000 lb", "+250,000"]
    expect faults(tab) == []
  }
}

test "a phone shows what a halt leaves unknown, and only today's figures without a plan" {
  tab = open_with(marking(examples.barn(), "Ridge post", :removed), has_touch_screen: true)
  show_table(tab, 360)
  expect row(tab, "East footing") == ["0 lb", "1,700 lb", "not reached", "unknown"]
  expect faults(tab) == []
  for control in ["What if…", "Put back Ridge post"] { tab.click(control) }
  expect row(tab, "East footing") == ["0 lb", "1,700 lb"] and faults(tab) == []
}

// The last is longer than the field allows, as a name in a file may be.
const names: List<Text> = [
  "Wall",
  widest_name,
  "Downstairs outside wall, west",
  "🏠".repeat(15),
  "Ж".repeat(80),
]

test "a generated house's table shows whole in any window, by touch or with a mouse" {
  set_time_limit(240s)
  var kinds_seen = Set<(Int, Bool)>()
  for seed in 0..12 {
    var sketch = random_houses.scribbled(u16(seed)), rng = random.stream(u16(seed), 3)
    for member in copy sketch.members {
      pounds = if seed % 3 == 0 and member.kind() != :footing { 1_000_000 } else { member.pounds }
      status = if seed % 4 == 0 { :existing } else { member.status }
      sketch.update(Member { ..member, name: names[rng.below(names.size)], pounds, status })
    }

    tab = open_with(sketch, has_touch_screen: rng.chance(0.5))
    if rng.chance(0.3) { tab.click("Round figures") }
    for least in [320, 400, 600, 900, 1100] {
      show_table(tab, if seed < 4 { least } else { least + rng.below(least / 4) })
      expect faults(tab) == []
      kinds_seen.add((tab.count(css("#report th")), has_columns(tab)))
    }

    tab.close()
  }

  // Each set of figures has been seen both in columns and on cards.
  expect kinds_seen.size == 4
}

test "the longest figures that a sketch can have show whole at every width" {
  set_time_limit(240s)
  var sketch = renaming(shed(floor: 1_000_000, wall: 1_000_000), "West wall", widest_name)
  while sketch.members.size < max_members {
    sketch = adding(sketch, [("Tank", :heavy_thing, 1_000_000, [(12.0, 8.0)])])
  }

  (status, figures) = each(
    (Status.existing, "60 lb | 93,500,060 lb"),
    (Status.removed, "60 lb | 93,500,060 lb | taken out | −93,500,060"),
  )
  tab = open_with(marking(sketch, "Post", status), has_touch_screen: each(false, true))

  // A layout is tightest at the width where it begins, which is a whole number of rems.
  for width in 320..=1120 by 32 {
    show_table(tab, width)
    expect row(tab, "Post").join(" | ") == figures and faults(tab) == []
  }
}

test "all the way down the longest table, each row shows whole and has its headings in sight" {
  set_time_limit(240s)
  var sketch = Sketch("Posts")
  for i in 0..max_members / 2 {
    (x, name) = (F64(i), "{names[i % names.size]} {i}")
    post: Row = (name, :post, 1_000_000 / (50 - i), [(x, 0.0), (x, 8.0)])
    sketch = adding(sketch, [post, ("Footing {i}", :footing, 0, [(x, 0.0)])])
  }

  tab = open_with(marking(sketch, "Wall 0", :removed), has_touch_screen: true)
  tab.resize(each(320, 1024), 844)
  tab.click(css("a[href='#report']"))
  var seen = Set<Text>()
  for _ in 0..30 {
    expect faults(tab) == []
    for name in tab.texts(css("#report td:first-child")) { seen.add(name) }
    if has_columns(tab) {
      expect tab.bounding_boxes(css("#report th")).all(it => it.y >= 0.0)
    }

    if seen.size == max_members { break }
    tab.press("pagedown")
  }

  expect seen.size == max_members
}
