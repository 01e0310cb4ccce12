import test_tabs { BrowserTab, css }
import ../helpers { open_with }
import ../rules/examples
import ../rules/floors { adding, marking }
import ../rules/sheds { shed }

with test_tabs

// The captions that the browser has laid out past an edge of a drawing.
fn cut_off(tab: BrowserTab, drawing: Str) -> List<Text> {
  (edges, captions) = (tab.bounding_box(css(drawing)), css("{drawing} .caption"))
  texts = tab.texts(captions)
  var found = List<Text>()
  for i, box in tab.bounding_boxes(captions) {
    fits_across = edges.x <= box.x and box.x + box.width <= edges.x + edges.width
    fits_down = edges.y <= box.y and box.y + box.height <= edges.y + edges.height
    if not fits_across or not fits_down { found.push(texts[i]) }
  }

  found
}

// Looks at both drawings in a wide window and on a phone, where the type is larger, and at a print.
fn cut_off_anywhere(tab: BrowserTab) -> List<Text> {
  var found = List<Text>()
  for (width, height) in [(390, 844), (1400, 900)] {
    tab.resize(width, height)
    found += cut_off(tab, "#stage") + cut_off(tab, "#final")
  }

  tab.set_printing(true)
  found += cut_off(tab, "#final")
  tab.set_printing(false)
  found
}

fn caption(tab: BrowserTab, name: Str) -> Text {
  tab.texts(css("#final .caption[data-name='{name}']")).join("|")
}

test "an outer wall's load and change show whole" {
  wide = shed(post: 20.0, east: 40.0, end: 40.0, floor: 24_000, wall: 600)
  (sketch, name, figures) = each(
    (shed(post: 6.0), "West wall", "2,822 lb +1,815"),
    (wide, "West wall", "12,600 lb +6,000"),
    (wide, "East wall", "12,600 lb +6,000"),
  )
  tab = open_with(marking(sketch, "Post", :removed))
  tab.click("Skip to the end")
  expect caption(tab, name) == "{name} {figures}"
  expect cut_off_anywhere(tab) == []
}

test "a new cellar footing's load shows whole, and so does a heavy thing on the peak" {
  replaced = adding(
    marking(examples.farmhouse(), "Kitchen wall", :removed),
    [
      ("Post 1", :post, 90, [(19.0, 1.0), (19.0, 10.0)]),
      ("Post 2", :post, 70, [(19.0, -6.0), (19.0, 1.0)]),
      ("Footing 1", :footing, 0, [(19.0, -6.0)]),
    ],
    :proposed,
  )
  topped = adding(replaced, [("Vane", :heavy_thing, 500, [(16.0, 26.0)])], :proposed)
  (sketch, name, figures) =
    each((replaced, "Footing 1", "7,120 lb +7,120"), (topped, "Vane", "500 lb +500"))
  tab = open_with(sketch)
  tab.click("Skip to the end")
  expect caption(tab, name) == "{name} {figures}"
  expect cut_off_anywhere(tab) == []
}
