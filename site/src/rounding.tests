// A family turns on Round figures.
import test_tabs { BrowserTab, css, open_tab, wait }
import ./helpers/browser_tabs { enter, ledger, open_with, questions_in, reading, row, step }
import ./helpers/edits { adding, marking }
import ./helpers/random_houses
import ./helpers/sample_houses { open_kitchen, shed }
import ./rules/examples { build }
import ./rules/questions
import ./rules/sketch { Sketch }

with test_tabs

const switch = "Round figures"

fn open_rounded(sketch: Sketch) -> BrowserTab {
  tab = open_with(sketch)
  tab.click(switch)
  tab
}

fn text_of(tab: BrowserTab, selector: Str) -> Text { tab.texts(css(selector)).join("\n") }

// What both diagrams say under a member's name.
fn readings(tab: BrowserTab, name: Str) -> List<Text> {
  tab.texts(css("[data-name='{name}'] .reading"))
}

test "the diagrams, the figures under them and the table are rounded, until the switch is turned off" {
  tab = open_with(shed())
  tab.click("Skip to the end")
  expect not tab.is_checked(switch)
  expect ["West wall", "Post", "East wall"].map(name => reading(tab, name))
    == ["1,612 lb", "2,480 lb", "1,612 lb"]
  at_first = text_of(tab, "main")

  tab.click(switch)
  for (names, load) in [
    (["Floor"][..], "4,800 lb"),
    (["West wall", "West footing", "East wall", "East footing"], "1,600 lb"),
    (["Post", "Post footing"], "2,500 lb"),
  ] {
    for name in names { expect readings(tab, name) == [load, load] }
  }

  expect ledger(tab) == ["5,700 lb", "0 lb", "5,700 lb"]
  expect text_of(tab, "figcaption")
    .starts_with("5,700 lb at the footings + 0 lb still traveling = 5,700 lb entered.")
  expect row(tab, "West wall") == ["400 lb", "1,600 lb"]
    and row(tab, "Post") == ["60 lb", "2,500 lb"]
  tab.click(switch)
  expect text_of(tab, "main") == at_first
}

test "the piles are rounded, the Follow and Sketch panels aren't, and the walk keeps its step" {
  tab = open_rounded(shed())
  step(tab, 1)
  expect tab.texts(css("#stage .pile")) == ["1,200", "2,400", "1,200"]
  expect tab.texts(css("#stage .handoff")) == ["1,200", "2,400", "1,200"]
  expect tab.texts(css("#step-shares b")) == ["1,210 lb", "2,420 lb", "1,210 lb"]
  expect reading(tab, "West wall") == "400 lb" and reading(tab, "Post") == "60 lb"
  expect ledger(tab) == ["0 lb", "5,700 lb", "5,700 lb"]
  for _ in 0..2 {
    tab.click(switch)
    expect tab.value("Step") == "1"
  }

  tab.click("Sketch")
  expect text_of(tab, "#members").contains("Floor 4,840 lb")
  tab.click("Edit Floor")
  expect tab.value("Weight in pounds") == "4840"
}

test "a walk that's playing plays on, and the keys still work from the switch" {
  tab = open_with(shed())
  tab.click("Play")
  tab.click(switch)
  wait(2s)
  expect tab.value("Step") == "2"
  tab.press_in(switch, "b")
  expect tab.value("Step") == "1"
  tab.press_in(switch, "space")
  expect not tab.is_checked(switch)
}

test "the switch is remembered, and is no part of the sketch" {
  set_time_limit(120s)
  tab = open_rounded(shed())
  expect tab.is_disabled("Undo")
  for control in ["Save", switch, "Save", switch] { tab.click(control) }
  files = tab.downloads()
  expect files.size == 2 and files[0].body == files[1].body

  tab.reload()
  expect tab.is_checked(switch) and ledger(tab)[2] == "5,700 lb"
  for control in ["Sketch", "Edit Floor"] { tab.click(control) }
  enter(tab, "Weight in pounds", "1000")
  expect ledger(tab)[2] == "1,900 lb"
  tab.click("Undo")
  expect tab.is_checked(switch) and ledger(tab)[2] == "5,700 lb"

  tab.add_file(files[1].name, "application/json", files[1].body)
  tab.type(css("input[type=file]"), files[1].name)
  tab.click("Replace")
  expect tab.is_checked(switch) and ledger(tab)[2] == "5,700 lb"
  for control in ["New", "A blank sheet", "Replace"] { tab.click(control) }
  expect tab.is_checked(switch) and ledger(tab)[2] == "0 lb"
}

test "another tab follows the switch and keeps its Undo, and another browser doesn't follow it" {
  set_time_limit(120s)
  tab = open_with(shed())
  for control in ["What if…", "Take out Post"] { tab.click(control) }
  open_tab("/").click(switch)
  expect tab.is_checked(switch) and ledger(tab)[2] == "5,600 lb"
  tab.click("Undo")
  expect ledger(tab)[2] == "5,700 lb"
  expect not open_tab("/", browser: "phone").is_checked(switch)
}

test "the switch is in reach in every panel, on a phone too" {
  set_time_limit(120s)
  tab = open_with(shed())
  width = each(1280, 360)
  tab.resize(width, 740)
  for (panel, entered) in [
    ("Sketch", "5,700 lb"), ("Follow", "5,704 lb"), ("What if…", "5,700 lb"),
  ] {
    tab.click(panel)
    tab.click(switch)
    box = tab.bounding_box(switch)
    expect box.x >= 0.0 and box.x + box.width <= F64(width) and ledger(tab)[2] == entered
    expect not tab.overflows_horizontally(css("html"))
  }
}

test "What if rounds the loads and the gains of taking out the post" {
  tab = open_rounded(shed())
  for control in ["What if…", "Take out Post"] { tab.click(control) }
  expect tab.texts(css("#shifts li")) == [
    "West wall 1,600 → 2,800 lb +1,200",
    "East wall 1,600 → 2,800 lb +1,200",
    "West footing 1,600 → 2,800 lb +1,200",
    "Post footing 2,500 → 0 lb −2,500",
    "East footing 1,600 → 2,800 lb +1,200",
  ]
  expect text_of(tab, "#difference").starts_with("The house itself weighs 60 lb less.")
  expect tab.texts(css("#candidates .muted")) == ["1,600 lb", "2,500 lb", "1,600 lb"]
  expect readings(tab, "West wall") == ["2,800 lb +1,200", "2,800 lb +1,200"]
  expect row(tab, "Post") == ["60 lb", "2,500 lb", "taken out", "−2,500"]
  asked = questions_in(tab)
  expect asked.contains("Post, which passes down 2,500 lb today.")
  expect asked.contains("Floor would span 24 ft between West wall and East wall, up from 12 ft.")
}

test "a halt is rounded in What if, and is to the pound in the Follow panel" {
  tab = open_rounded(shed())
  for control in ["What if…", "Take out Post", "Take out East wall"] { tab.click(control) }
  expect text_of(tab, ".halt h2") == "The walk halts at Floor"
  expect text_of(tab, ".halt b") == "Its 4,800 lb can’t be followed any further."
  expect text_of(tab, "#difference") == "The house itself weighs 500 lb less."
  expect readings(tab, "Floor") == ["4,800 lb, halts here", "4,800 lb, halts here"]
  expect questions_in(tab).starts_with("The walk halts with 5,200 lb still traveling.")
  tab.click("Follow")
  expect text_of(tab, ".halt b") == "Its 4,840 lb can’t be followed any further."
}

test "a gain is worked out to the pound, so one that's too small to move a load is still listed" {
  tab = open_rounded(adding(shed(), [("Box 1,234 lb", :heavy_thing, 30, [(12.0, 8.0)])], :proposed))
  tab.click("What if…")
  expect tab.texts(css("#shifts li"))
    == ["Post 2,500 → 2,500 lb +30", "Post footing 2,500 → 2,500 lb +30"]
  expect row(tab, "Post") == ["60 lb", "2,500 lb", "2,500 lb", "+30"]
  expect text_of(tab, "#plan") == "With Box 1,234 lb added"
  asked = questions_in(tab)
  expect asked.contains("We’d add Box 1,234 lb, with a load of 30 lb.")
  expect asked.contains("More weight would go to Post (+30 lb) and Post footing (+30 lb).")
}

test "the table rounds a footing's load, unless it's under 100 lb" {
  set_time_limit(120s)
  tab = open_rounded(build("", [
    ("Tank", :heavy_thing, 5, [(0.0, 0.0)]),
    ("Footing", :footing, 0, [(0.0, 0.0)]),
  ]))
  for control in ["Sketch", "Edit Tank"] { tab.click(control) }
  loads = [0, 1, 99, 100, 149, 150, 1249, 1250, 999_950].map(weight => {
    enter(tab, "Weight in pounds", "{weight}")
    row(tab, "Footing")[1]
  })

  expect loads
    == ["0", "1", "99", "100", "100", "200", "1,200", "1,300", "1,000,000"].map(it => "{it} lb")
}

test "a loss of 250 lb goes away from zero" {
  post = build("", [
    ("Post", :post, 250, [(0.0, 0.0), (0.0, 8.0)]),
    ("Footing", :footing, 0, [(0.0, 0.0)]),
  ])
  tab = open_rounded(marking(post, "Post", :removed))
  expect row(tab, "Footing") == ["0 lb", "300 lb", "0 lb", "−300"]
}

fn mentions_of_rounding(text: Str) -> Int { text.split_text("rounded").list().size - 1 }

test "the report and the copied questions each say once that they're rounded, only if they are" {
  tab = open_with(shed())
  for (post, other, mentions) in [("2,500", "2,480", 1), ("2,480", "2,500", 0)] {
    for control in [switch, "Copy the questions"] { tab.click(control) }
    for text in [tab.copied() else "", text_of(tab, "#report")] {
      expect text.contains("Post ({post} lb)") and not text.contains(other)
      expect mentions_of_rounding(text) == mentions
    }
  }
}

test "a printout is rounded and says so, and leaves out the switch" {
  tab = open_rounded(shed())
  expect tab.is_visible(switch)
  tab.set_printing(true)
  expect tab.is_visible(questions.rounding_note)
  expect row(tab, "Post") == ["60 lb", "2,500 lb"] and not tab.is_visible(switch)
}

test "a stretch's total is rounded in the questions, and is to the pound in the fields" {
  tab = open_rounded(open_kitchen(:girder))
  expect questions_in(tab).contains(
    "Beam 1 holds up Upper floor from 14 to 24 ft (7,400 lb). With its own weight, its load is 7,700 lb."
  )
  tab.click("Sketch")
  for name in ["Beam 1", "Upper floor"] {
    tab.click("Edit {name}")
    expect text_of(tab, "#neighbors").contains("from 14 to 24 ft (7,440 lb)")
    tab.click("Done")
  }
}

test "figures that don't add up as shown aren't said to be equal" {
  tab = open_with(build("", [
    ("Tank", :heavy_thing, 150, [(6.0, -2.0)]),
    ("Stove", :heavy_thing, 150, [(0.0, 0.0)]),
    ("Footing", :footing, 0, [(0.0, 0.0)]),
  ]))
  tab.click("Skip to the end")
  for (half, sign) in [("150 lb", "="), ("200 lb", "≈")] {
    expect ledger(tab) == [half, half, "300 lb"] and text_of(tab, ".ledger").contains(sign)
    expect text_of(tab, "figcaption")
      .starts_with("{half} at the footings + {half} still traveling {sign} 300 lb entered.")
    tab.click(switch)
  }
}

test "what has reached a footing so far is rounded, as is the running account" {
  tab = open_rounded(build("", [
    ("Tank", :heavy_thing, 1250, [(0.0, 0.0)]),
    ("Stove", :heavy_thing, 349, [(0.0, 0.0)]),
    ("Footing", :footing, 0, [(0.0, 0.0)]),
  ]))
  step(tab, 1)
  expect reading(tab, "Footing") == "1,300 lb so far"
  expect ledger(tab) == ["1,300 lb", "300 lb", "1,600 lb"] and text_of(tab, ".ledger").contains("=")
}

// The numbers in a text that are over 100, and aren't whole hundreds.
fn unrounded_in(text: Str) -> List<Int> {
  var plain: Text = text
  for mark in [",", "(", "+", "−"] { plain = plain.replace(mark, "") }
  plain.words().list().filter_map(word => word.to_int()).filter(it => it > 100 and it % 100 != 0)
}

// What the switch must leave alone, apart from the open panel.
fn unmoved(tab: BrowserTab) -> List<Text> {
  shown = [".halt h2", "#shifts .name", "#questions strong", "#report td:first-child"].map(
    selector => text_of(tab, selector)
  )
  shown + [tab.value("Step"), tab.stored(:local, "sketch") else panic("no sketch is saved")]
}

test "in a generated house, the switch rounds every weight that it should, and nothing else" {
  set_time_limit(120s)
  tab = open_with(random_houses.scribbled(u16(each(0..4))))
  tab.type("Step", "2")
  for panel in ["Follow", "Sketch", "What if…"] {
    tab.click(panel)
    var to_round = "#stage text, .ledger b, #final text, figcaption, #report td, #questions li"
    if panel == "What if…" { to_round += ", aside p, aside li" }
    (before, in_panel) = (unmoved(tab), text_of(tab, "aside"))
    expect not unrounded_in(text_of(tab, to_round)).is_empty()
    tab.click(switch)
    expect unrounded_in(text_of(tab, to_round)) == [] and unmoved(tab) == before
    expect panel == "What if…" or text_of(tab, "aside") == in_panel
    tab.click(switch)
  }
}
