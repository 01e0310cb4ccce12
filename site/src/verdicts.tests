// The page never declares anything safe.
import test_tabs { BrowserTab, css, open_tab }
import ./helpers/browser_tabs { enter, open_barn, open_with }
import ./helpers/random_houses
import ./helpers/walks { asked, walked }
import ./rules/examples { Row, build }
import ./rules/halts
import ./rules/precision { Precision }
import ./rules/questions { Topic, caution }
import ./rules/shape { Kind }
import ./rules/sketch { Sketch }

const verdicts: List<Text> = [
  "safe", "sound", "adequate", "strong enough", "fine", " ok", "okay", "stable", "sturdy", "secure",
  "sufficient", "approved", "good", "all clear", "no problem", "will hold", "can be removed",
  "can come out", "not load", "non-bearing", "✓", "✔", "✅", "👍",
]

// The caution is the one place that may use such a word.
fn verdicts_in(text: Str) -> List<Text> {
  rest = text.replace(caution, "").lower_ascii()
  verdicts.filter(verdict => rest.contains(verdict))
}

expect verdicts_in("Safe to remove. {caution}") == ["safe"] and verdicts_in(caution).is_empty()

const app_file: Str = embed "app.stet"
const drawing_files: [(Str, Str)] = embed "drawing/"
const rule_files: [(Str, Str)] = embed "rules/"
const state_files: [(Str, Str)] = embed "state/"
const view_files: [(Str, Str)] = embed "views/"

// This covers tooltips, labels, toasts and any screen that the other tests never open.
test "no verdict is written anywhere in the page's source, outside its comments" {
  sources = drawing_files + rule_files + state_files + view_files + [("app.stet", app_file)]
  shipped = sources.filter(((path, _)) => not path.ends_with(".tests"))
  expect shipped.any(((_, source)) => source.contains(caution))
  for (path, source) in shipped {
    code = source.lines().filter(line => not line.trim().starts_with("//")).join(" ")
    expect verdicts_in(code.replace("\"", " ")).map(verdict => "{path}: {verdict}") == []
  }
}

test "nothing is called safe in the questions or the hints for any generated house" {
  precision = each(Precision.exact, Precision.rounded)
  var topics = Set<Topic>()
  for seed in 0..200 {
    sketch = random_houses.scribbled(u16(seed))
    (planned, to_ask) = (walked(sketch), asked(sketch, precision))
    expect_only_caution(questions.as_letter(sketch, to_ask, precision))
    if planned.halt is some(halt) { expect verdicts_in(halts.hint(planned.frame, halt)) == [] }
    for question in to_ask { _ = topics.add(question.topic) }
  }

  expect topics.size == Topic.all.size
}

fn expect_only_caution(text: Str) {
  expect text.contains(caution)
  expect verdicts_in(text) == []
}

fn all_text(tab: BrowserTab) -> Text { "{tab.title()} {tab.texts(css("body")).join(" ")}" }
fn expect_no_verdict(tab: BrowserTab) { expect_only_caution(all_text(tab)) }

fn expect_no_verdict_in_any_panel_or_copy(tab: BrowserTab) {
  for panel in ["Sketch", "What if…", "Follow"] {
    tab.click(panel)
    expect_no_verdict(tab)
  }

  tab.click("Copy the questions")
  expect_only_caution(tab.copied() else "")
  expect_no_verdict(tab)
}

test "nothing is called safe, at any step or with any wall taken out" with test_tabs {
  set_time_limit(120s)
  tab = open_tab("/")
  for moves in 0..=16 {
    tab.type("Step", "{moves}")
    expect_no_verdict(tab)
  }

  tab.click("What if…")
  for name in tab.texts(css("#candidates .name")) {
    tab.click("Take out {name}")
    expect_no_verdict(tab)
    tab.click("Put back {name}")
  }
}

test "nothing is called safe in the Sketch panel, for any member or tool" with test_tabs {
  set_time_limit(120s)
  tab = open_tab("/")
  tab.click("Sketch")
  expect_no_verdict(tab)
  for member in examples.farmhouse().members {
    tab.click("Edit {member.name}")
    expect_no_verdict(tab)
    tab.click("Done")
  }

  for kind in Kind.all {
    for control in [kind.label, "Or type where it goes"] {
      tab.click(control)
      expect_no_verdict(tab)
    }
  }
}

test "nothing is called safe in a plan with a new member" with test_tabs {
  set_time_limit(120s)
  tab = open_barn()
  for control in [
    "What if…",
    "Take out Stall wall",
    "Draw a replacement",
    "Post",
    "Or type where it goes",
  ] {
    tab.click(control)
  }

  for (field, feet) in [("Across", "24"), ("Top", "10")] { enter(tab, field, feet) }
  expect_no_verdict_in_any_panel_or_copy(tab)
  expect (tab.copied() else "").contains("We’d add Post 1, with a load of 2,500 lb.")
}

const beam: Row = ("Beam", :beam, 1000, [(0.0, 8.0), (10.0, 8.0)])

fn post_at(x: F64) -> Row { ("Post", :post, 0, [(x, 0.0), (x, 8.0)]) }

const truss: List<Row> = [
  ("Pair", :rafter_pair, 10, [(0.0, 8.0), (8.0, 16.0), (16.0, 8.0)]),
  ("Collar", :beam, 10, [(4.0, 12.0), (12.0, 12.0)]),
  ("King post", :post, 10, [(8.0, 12.0), (8.0, 16.0)]),
]

const ridge_post: Row = ("Ridge post", :post, 0, [(8.0, 0.0), (8.0, 16.0)])

test "nothing is called safe at any kind of halt" with test_tabs {
  set_time_limit(120s)
  (sketch, why) = each(
    (build("", [beam]), "Nothing in the sketch holds up Beam."),
    (build("", [beam, post_at(5.0)]), "Beam rests only on Post"),
    (build("", [beam, post_at(0.0), post_at(4.0)]), "it would tip up off Post"),
    (build("", [truss[0], post_at(0.0), ridge_post]), "Pair has nothing under its east side."),
    (build("", truss), "holds up something that holds it up in turn"),
  )
  tab = open_with(sketch)
  tab.click("Next step")
  expect tab.has_text(css(".halt"), why) and tab.is_disabled("Next step")
  expect_no_verdict_in_any_panel_or_copy(tab)
  expect (tab.copied() else "").contains(why)
}

test "nothing is called safe on a blank sheet, which has no report" with test_tabs {
  tab = open_with(Sketch(""))
  for panel in ["Sketch", "What if…", "Follow"] {
    tab.click(panel)
    expect verdicts_in(all_text(tab)) == []
  }
}
