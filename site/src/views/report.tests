import test_tabs { BrowserTab, css, open_tab }
import ../helpers/browser_tabs { open_barn, open_with, questions_in, row }
import ../helpers/edits { adding }
import ../helpers/random_houses
import ../helpers/sample_houses { old_and_new, shed }
import ../helpers/walks { walked }

with test_tabs

fn barn_without(name: Str) -> BrowserTab {
  tab = open_barn()
  tab.click("What if…")
  tab.click("Take out {name}")
  tab.click(css("a[href='#report']"))
  tab
}

test "the report has the whole walk, before a step has been taken" {
  tab = open_barn()
  tab.click("6 questions")
  expect row(tab, "Stall wall") == ["300 lb", "2,700 lb"]
  expect tab.texts(css("#final [data-name='West footing'] .reading")) == ["2,300 lb"]
  expect tab.has_text(
    css("figcaption"),
    "6,700 lb at the footings + 0 lb still traveling = 6,700 lb",
  )
  expect tab.texts(css("#questions li"))[0].starts_with("Ridge post puts 1,600 lb on Loft beam")
}

test "the report compares a plan with today" {
  tab = barn_without("Stall wall")
  expect row(tab, "East wall") == ["500 lb", "1,700 lb", "3,300 lb", "+1,600"]
  expect row(tab, "Stall wall") == ["300 lb", "2,700 lb", "taken out", "−2,700"]
  tab.click("Copy the questions")
  letter = tab.copied() else ""
  expect letter.contains(
    "The small barn · Without Stall wall\n\n1. We’d like to take out Stall wall"
  )
  expect letter.ends_with(questions.caution)
}

test "a halted walk leaves loads unknown" {
  tab = barn_without("Ridge post")
  expect row(tab, "East footing") == ["0 lb", "1,700 lb", "not reached", "unknown"]
  expect tab.has_text(css("figcaption"), "footings + 6,500 lb still traveling = 6,500 lb")
  expect tab.count(css("#final .halted .glow")) == 1 and tab.count(css("#questions .urgent")) == 1
}

test "the diagram doesn't pass off part of a load as all of it" {
  tab = open_tab("/")
  for control in ["What if…", "Take out Cellar post", "Take out West cellar wall"] {
    tab.click(control)
  }

  expect tab.texts(css("#final [data-name='East footing'] .reading")) == ["0 lb so far"]
  expect tab.texts(css("#final [data-name='Ground floor'] .reading")) == ["28,240 lb, halts here"]
}

test "a generated house's diagram has a bold figure for each whole load, and for nothing else" {
  set_time_limit(120s)
  var halts = 0
  for seed in 0..12 {
    sketch = random_houses.scribbled(u16(seed))
    walk = walked(sketch)
    if walk.halt is not none { halts += 1 }
    tab = open_with(sketch)
    for member in sketch.members {
      bold = tab.texts(css("#final [data-name='{member.name}'] :is(.carried, .settled, .halted)"))
      expect bold.first_where(text => text.contains(" lb"))
        == walk.load_on(member.id).map(it => words.pounds(it))
    }

    tab.close()
  }

  expect halts >= 3
}

test "a halt in today's house leaves the changes unknown, though the plan's weight gets down" {
  tab = open_barn()
  for control in ["Sketch", "Edit Ridge post"] { tab.click(control) }
  tab.type("In the plan", "New")
  tab.click("What if…")
  expect tab.has_text(css("aside"), "Today’s walk halts at West rafter")
  expect tab.texts(css("#shifts li")) == ["Ridge post 0 → 1,600 lb +1,600"]
  tab.click(css("a[href='#report']"))
  expect row(tab, "East footing") == ["0 lb", "not reached", "1,700 lb", "unknown"]
  expect row(tab, "Ridge post") == ["200 lb", "not there", "1,600 lb", "+1,600"]
}

test "a printout has the report and its caution, and no controls" {
  tab = open_tab("/")
  expect tab.is_visible("Next step")
  tab.set_printing(true)
  expect tab.is_visible(questions.caution) and not tab.is_visible("Next step")
  expect row(tab, "East footing") == ["0 lb", "14,675 lb"]
}

test "girders are in the table" {
  tab = open_with(old_and_new())
  tab.click(css("a[href='#report']"))
  expect row(tab, "Old") == ["0 lb", "3,600 lb", "1,750 lb", "−1,850"]
  expect row(tab, "New") == ["0 lb", "not there", "1,850 lb", "+1,850"]
}

test "a new footing in an old one's place gets no load until the old one is taken out" {
  tab = open_with(adding(shed(), [("New footing", :footing, 0, [(12.0, 0.0)])], :proposed))
  expect row(tab, "New footing") == ["0 lb", "not there", "0 lb", "0"]
  expect row(tab, "Post footing") == ["0 lb", "2,480 lb", "2,480 lb", "0"]
  for control in ["Sketch", "Edit Post footing"] { tab.click(control) }
  tab.type("In the plan", "Taken out")
  expect row(tab, "New footing") == ["0 lb", "not there", "2,480 lb", "+2,480"]
}

test "a load in one spot is only counted in the stretch's total where its floor lies on a girder" {
  with_tank = adding(shed(), [("Tank", :heavy_thing, 9000, [(6.0, 8.0)])])
  expect questions_in(open_with(with_tank))
    .contains("Tank puts 9,000 lb on Floor at 6 ft with nothing right below.")
  with_girder = adding(with_tank, [("Girder", :girder, 360, [(0.0, 8.0), (12.0, 8.0)])])
  said = questions_in(open_with(with_girder))
  expect not said.contains("Tank")
  expect said.contains(
    "Girder holds up Floor from 0 to 12 ft (12,630 lb). With its own weight, its load is 12,990 lb."
  )
}

test "a tall wall that's drawn around a post gets none of the floor that sits on the post" {
  tab = open_with(adding(shed(), [("Tall wall", :wall, 500, [(12.0, 0.0), (12.0, 12.0)])]))
  expect ["Post", "Tall wall", "Post footing"].map(name => row(tab, name)[1])
    == ["2,480 lb", "500 lb", "2,980 lb"]
  expect questions_in(tab).contains("The sketch shows nothing resting on Tall wall.")
}
