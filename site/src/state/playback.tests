import test_tabs { BrowserTab, css }
import ../helpers/browser_tabs { ledger, open_with }
import ../helpers/random_houses
import ../helpers/walks { walked }
import ../rules/walk { Walk }
import ../rules/words { pounds }

with test_tabs

// What the page should show is added up here from the first steps of the whole walk.
fn expect_to_show(tab: BrowserTab, whole: Walk, moves: Int) {
  parts = whole.frame.parts
  var settled = 0, shares = List<Text>()
  for step in whole.steps[..min(moves, whole.steps.size)] {
    shares.clear()
    for i, support in step.division.supports {
      shares.push("To {parts[support.on].member.name} {pounds(step.division.shares[i])}")
      if parts[support.on].is_footing() { settled += step.division.shares[i] }
    }
  }

  entered = parts.sum(part => part.member.pounds)
  is_halted = moves > whole.steps.size
  expect ledger(tab) == [pounds(settled), pounds(entered - settled), pounds(entered)]
  expect tab.texts(css("#step-shares li")) == if is_halted { [] } else { shares }
  expect (tab.count(css(".halt")) == 1) == is_halted
  expect (tab.count(css("#arrivals")) == 1) == (moves == whole.moves() and not is_halted)
  expect tab.is_disabled("Next step") == (moves == whole.moves())
}

// The first generated house with a plan whose walk goes a fair way, and then halts or finishes.
fn seed_for(should_halt: Bool) -> u16 {
  for seed in 0..200 {
    sketch = random_houses.scribbled(u16(seed))
    whole = walked(sketch)
    is_busy = sketch.has_removals() and whole.at_footings() > 0 and 8 <= whole.steps.size <= 20
    if is_busy and (whole.halt is not none) == should_halt { return u16(seed) }
  }

  panic("no generated house is like that")
}

test "the page shows the same walk going forward, going back and scrubbing" {
  set_time_limit(120s)
  sketch = random_houses.scribbled(seed_for(each(false, true)))
  whole = walked(sketch)
  tab = open_with(sketch)
  for moves in 1..=whole.moves() {
    tab.click("Next step")
    expect_to_show(tab, whole, moves)
  }

  // The keys aren't disabled at either end, as the buttons are.
  tab.press("n")
  for moves in reverse 0..whole.moves() {
    tab.click("Back")
    expect_to_show(tab, whole, moves)
  }

  for key in ["b", "n"] { tab.press(key) }
  expect_to_show(tab, whole, 1)
  for moves in [whole.moves(), 3, whole.moves() - 1] {
    tab.type("Step", "{moves}")
    expect_to_show(tab, whole, moves)
  }
}
