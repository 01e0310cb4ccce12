import test_tabs { css }
import ../helpers/browser_tabs { editing_in_barn, enter, open_with }
import ../helpers/sample_houses { overhanging }

with test_tabs

test "a wedge marks each place where a member rests, and goes when it no longer does" {
  tab = editing_in_barn("Stall wall")
  wedge = css(".wedge[d^='M288 -120 ']")
  expect tab.count(wedge) == 1
  enter(tab, "Top", "9.5")
  expect tab.count(wedge) == 0
}

test "a stretch has a wedge at each end, and none between" {
  tab = open_with(overhanging())
  tab.click("Sketch")
  expect tab.count(css(".wedge[d*=' -96 ']")) == 2 and tab.count(css(".wedge[d*=' -90 ']")) == 3
}
