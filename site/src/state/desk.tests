import test_tabs { css }
import ../helpers/browser_tabs { open_barn }

with test_tabs

test "pressing a member goes to its step, by pointer or by key" {
  tab = open_barn()
  tab.click("Go to Stall wall")
  expect tab.texts(css("#step-count")) == ["Step 6 of 7"]
  tab.press_in("Go to Ridge post", "enter")
  expect tab.texts(css("#step-count")) == ["Step 3 of 7"]
}
