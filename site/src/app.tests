// The page as a whole. Each feature's own tests are in page_tests/.
import test_tabs { css, wait }
import ./helpers/tabs { bill_of, compare, open_page, rows_of, skip }

with test_tabs

test "the example in README.md runs as shown" {
  set_time_limit(240s)
  tab = open_page()
  wait(39s)
  for button in ["Pause", "Lay", "Replay the week"] { tab.click(button) }
  expect bill_of(tab).starts_with("$96.00 ") and tab.count(css(".notice button")) == 0
  tab.click(skip)
  expect tab.has_text(css(".toast"), "Week 1 is over, and the ceiling is dry.")
  compare(tab)
  expect rows_of(tab) == [
    "Doing nothing 9 0 21 °C 47.7 L $0.00 $0.00 $0.00 $0.00 $17.91 $238.17 $256.08",
    "Try 1 (current) Cheapest 21 0 21 °C 0.0 L $96.00 $0.00 $0.00 $0.00 $6.66 $0.00 $102.66",
  ]
}
