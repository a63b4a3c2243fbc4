// The clock, the forecast, the pace and the skip.
import test_tabs { css, wait }
import ../helpers/tabs { bill_of, open_page, skip }

with test_tabs

test "the clock and the forecast follow the week, at the pace that's chosen" {
  set_time_limit(240s)
  tab = open_page()
  expect tab.texts(css(".now")) == ["Monday 08:00, −9°"]
  expect tab.texts(css(".week li"))
    == ["Mon −9°", "Tue −7°", "Wed −9°", "Thu −17°", "Fri −6°", "Sat −9°", "Sun 4°"]
  tab.click("Pause")
  wait(5s)
  expect tab.texts(css(".now")) == ["Monday 08:00, −9°"]

  tab.click("Hurry")
  wait(26s)
  expect tab.texts(css(".now")) == ["Thursday 14:00, −13°"]
  expect tab.texts(css(".today")) == ["Thu −17°"]
}

test "a skip goes to the week's end, pauses and sums it up" {
  set_time_limit(240s)
  tab = open_page()
  tab.click(skip)
  wait(2s)
  expect tab.has_text(css(".now"), "Monday 00:00")
  expect tab.attribute("Pause", "aria-pressed") == "true"
  expect tab.has_text(css(".toast"), "Week 1 is over, and 47.7 L has leaked indoors so far.")
  expect bill_of(tab) == "$256.08 $0.00 $0.00 $0.00 $0.00 $17.91 $238.17"
  for _ in 0..2 { tab.click(skip) }
  expect bill_of(tab).starts_with("$1,457.23 $0.00 $0.00 $0.00 $0.00 ")
}
