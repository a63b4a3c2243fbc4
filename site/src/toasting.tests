// The toast that sums up a week.
import test_tabs { BrowserTab, css, open_blank_tab, wait }

with test_tabs

const skip = "Skip to the week's end"

fn open_paused(width: Int = 1280, height: Int = 760) -> BrowserTab {
  tab = open_blank_tab()
  tab.set_frame_rate(4)
  tab.resize(width, height)
  tab.visit("/")
  tab.click("Pause")
  tab
}

fn toasts_on(tab: BrowserTab) -> List<Text> { tab.texts(css(".toast span")) }

test "three skips leave only the third week's toast, and comparing removes it for good" {
  set_time_limit(240s)
  tab = open_paused()
  for _ in 0..3 { tab.click(skip) }
  expect toasts_on(tab) == ["Week 3 is over, and 280.5 L has leaked indoors so far."]
  for button in ["Compare", "Close"] {
    tab.click(button)
    expect toasts_on(tab).is_empty()
  }
}

test "a replay removes the last try's toast" {
  set_time_limit(240s)
  tab = open_paused()
  for button in [skip, "Lay", "Lay", "Lay", "Replay the week"] { tab.click(button) }
  expect toasts_on(tab).is_empty()
  tab.click(skip)
  expect toasts_on(tab) == ["Week 1 is over, and the ceiling is dry."]
}

fn expect_bill_uncovered(tab: BrowserTab) {
  toast = tab.bounding_box(css(".toast"))
  for box in tab.bounding_boxes(css(".bill, .weighing button")) { expect not toast.overlaps(box) }
}

test "on a phone that's scrolled just far enough to reach Skip, the toast leaves the bill clear" {
  set_time_limit(240s)
  tab = open_paused(390, 800)
  button = tab.bounding_box(skip)
  tab.scroll_by(css(".story"), 0.0, button.y + button.height - 800.0)
  tab.tap(skip)
  expect_bill_uncovered(tab)
}
