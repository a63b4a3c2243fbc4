// The toast that sums up a week.
import test_tabs { BrowserTab, becomes_true, css, wait }
import ../helpers/tabs { bill_of, open_page, skip }

with test_tabs

fn toasts_on(tab: BrowserTab) -> List<Text> { tab.texts(css(".toast span")) }

test "the week ends with what it cost, and a mended house gets through it dry" {
  set_time_limit(240s)
  tab = open_page()
  tab.click("Hurry")
  wait(55s)
  expect tab.has_text(css(".toast"), "Week 1 is over, and 47.9 L has leaked indoors so far.")

  for _ in 0..2 { tab.click("Lay") }
  tab.click("Replay the week")
  wait(55s)
  expect tab.has_text(css(".toast"), "Week 1 is over, and the ceiling is dry.")
  expect tab.count(css(".notice button")) == 0
}

test "three skips leave only the third week's toast, and comparing removes it for good" {
  set_time_limit(240s)
  tab = open_page(is_paused: true)
  for _ in 0..3 { tab.click(skip) }
  expect toasts_on(tab) == ["Week 3 is over, and 280.5 L has leaked indoors so far."]
  for button in ["Compare", "Close"] {
    tab.click(button)
    expect toasts_on(tab).is_empty()
  }
}

test "a replay removes the last try's toast" {
  set_time_limit(240s)
  tab = open_page(is_paused: true)
  for button in [skip, "Lay", "Lay", "Lay", "Replay the week"] { tab.click(button) }
  expect toasts_on(tab).is_empty()
  tab.click(skip)
  expect toasts_on(tab) == ["Week 1 is over, and the ceiling is dry."]
}

fn expect_bill_uncovered(tab: BrowserTab) {
  toast = tab.bounding_box(css(".toast"))
  for box in tab.bounding_boxes(css(".bill, .weighing button")) { expect not toast.overlaps(box) }
}

test "on a phone that's scrolled just far enough to reach Skip, the toast leaves the bill clear" {
  set_time_limit(240s)
  tab = open_page(width: 390, height: 800, is_paused: true)
  button = tab.bounding_box(skip)
  tab.scroll_by(css(".story"), 0.0, button.y + button.height - 800.0)
  tab.tap(skip)
  expect_bill_uncovered(tab)
}

test "wherever the page is scrolled to, a toast is in the window and leaves the bill clear" {
  set_time_limit(480s)
  tab = open_page(is_paused: true)
  for (width, height) in [
    (320, 568), (390, 800), (667, 300), (768, 1024), (1024, 700), (1280, 760),
  ] {
    tab.resize(width, height)
    for button in ["Start over", skip] { tab.click(button) }
    tab.scroll_by("Compare", 0.0, 2000.0)
    for _ in 0..12 {
      wait(250ms)
      toast = tab.bounding_box(css(".toast"))
      expect toast.y >= 0.0 and toast.y + toast.height <= F64(height)
      expect_bill_uncovered(tab)
      tab.scroll_by(css(".toast"), 0.0, -40.0)
    }
  }
}

// `compare` opens the comparison and shuts it, and `compare_late` keeps it open while a week ends.
type Deed = skip | hurry | replay | start_over | compare | compare_late | linger

// It goes by the ledger, which as a week ends has what the week's toast should say.
fn summary(tab: BrowserTab, week: Int) -> Text {
  "Week {week} is over, and {tab.texts(css(".costs dd"))[0]} has leaked indoors so far."
}

fn hurry_to_weeks_end(tab: BrowserTab) {
  expect becomes_true(60s, () => tab.has_text(css(".now"), "Sunday"))
  expect becomes_true(10s, () => tab.has_text(css(".now"), "Monday"))
}

test "after any deed, with or without a toast, the only toast is of this try's latest week" {
  set_time_limit(480s)
  deed = each(Deed.all)
  tab = open_page(is_paused: true)
  var weeks = 0
  for is_after_skip in [false, true] {
    if is_after_skip {
      tab.click(skip)
      weeks += 1
      expect toasts_on(tab) == [summary(tab, weeks)]
    }

    match deed {
      :skip => tab.click(skip)
      :hurry => {
        tab.click("Hurry")
        hurry_to_weeks_end(tab)
        tab.click("Pause")
      }
      :replay => tab.click("Replay the week")
      :start_over => tab.click("Start over")
      :linger => wait(13s)
      :compare | :compare_late => {
        if deed is :compare_late { tab.click("Hurry") }
        tab.click("Compare")
        if deed is :compare_late { hurry_to_weeks_end(tab) }
        expect toasts_on(tab).is_empty()
        for button in ["Close", "Pause"] { tab.click(button) }
      }
    }

    if deed is :skip | :hurry | :compare_late { weeks += 1 }
    if deed is :replay | :start_over { weeks = 0 }
    expect toasts_on(tab) == if deed is :skip | :hurry { [summary(tab, weeks)] } else { [] }
  }
}

test "a toast that's dismissed stays away, and the next week has its own" {
  set_time_limit(240s)
  tab = open_page(is_paused: true)
  tab.click(skip)
  tab.click(css(".toast button:not(:empty)"))
  for button in ["Compare", "Close"] { tab.click(button) }
  expect toasts_on(tab).is_empty()
  tab.click(skip)
  expect toasts_on(tab) == ["Week 2 is over, and 162.3 L has leaked indoors so far."]
  expect bill_of(tab).starts_with("$846.76 ")
}
