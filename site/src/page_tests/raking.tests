// Raking, by a drag or by the button.
import test_tabs { BrowserTab, TestColor, css, wait }
import ../helpers/looking
import ../helpers/tabs { compare, open_page, rows_of, skip, wait_and_draw }

with test_tabs

// Counts the dark points on a fir that stands behind the west heap.
fn fir_seen(tab: BrowserTab) -> Int {
  looking.count_along(tab, (-4.55, 0.25), (-4.55, 0.55), seen => seen.r < 140)
}

// Counts the snowy points in the air under the west eave.
fn clods_seen(tab: BrowserTab) -> Int {
  [-4.78, -4.95, -5.1].sum(x => looking.count_along(tab, (x, 1.45), (x, 2.3), looking.is_snow))
}

fn is_her_sweater(seen: TestColor) -> Bool { seen.r > seen.g + 40 and seen.b > seen.g + 60 }

test "raked snow tumbles off the roof, and makes a heap under the eave" {
  set_time_limit(480s)
  tab = open_page(has_gpu: true)
  expect looking.is_snow(looking.on_roof(tab, -2.9, 0.2)) and fir_seen(tab) > 0
  looking.drag(tab, (-0.6, 5.1), (-4.7, 3.2))
  wait_and_draw(tab, 1s)
  expect clods_seen(tab) > 3
  wait_and_draw(tab, 5s)
  expect not looking.is_snow(looking.on_roof(tab, -2.9, 0.2)) and fir_seen(tab) == 0
  expect looking.is_snow(looking.on_roof(tab, 2.9, 0.2))
}

test "after Rake she's seen on her ladder, and the snow lies until her rake brings it down" {
  set_time_limit(480s)
  tab = open_page(has_gpu: true, is_paused: true)
  tab.click("Rake")
  expect tab.texts(css(".bill dd"))[3] != "$0.00" and tab.is_enabled("Rake")
  wait_and_draw(tab, 500ms)
  expect is_her_sweater(looking.color(tab, -5.04, 3.3)) and fir_seen(tab) > 0
  for x in [-2.9, 2.9] { expect looking.is_snow(looking.on_roof(tab, x, 0.2)) }

  wait_and_draw(tab, 1750ms)
  expect clods_seen(tab) > 3
  wait_and_draw(tab, 5s)
  expect fir_seen(tab) == 0
  for x in [-2.9, 2.9] { expect not looking.is_snow(looking.on_roof(tab, x, 0.2)) }
}

test "the homeowner stands under the stain, and climbs a ladder to rake" {
  set_time_limit(480s)
  tab = open_page(has_gpu: true)
  expect is_her_sweater(looking.color(tab, -2.72, 1.3))
  looking.touch(tab, 3.0, 4.0)
  wait_and_draw(tab, 1s)
  expect is_her_sweater(looking.color(tab, 5.04, 3.3))
  expect not is_her_sweater(looking.color(tab, -2.72, 1.3))
}

test "a second finger doesn't drag the first one's rake across the roof" {
  set_time_limit(480s)
  tab = open_page(has_gpu: true)
  (first, second) = (looking.pixel_of(tab, -4.2, 3.6), looking.pixel_of(tab, 4.2, 3.6))
  tab.finger_down(css("canvas"), first.0, first.1)
  tab.finger_down(css("canvas"), second.0, second.1, finger: 2)
  tab.finger_move(css("canvas"), first.0 + 5.0, first.1)
  tab.finger_move(css("canvas"), second.0 - 5.0, second.1, finger: 2)
  tab.finger_up(finger: 2)
  tab.finger_up()
  wait_and_draw(tab, 3s)
  expect not looking.is_snow(looking.on_roof(tab, -4.2, 0.45))
  expect looking.is_snow(looking.on_roof(tab, -2.9, 0.2))
    and looking.is_snow(looking.on_roof(tab, 4.2, 0.4))
}

test "Rake gives the same week whether she then plays, hurries or skips" {
  set_time_limit(240s)
  (button, time) = each(("Play", 401s), ("Hurry", 54s), (skip, 0s))
  tab = open_page(is_paused: true)
  tab.click("Rake")
  tab.click(button)
  wait(time)
  compare(tab)
  expect rows_of(tab)[1].contains(" $0.00 $0.00 $52.96 $0.00 ")
    and rows_of(tab)[1].ends_with(" $161.51")
}
