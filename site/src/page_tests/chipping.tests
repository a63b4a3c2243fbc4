// The chisel, its warning and the cracks that it leaves.
import test_tabs { BrowserTab, TestColor, css, wait }
import ../helpers/looking
import ../helpers/tabs { bill_of, open_page, press_often, skip, wait_and_draw }

with test_tabs

fn is_crack(seen: TestColor) -> Bool { seen.r > 190 and seen.g < 80 and seen.b < 130 }

// Counts the red points on a line through the roof's boards, over a stretch of the west overhang.
fn cracks_seen(tab: BrowserTab, from: F64, to: F64) -> Int {
  [0.02, 0.05, 0.09].sum(depth => {
    (from_y, to_y) = (5.24 + from / 2.0 - depth, 5.24 + to / 2.0 - depth)
    looking.count_along(tab, (from, from_y), (to, to_y), is_crack)
  })
}

test "cracks show where she has chipped the roof bare, even under new ice, until a replay" {
  set_time_limit(480s)
  tab = open_page(has_gpu: true, is_paused: true)
  expect cracks_seen(tab, -4.1, -3.8) == 0
  for _ in 0..5 { looking.touch(tab, -3.95, 3.275) }

  looking.hurry(tab, 48)
  expect looking.is_ice(looking.on_roof(tab, -4.05, 0.03))
  expect cracks_seen(tab, -4.1, -3.8) > 2 and cracks_seen(tab, -4.55, -4.2) == 0

  tab.click("Replay the week")
  wait_and_draw(tab, 250ms)
  expect cracks_seen(tab, -4.1, -3.8) == 0
}

test "a finger that trembles on the dam cracks nothing" {
  set_time_limit(480s)
  tab = open_page(width: 390, height: 800, has_gpu: true, has_touch_screen: true, is_paused: true)
  tab.set_gpu_drawing(false)
  tab.click("Replay the week")

  y = 353.0 - tab.bounding_box(css("canvas")).y
  tab.finger_down(css("canvas"), 47.0, y)
  for x in [46.0, 48.0, 46.0, 48.0, 46.0, 48.0] { tab.finger_move(css("canvas"), x, y) }
  tab.finger_up()
  tab.click(skip)
  expect bill_of(tab) == "$256.08 $0.00 $0.00 $0.00 $0.00 $17.91 $238.17"
}

test "on a phone, the chisel's warning stays inside the picture" {
  set_time_limit(240s)
  tab = open_page()
  tab.resize(390, 800)
  tab.click("Pause")
  tab.focus(css("canvas"))
  press_often(tab, each("left", "right"), 35)
  press_often(tab, "up", 7)
  expect tab.has_text(css(".hint"), "cracks")
  hint = tab.bounding_box(css(".hint"))
  expect hint.x >= 0.0 and hint.x + hint.width <= 390.0

  // A close-up's roof runs to the top, where there's no room for a hint above the pointer.
  tab.click("West eave")
  wait(1s)
  tab.point_at(css("canvas"), 330.0, 10.0)
  expect tab.bounding_box(css(".hint")).y >= tab.bounding_box(css("canvas")).y
}
