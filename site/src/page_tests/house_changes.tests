// Changing the insulation, the vents and the thermostat, in the picture and by the controls.
import test_tabs { BrowserTab, css, wait }
import ../helpers/looking
import ../helpers/tabs { open_page, wait_and_draw }

with test_tabs

test "the controls change the house, and a replay keeps the changes" {
  tab = open_page()
  tab.click("Ridge")
  tab.type("Thermostat", "17")
  for _ in 0..3 { tab.click("Lay") }
  wait(10s)
  tab.click("Replay the week")
  expect tab.texts(css(".dock h2")) == [
    "Monday 08:00, −9°", "Insulation", "Vents: 1 of 3 open", "Snow", "Thermostat: 17 °C", "Changes",
  ]
  expect tab.texts(css(".vents [aria-pressed=true]")) == ["Ridge"]
  expect tab.is_disabled("Lay")

  for _ in 0..3 { tab.click("Lift") }
  expect tab.is_disabled("Lift") and tab.is_enabled("Lay")
}

test "insulation that's dragged in shows in its bays, and the glow over them fades" {
  set_time_limit(480s)
  tab = open_page(has_gpu: true)
  looking.point_at(tab, -2.1, 3.2)
  expect tab.texts(css(".hint")) == ["Lay insulation"]
  for _ in 0..3 { looking.drag(tab, (-2.1, 3.2), (-1.5, 3.2)) }
  expect tab.texts(css(".hint")) == ["Fully insulated"]

  // That's long enough for her to get out of the way, too.
  looking.hurry(tab, 12)
  expect looking.is_pink(looking.color(tab, -1.5, 3.13))
  expect not looking.is_pink(looking.color(tab, -0.9, 3.13))
  expect not looking.is_warm(looking.color(tab, -1.5, 3.6))
  expect looking.is_warm(looking.color(tab, 1.5, 3.6))
}

// Counts the pale blue points on lines across the west half of the attic.
fn draft_seen(tab: BrowserTab) -> Int {
  [-2.4, -1.9, -1.4, -0.9].sum(x => {
    under_roof = 5.0 + x / 2.0
    looking.count_along(
      tab,
      (x, under_roof - 0.7),
      (x, under_roof),
      seen => seen.b > 170 and seen.b > seen.r,
    )
  })
}

// Counts the green points down the cupola's louver.
fn slats_seen(tab: BrowserTab) -> Int {
  looking.count_along(
    tab,
    (0.1, 5.65),
    (0.1, 5.88),
    seen => seen.g > seen.r + 60 and seen.g > seen.b,
  )
}

test "opening the vents sends a draft under the roof" {
  set_time_limit(480s)
  tab = open_page(has_gpu: true)
  expect draft_seen(tab) == 0
  slats = slats_seen(tab)
  looking.touch(tab, -3.9, 2.72)
  looking.touch(tab, 0.0, 5.76)
  expect tab.texts(css(".hint")) == ["Shut this vent"]
  wait_and_draw(tab, 1s)
  expect draft_seen(tab) > 0
  expect slats >= 9 and slats_seen(tab) < slats / 2
}

fn fire_height(tab: BrowserTab) -> Int {
  looking.count_along(tab, (0.78, 0.62), (0.78, 1.14), seen => seen.r > 240)
}

test "dragging the thermostat down lowers the fire" {
  set_time_limit(480s)
  tab = open_page(has_gpu: true, is_paused: true)
  before = fire_height(tab)
  looking.drag(tab, (-0.32, 1.62), (-0.32, 0.5))
  wait_and_draw(tab, 250ms)
  expect tab.value("Thermostat") == "10"
  expect 0 < fire_height(tab) < before * 2 / 3
}
