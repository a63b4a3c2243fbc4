// What the picture shows of the winter, and what happens without a GPU.
import test_tabs { BrowserTab, TestColor, css, wait }
import ../helpers/looking
import ../helpers/tabs { open_page, wait_and_draw }

with test_tabs

test "without a GPU, the page says what it needs" {
  tab = open_page()
  wait(100ms)
  expect tab.is_visible("The picture needs a browser with WebGPU.")
}

test "the sky is blue at noon and dark at midnight, over a snowy yard" {
  set_time_limit(480s)
  tab = open_page(has_gpu: true)
  looking.hurry(tab, 3)
  noon = looking.color(tab, -3.5, 5.9)
  expect noon.b > 190 and noon.b > noon.r + 40
  expect looking.is_snow(looking.color(tab, -5.4, -0.2))

  looking.hurry(tab, 12)
  expect looking.color(tab, -3.5, 5.9).r < 90
}

test "the roof has snow, a dam at each eave with a pond behind it, and a hollow over the warm bays" {
  set_time_limit(480s)
  tab = open_page(has_gpu: true)
  for outward in [-1.0, 1.0] {
    expect looking.is_snow(looking.on_roof(tab, outward * 4.0, 0.45))
    expect looking.is_ice(looking.on_roof(tab, outward * 4.0, 0.08))
    expect looking.is_water(looking.on_roof(tab, outward * 3.35, 0.04))
  }

  expect not looking.is_snow(looking.on_roof(tab, -1.8, 0.25))
  expect looking.is_snow(looking.on_roof(tab, 2.4, 0.25))
}

test "the attic glows where there's no insulation" {
  set_time_limit(480s)
  tab = open_page(has_gpu: true)
  for x in [-2.1, -1.5, 1.5] {
    expect looking.is_warm(looking.color(tab, x, 3.4))
    expect not looking.is_pink(looking.color(tab, x, 2.84))
  }

  for x in [-2.7, 0.3, 2.7] {
    expect not looking.is_warm(looking.color(tab, x, 3.4))
    expect looking.is_pink(looking.color(tab, x, 2.84))
  }
}

test "the west stain is there from the start and spreads, and an east one appears later" {
  set_time_limit(480s)
  tab = open_page(has_gpu: true)
  expect looking.is_stained(looking.color(tab, -3.15, 2.6))
  expect not looking.is_stained(looking.color(tab, -2.8, 2.6))
  expect not looking.is_stained(looking.color(tab, 3.15, 2.6))

  looking.hurry(tab, 51)
  expect looking.is_stained(looking.color(tab, -2.85, 2.6))
  expect looking.is_stained(looking.color(tab, 3.15, 2.6))
  expect not looking.is_stained(looking.color(tab, 2.3, 2.6))
}

test "a house that has never leaked is drawn with a clean ceiling" {
  set_time_limit(480s)
  tab = open_page(has_gpu: true)
  for _ in 0..3 { tab.click("Lay") }
  tab.click("Replay the week")
  wait_and_draw(tab, 500ms)
  for x in [-3.15, 3.15] {
    seen = looking.color(tab, x, 2.6)
    expect seen.r > 180 and not looking.is_stained(seen)
  }
}

test "icicles hang from both eaves, and are longer two days on" {
  set_time_limit(480s)
  tab = open_page(has_gpu: true)
  (west, east) = (looking.icicle_length(tab, -4.65), looking.icicle_length(tab, 4.65))
  expect 0.65 < west < 0.95 and 0.55 < east < west

  looking.hurry(tab, 51)
  expect west + 0.15 < looking.icicle_length(tab, -4.65) < 1.35
  expect east + 0.15 < looking.icicle_length(tab, 4.65) < 1.35
}

// Counts the pale points on a few lines across the dark forest.
fn flakes_seen(tab: BrowserTab) -> Int {
  [1.7, 1.9, 2.1, 2.3].sum(y => looking.count_along(tab, (4.9, y), (5.6, y), seen => seen.r > 150))
}

test "flakes fall in Tuesday's storm, and the leak drips into a pail" {
  set_time_limit(480s)
  tab = open_page(has_gpu: true)
  expect flakes_seen(tab) == 0
  expect not looking.is_water(looking.color(tab, 3.24, 0.43))

  looking.hurry(tab, 27)
  expect flakes_seen(tab) > 0
  expect looking.is_water(looking.color(tab, -3.24, 0.43))
  expect looking.count_along(tab, (-3.24, 0.8), (-3.24, 2.68), looking.is_water) > 0
}

// A drop is bluer than the edge of an icicle, where that blends into the forest.
fn is_drop(seen: TestColor) -> Bool { seen.g < 160 and seen.b > 215 }

test "meltwater trickles under the snow, and drops run down the icicles" {
  set_time_limit(480s)
  tab = open_page(has_gpu: true)
  trickle = looking.count_along(tab, (-2.9, 3.803), (-2.3, 4.103), looking.is_water)
  drops = [-4.65, -4.474, -4.298].sum(x => looking.count_along(tab, (x, 1.8), (x, 2.68), is_drop))
  expect trickle > 10 and drops > 0

  // Nothing melts over a cold attic.
  for _ in 0..3 { tab.click("Lay") }
  for vent in ["West", "Ridge", "East"] { tab.click(vent) }
  looking.hurry(tab, 12)
  expect looking.count_along(tab, (-2.9, 3.803), (-2.3, 4.103), looking.is_water) == 0
}

test "the winter goes on while the GPU is lost, and is drawn again afterward" {
  set_time_limit(480s)
  tab = open_page(has_gpu: true)
  looking.drag(tab, (-0.6, 5.1), (-4.7, 3.2))
  tab.lose_gpu()
  wait_and_draw(tab, 10s)
  expect tab.has_text(css(".now"), "Monday 12:")
  expect not looking.is_snow(looking.on_roof(tab, -2.9, 0.2))
  expect looking.is_snow(looking.on_roof(tab, 2.9, 0.2))
}
