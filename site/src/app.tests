import test_tabs { BrowserTab, TestColor, becomes_true, css, open_blank_tab, open_tab, wait }
import ./helpers/looking
import ./helpers/tabs { below_title, bill_of, compare, press_often, rows_of, wait_and_draw }

with test_tabs

test "without a GPU, the page says what it needs" {
  tab = open_tab("/")
  wait(100ms)
  expect tab.is_visible("The picture needs a browser with WebGPU.")
}

test "the sky is blue at noon and dark at midnight, over a snowy yard" {
  set_time_limit(480s)
  tab = looking.open()
  looking.hurry(tab, 3)
  noon = looking.color(tab, -3.5, 5.9)
  expect noon.b > 190 and noon.b > noon.r + 40
  expect looking.is_snow(looking.color(tab, -5.4, -0.2))

  looking.hurry(tab, 12)
  expect looking.color(tab, -3.5, 5.9).r < 90
}

test "the roof has snow, a dam at each eave with a pond behind it, and a hollow over the warm bays" {
  set_time_limit(480s)
  tab = looking.open()
  for outward in [-1.0, 1.0] {
    expect looking.is_snow(looking.on_roof(tab, outward * 4.0, 0.45))
    expect looking.is_ice(looking.on_roof(tab, outward * 4.0, 0.08))
    expect looking.is_water(looking.on_roof(tab, outward * 3.35, 0.04))
  }

  expect not looking.is_snow(looking.on_roof(tab, -1.8, 0.25))
  expect looking.is_snow(looking.on_roof(tab, 2.4, 0.25))
}

test "the attic glows where there's no insulation" {
  set_time_limit(480s)
  tab = looking.open()
  for x in [-2.1, -1.5, 1.5] {
    expect looking.is_warm(looking.color(tab, x, 3.4))
    expect not looking.is_pink(looking.color(tab, x, 2.84))
  }

  for x in [-2.7, 0.3, 2.7] {
    expect not looking.is_warm(looking.color(tab, x, 3.4))
    expect looking.is_pink(looking.color(tab, x, 2.84))
  }
}

test "the west stain is there from the start and spreads, and an east one appears later" {
  set_time_limit(480s)
  tab = looking.open()
  expect looking.is_stained(looking.color(tab, -3.15, 2.6))
  expect not looking.is_stained(looking.color(tab, -2.8, 2.6))
  expect not looking.is_stained(looking.color(tab, 3.15, 2.6))

  looking.hurry(tab, 51)
  expect looking.is_stained(looking.color(tab, -2.85, 2.6))
  expect looking.is_stained(looking.color(tab, 3.15, 2.6))
  expect not looking.is_stained(looking.color(tab, 2.3, 2.6))
}

test "a house that has never leaked is drawn with a clean ceiling" {
  set_time_limit(480s)
  tab = looking.open()
  for _ in 0..3 { tab.click("Lay") }
  tab.click("Replay the week")
  wait_and_draw(tab, 500ms)
  for x in [-3.15, 3.15] {
    seen = looking.color(tab, x, 2.6)
    expect seen.r > 180 and not looking.is_stained(seen)
  }
}

test "icicles hang from both eaves, and are longer two days on" {
  set_time_limit(480s)
  tab = looking.open()
  (west, east) = (looking.icicle_length(tab, -4.65), looking.icicle_length(tab, 4.65))
  expect 0.65 < west < 0.95 and 0.55 < east < west

  looking.hurry(tab, 51)
  expect west + 0.15 < looking.icicle_length(tab, -4.65) < 1.35
  expect east + 0.15 < looking.icicle_length(tab, 4.65) < 1.35
}

// Counts the pale points on a few lines across the dark forest.
fn flakes_seen(tab: BrowserTab) -> Int {
  [1.7, 1.9, 2.1, 2.3].sum(y => looking.count_along(tab, (4.9, y), (5.6, y), seen => seen.r > 150))
}

test "flakes fall in Tuesday's storm, and the leak drips into a pail" {
  set_time_limit(480s)
  tab = looking.open()
  expect flakes_seen(tab) == 0
  expect not looking.is_water(looking.color(tab, 3.24, 0.43))

  looking.hurry(tab, 27)
  expect flakes_seen(tab) > 0
  expect looking.is_water(looking.color(tab, -3.24, 0.43))
  expect looking.count_along(tab, (-3.24, 0.8), (-3.24, 2.68), looking.is_water) > 0
}

fn is_gold(seen: TestColor) -> Bool { seen.r > 230 and seen.g > 190 and seen.b < 130 }

// Whether a gold outline runs up through the attic near `x`.
fn is_outlined(tab: BrowserTab, x: F64) -> Bool {
  looking.count_along(tab, (x - 0.04, 3.25), (x + 0.04, 3.25), is_gold) > 0
}

test "touching a stain outlines the warm patch that supplied it, and dims the rest" {
  set_time_limit(900s)
  tab = looking.open()
  looking.touch(tab, -3.2, 2.55)
  wait_and_draw(tab, 1s)
  expect is_outlined(tab, -2.4) and is_outlined(tab, -1.2) and not is_outlined(tab, 1.2)
  expect not looking.is_snow(looking.color(tab, 0.0, -0.2))

  looking.hurry(tab, 27)
  looking.touch(tab, 3.2, 2.55)
  wait_and_draw(tab, 1s)
  expect is_outlined(tab, 1.2) and is_outlined(tab, 1.8) and not is_outlined(tab, -2.4)

  looking.touch(tab, 3.2, 2.55)
  wait_and_draw(tab, 1s)
  expect not is_outlined(tab, 1.2) and looking.is_snow(looking.color(tab, 0.0, -0.2))
}

test "a side that has leaked in two places shows two stains, each with its button and its trace" {
  set_time_limit(900s)
  tab = looking.open()
  tab.set_gpu_drawing(false)
  tab.click("Pause")
  tab.click("Lift")
  for _ in 0..3 {
    for outward in [-1.0, 1.0] {
      looking.drag(tab, (outward * 3.3, 3.0), (outward * 2.1, 3.0))
    }
  }

  for vent in ["West", "Ridge", "East"] { tab.click(vent) }
  looking.hurry(tab, 35 * 24)
  expect [-3.15, -2.65, -1.9, 1.9, 3.15].map(x => looking.is_stained(looking.color(tab, x, 2.6)))
    == [true, false, true, true, false]
  expect tab.texts(css(".notice button"))
    == ["Trace west stain 1", "Trace west stain 2", "Trace east stain"]

  looking.touch(tab, -3.2, 2.55)
  wait_and_draw(tab, 1s)
  expect is_outlined(tab, -2.4) and is_outlined(tab, -1.2)
  expect tab.texts(css(".notice [aria-pressed=true]")) == ["Trace west stain 1"]

  tab.click("Trace west stain 2")
  wait_and_draw(tab, 1s)
  expect is_outlined(tab, -1.8) and is_outlined(tab, 0.0) and not is_outlined(tab, -2.4)
  expect tab.texts(css(".notice [aria-pressed=true]")) == ["Trace west stain 2"]

  // On a phone all three buttons show, and the picture is where it is with one button or none.
  tab.set_gpu_drawing(false)
  tab.resize(390, 800)
  expect not tab.overflows_horizontally(css("html"))
  expect not tab.overflows_horizontally(css(".notice .row"))
  with_three = below_title(tab)
  tab.click("Start over")
  expect tab.count(css(".notice button")) == 1 and below_title(tab) == with_three
  tab.click("Lay")
  tab.click("Replay the week")
  expect tab.count(css(".notice button")) == 0 and below_title(tab) == with_three
}

// These tests read the panels, so they need no GPU.
fn open_panels() -> BrowserTab {
  tab = open_blank_tab()
  tab.set_frame_rate(4)
  tab.visit("/")
  tab
}

fn open_paused() -> BrowserTab {
  tab = open_panels()
  tab.click("Pause")
  tab
}

test "a stain can be traced by its button, and the story says what was found" {
  tab = open_panels()
  expect tab.texts(css(".notice button")) == ["Trace west stain"]
  tab.click("Trace west stain")
  expect tab.has_text(css(".story"), "55% of this stain was melted over the outlined patch")
}

test "a close-up measures its own eave" {
  tab = open_panels()
  tab.click("Pause")
  expect tab.count(css(".label")) == 0
  tab.click("West eave")
  expect tab.texts(css(".label")) == [
    "Attic 12°",
    "Ice dam up to 23.2 cm",
    "Pond 8.6 cm, overlap 7.5 cm",
    "Icicles up to 86.2 cm",
  ]
  expect tab.count(css(".label.alarming")) == 1
  tab.click("East eave")
  expect tab.texts(css(".label"))[1..3] == ["Ice dam up to 20.6 cm", "Pond 7.1 cm, overlap 7.5 cm"]
  expect tab.count(css(".label.alarming")) == 0
}

test "in a close-up, the pond's label stands on the pond" {
  set_time_limit(480s)
  tab = looking.open()
  tab.click(each("West eave", "East eave"))
  looking.hurry(tab, 27)

  // The label's stem is 35 pixels long.
  label = tab.bounding_box(css(".label", showing: "Pond"))
  (x, y) = (label.x + label.width / 2.0, label.y + label.height + 35.0)
  expect looking.is_water(tab.color_at(css("canvas"), x, y + 14.0))
  expect not looking.is_water(tab.color_at(css("canvas"), x, y - 14.0))
}

// The attic's label and the icicles' are 2.65 meters apart, and the view is 3.7 wide or 3.15 high.
test "a close-up of a pond at the eave is no wider than it has ever been, even weeks on" {
  set_time_limit(480s)
  tab = looking.open()
  tab.set_gpu_drawing(false)
  for button in ["Pause", "Skip to the week's end", "Skip to the week's end"] {
    tab.click(button)
    for (width, height, eave) in [
      (320, 800, "East eave"), (390, 800, "West eave"), (1280, 760, "East eave"),
      (1280, 760, "West eave"),
    ] {
      tab.resize(width, height)
      tab.press_in(eave, "enter")
      wait(1s)
      (picture, pins) = (tab.bounding_box(css("canvas")), tab.bounding_boxes(css(".pin")))
      apart = (pins[0].x + pins[0].width / 2.0 - pins[3].x - pins[3].width / 2.0).abs()
      expect (apart - 2.65 * min(picture.width / 3.7, picture.height / 3.15)).abs() < 2.0
    }
  }
}

test "a close-up shows a pond that's halfway up the roof, and all of its labels" {
  set_time_limit(900s)
  tab = looking.open()
  tab.set_gpu_drawing(false)
  for button in ["Pause", "Lift", "West", "Ridge", "East"] { tab.click(button) }
  for _ in 0..3 {
    for outward in [-1.0, 1.0] {
      looking.drag(tab, (outward * 3.3, 3.0), (outward * 2.1, 3.0))
    }
  }

  for button in ["Replay the week", "Skip to the week's end"] { tab.click(button) }
  for (width, height, button) in [
    (1280, 760, "West eave"), (1280, 760, "East eave"), (390, 800, "West eave"),
    (390, 800, "East eave"),
  ] {
    tab.resize(width, height)
    tab.click(button)
    wait_and_draw(tab, 1s)
    expect tab.texts(css(".label.alarming")) == ["Pond 9.9 cm, overlap 7.5 cm"]
    expect tab.is_visible("Ice dam up to 24.7 cm")
    (picture, notes) = (tab.bounding_box(css("canvas")), tab.bounding_boxes(css(".note")))
    for label in tab.bounding_boxes(css(".label")) {
      expect label.x >= 0.0 and label.x + label.width <= picture.width
      expect label.y >= picture.y and label.y + label.height <= picture.y + picture.height
      expect notes.all(note => not note.overlaps(label))
    }

    // It's midnight, so the water at the foot of the label's stem is dark.
    pin = tab.bounding_box(css(".pin", showing: "Pond"))
    seen =
      tab.color_at(css("canvas"), pin.x + pin.width / 2.0, pin.y + pin.height + 5.0 - picture.y)
    expect seen.b > seen.r + 80
    tab.set_gpu_drawing(false)
  }
}

// Counts the yellow points just under the east pond's surface, from its label to its upper shore.
fn dashes_seen(tab: BrowserTab) -> Int {
  label = tab.bounding_box(css(".label", showing: "Pond"))
  (x, y) = (label.x + label.width / 2.0, label.y + label.height + 35.0)
  var count = 0
  for down in 3..8 {
    for inward in 0..50 {
      seen = tab.color_at(css("canvas"), x - F64(inward), y + F64(down))
      if seen.g > 190 and seen.r > seen.b + 20 { count += 1 }
    }
  }

  count
}

test "a pond only covers the overlap's dashed line once it's deep enough to leak" {
  set_time_limit(480s)
  tab = looking.open()
  tab.click("Pause")
  tab.click("East eave")
  wait_and_draw(tab, 2s)
  expect tab.count(css(".label.alarming")) == 0 and dashes_seen(tab) == 0

  looking.hurry(tab, 51)
  expect tab.count(css(".label.alarming")) == 1 and dashes_seen(tab) > 0
}

// A drop is bluer than the edge of an icicle, where that blends into the forest.
fn is_drop(seen: TestColor) -> Bool { seen.g < 160 and seen.b > 215 }

test "meltwater trickles under the snow, and drops run down the icicles" {
  set_time_limit(480s)
  tab = looking.open()
  trickle = looking.count_along(tab, (-2.9, 3.803), (-2.3, 4.103), looking.is_water)
  drops = [-4.65, -4.474, -4.298].sum(x => looking.count_along(tab, (x, 1.8), (x, 2.68), is_drop))
  expect trickle > 10 and drops > 0

  // Nothing melts over a cold attic.
  for _ in 0..3 { tab.click("Lay") }
  for vent in ["West", "Ridge", "East"] { tab.click(vent) }
  looking.hurry(tab, 12)
  expect looking.count_along(tab, (-2.9, 3.803), (-2.3, 4.103), looking.is_water) == 0
}

test "the winter goes on while the GPU is lost, and is drawn again afterward" {
  set_time_limit(480s)
  tab = looking.open()
  looking.drag(tab, (-0.6, 5.1), (-4.7, 3.2))
  tab.lose_gpu()
  wait_and_draw(tab, 10s)
  expect tab.has_text(css(".now"), "Monday 12:")
  expect not looking.is_snow(looking.on_roof(tab, -2.9, 0.2))
  expect looking.is_snow(looking.on_roof(tab, 2.9, 0.2))
}
