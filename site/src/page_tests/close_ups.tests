// The close-up of an eave, and its labels.
import test_tabs { BrowserTab, css, wait }
import ../helpers/looking
import ../helpers/tabs { open_page, skip, wait_and_draw }

with test_tabs

test "a close-up measures its own eave" {
  tab = open_page(is_paused: true)
  expect tab.count(css(".label")) == 0
  tab.click("West eave")
  expect tab.texts(css(".label")) == [
    "Attic 12°",
    "Ice dam up to 23.2 cm",
    "Pond 8.6 cm, overlap 7.5 cm",
    "Icicles up to 86.2 cm",
  ]
  expect tab.count(css(".label.alarming")) == 1
  tab.click("East eave")
  expect tab.texts(css(".label"))[1..3] == ["Ice dam up to 20.6 cm", "Pond 7.1 cm, overlap 7.5 cm"]
  expect tab.count(css(".label.alarming")) == 0
}

// The label's stem is 35 pixels long.
fn foot_of_ponds_label(tab: BrowserTab) -> (F64, F64) {
  label = tab.bounding_box(css(".label", showing: "Pond"))
  (label.x + label.width / 2.0, label.y + label.height + 35.0)
}

test "in a close-up, the pond's label stands on the pond" {
  set_time_limit(480s)
  tab = open_page(has_gpu: true)
  tab.click(each("West eave", "East eave"))
  looking.hurry(tab, 27)
  (x, y) = foot_of_ponds_label(tab)
  expect looking.is_water(tab.color_at(css("canvas"), x, y + 14.0))
  expect not looking.is_water(tab.color_at(css("canvas"), x, y - 14.0))
}

// The attic's label and the icicles' are 2.65 meters apart, and the view is 3.7 wide or 3.15 high.
test "a close-up of a pond at the eave is no wider than it has ever been, even weeks on" {
  set_time_limit(480s)
  tab = open_page(has_gpu: true)
  tab.set_gpu_drawing(false)
  for button in ["Pause", skip, skip] {
    tab.click(button)
    for (width, height, eave) in [
      (320, 800, "East eave"), (390, 800, "West eave"), (1280, 760, "East eave"),
      (1280, 760, "West eave"),
    ] {
      tab.resize(width, height)
      tab.press_in(eave, "enter")
      wait(1s)
      (picture, pins) = (tab.bounding_box(css("canvas")), tab.bounding_boxes(css(".pin")))
      apart = (pins[0].x + pins[0].width / 2.0 - pins[3].x - pins[3].width / 2.0).abs()
      expect (apart - 2.65 * min(picture.width / 3.7, picture.height / 3.15)).abs() < 2.0
    }
  }
}

test "a close-up shows a pond that's halfway up the roof, and all of its labels" {
  set_time_limit(900s)
  tab = open_page(has_gpu: true)
  tab.set_gpu_drawing(false)
  for button in ["Pause", "Lift", "West", "Ridge", "East"] { tab.click(button) }
  looking.fill_outer_bays(tab)
  for button in ["Replay the week", skip] { tab.click(button) }
  for (width, height, button) in [
    (1280, 760, "West eave"), (1280, 760, "East eave"), (390, 800, "West eave"),
    (390, 800, "East eave"),
  ] {
    tab.resize(width, height)
    tab.click(button)
    wait_and_draw(tab, 1s)
    expect tab.texts(css(".label.alarming")) == ["Pond 9.9 cm, overlap 7.5 cm"]
    expect tab.is_visible("Ice dam up to 24.7 cm")
    (picture, notes) = (tab.bounding_box(css("canvas")), tab.bounding_boxes(css(".note")))
    for label in tab.bounding_boxes(css(".label")) {
      expect label.x >= 0.0 and label.x + label.width <= picture.width
      expect label.y >= picture.y and label.y + label.height <= picture.y + picture.height
      expect notes.all(note => not note.overlaps(label))
    }

    // It's midnight, so the water at the foot of the label's stem is dark.
    pin = tab.bounding_box(css(".pin", showing: "Pond"))
    seen =
      tab.color_at(css("canvas"), pin.x + pin.width / 2.0, pin.y + pin.height + 5.0 - picture.y)
    expect seen.b > seen.r + 80
    tab.set_gpu_drawing(false)
  }
}

// Counts the yellow points just under the east pond's surface, from its label to its upper shore.
fn dashes_seen(tab: BrowserTab) -> Int {
  (x, y) = foot_of_ponds_label(tab)
  var count = 0
  for down in 3..8 {
    for inward in 0..50 {
      seen = tab.color_at(css("canvas"), x - F64(inward), y + F64(down))
      if seen.g > 190 and seen.r > seen.b + 20 { count += 1 }
    }
  }

  count
}

test "a pond only covers the overlap's dashed line once it's deep enough to leak" {
  set_time_limit(480s)
  tab = open_page(has_gpu: true, is_paused: true)
  tab.click("East eave")
  wait_and_draw(tab, 2s)
  expect tab.count(css(".label.alarming")) == 0 and dashes_seen(tab) == 0

  looking.hurry(tab, 51)
  expect tab.count(css(".label.alarming")) == 1 and dashes_seen(tab) > 0
}

test "a close-up stays on its eave through a skip and Start over" {
  set_time_limit(240s)
  tab = open_page(is_paused: true)
  for button in ["East eave", skip] { tab.click(button) }
  expect tab.texts(css(".label"))[1..3] == ["Ice dam up to 31.8 cm", "Pond 16.4 cm, overlap 7.5 cm"]
  tab.click("Start over")
  expect tab.texts(css(".label"))[1..3] == ["Ice dam up to 20.6 cm", "Pond 7.1 cm, overlap 7.5 cm"]
  expect tab.attribute("East eave", "aria-pressed") == "true"
}
