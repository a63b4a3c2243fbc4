// Where the picture, the notes and the dock are, in windows of different sizes.
import test_tabs { BoundingBox, BrowserTab, css }
import ../helpers/tabs { open_page }

with test_tabs

test "the page fits a phone, with nothing over the picture" {
  set_time_limit(240s)
  tab = open_page()
  tab.resize(390, 800)
  expect not tab.overflows_horizontally(css("html"))
  picture = tab.bounding_box(css("canvas"))
  expect picture.height > 300.0
  expect tab.bounding_boxes(css(".note")).all(note => not note.overlaps(picture))

  // A trace is the longest story, and mustn't push the picture from under her finger.
  tab.click("Trace west stain")
  expect tab.bounding_box(css("canvas")).y == picture.y
}

test "Undo fits a phone, and leaves the picture its height in a wide window" {
  set_time_limit(240s)
  tab = open_page(is_paused: true)
  for width in [1001, 1024, 1081, 1130, 1221, 1280] {
    tab.resize(width, 760)
    expect tab.bounding_box(css("canvas")).height > 634.0
    expect tab.bounding_box(css(".dock")).height < 126.0
  }

  for width in [320, 360, 390] {
    tab.resize(width, 800)
    button = tab.bounding_box("Undo")
    expect button.x >= 0.0 and button.x + button.width <= F64(width)
    expect not tab.overflows_horizontally(css("html"))
  }
}

type Notes = over_the_sky | side_by_side_above | above_and_below

fn is_above(upper: BoundingBox, lower: BoundingBox) -> Bool {
  upper.y + upper.height <= lower.y + 0.5
}

fn notes_on(tab: BrowserTab) -> Notes? {
  (story, ledger) = (tab.bounding_box(css(".notice")), tab.bounding_box(css(".ledger")))
  picture = tab.bounding_box(css("canvas"))
  if story.overlaps(picture) and ledger.overlaps(picture) { return :over_the_sky }
  if not is_above(story, picture) { return none }
  if is_above(picture, ledger) { return :above_and_below }
  if is_above(ledger, picture) and ledger.y == story.y { :side_by_side_above } else { none }
}

test "the story and the ledger lie over the sky, above the picture or around it, by the window" {
  set_time_limit(240s)
  tab = open_page(is_paused: true)
  windows: List<(Int, Int, Notes)> = [
    (1280, 704, :over_the_sky),
    (1312, 621, :over_the_sky),
    (1279, 760, :side_by_side_above),
    (1280, 703, :side_by_side_above),
    (1001, 760, :side_by_side_above),
    (1000, 760, :above_and_below),
    (1312, 620, :above_and_below),
  ]

  for (width, height, notes) in windows {
    tab.resize(width, height)
    expect notes_on(tab) == notes
  }
}
