// Where the picture, the notes and the dock are, in windows of different sizes.
import test_tabs { css }
import ../helpers/tabs { open_page }

with test_tabs

test "the page fits a phone, with nothing over the picture" {
  set_time_limit(240s)
  tab = open_page()
  tab.resize(390, 800)
  expect not tab.overflows_horizontally(css("html"))
  picture = tab.bounding_box(css("canvas"))
  expect picture.height > 300.0
  expect tab.bounding_boxes(css(".note")).all(note => not note.overlaps(picture))

  // A trace is the longest story, and mustn't push the picture from under her finger.
  tab.click("Trace west stain")
  expect tab.bounding_box(css("canvas")).y == picture.y
}

test "Undo fits a phone, and leaves the picture its height in a wide window" {
  set_time_limit(240s)
  tab = open_page(is_paused: true)
  for width in [1001, 1024, 1081, 1130, 1221, 1280] {
    tab.resize(width, 760)
    expect tab.bounding_box(css("canvas")).height > 634.0
    expect tab.bounding_box(css(".dock")).height < 126.0
  }

  for width in [320, 360, 390] {
    tab.resize(width, 800)
    button = tab.bounding_box("Undo")
    expect button.x >= 0.0 and button.x + button.width <= F64(width)
    expect not tab.overflows_horizontally(css("html"))
  }
}
