// The comparison's chart.
import test_tabs { BrowserTab, css }
import ../helpers/tabs { compare, open_page, rows_of, skip }

with test_tabs

// The points of each of the chart's lines.
fn curves_of(tab: BrowserTab) -> List<List<Text>> {
  List.filled_by(tab.count(css(".curve")), index => {
    points = tab.attribute(css(".curve:nth-of-type({index + 1}) polyline"), "points") else ""
    points.bytes.words().list().map(point => point.utf8_lossy())
  })
}

test "the chart has a named line for each try, as far as it got, in dollars or liters" {
  set_time_limit(240s)
  tab = open_page(is_paused: true)
  tab.click(skip)
  tab.click("Replay the week")
  compare(tab)
  expect tab.texts(css(".legend li")) == ["Doing nothing", "Try 1", "Try 2 (current)"]
  expect tab.texts(css("figcaption")) == ["Total bill, in dollars"]
  expect tab.texts(css(".chart .along")) == ["1", "7", "14", "21", "Day"]
  expect tab.texts(css(".chart .up")) == ["$0", "$100", "$200", "$300"]

  // $256.08 is 14.64% of the way down from $300.
  dollars = curves_of(tab)
  expect dollars[1..].map(points => points.size) == [7, 0] and dollars[1] == dollars[0][..7]
  expect dollars[0][6] == "30.00,14.64"

  // 47.63 L is 4.73% of the way down from 50 L.
  tab.click("Liters")
  expect tab.texts(css("figcaption")) == ["Leaked, in liters"]
  expect tab.texts(css(".chart .up")) == ["0 L", "10 L", "20 L", "30 L", "40 L", "50 L"]
  expect curves_of(tab)[1][6] == "30.00,4.73"
}

test "until one of her tries has a day, the chart has room for all of doing nothing" {
  set_time_limit(240s)
  tab = open_page(is_paused: true)
  compare(tab)
  expect tab.texts(css(".chart .up")) == ["$0", "$500", "$1,000", "$1,500"]

  // $256.08 and $1,457.23 are 82.93% and 2.85% of the way down from $1,500.
  dollars = curves_of(tab)
  expect dollars.map(points => points.size) == [21, 0] and tab.count(css(".onward")) == 0
  expect (dollars[0][6], dollars[0][20]) == ("30.00,82.93", "100.00,2.85")

  // 47.63 L and 280.45 L are 84.12% and 6.52% of the way down from 300 L.
  tab.click("Liters")
  expect tab.texts(css(".chart .up")) == ["0 L", "100 L", "200 L", "300 L"]
  liters = curves_of(tab)
  expect (liters[0][6], liters[0][20]) == ("30.00,84.12", "100.00,6.52")
}

test "the chart fits her remedy, and doing nothing leaves through the top, clear of any words" {
  set_time_limit(480s)
  tab = open_page(is_paused: true)
  compare(tab)
  for button in ["Close", "Lay", "Replay the week"] { tab.click(button) }
  for _ in 0..3 { tab.click(skip) }
  compare(tab)
  expect tab.texts(css(".chart .up")) == ["$0", "$50", "$100", "$150"]

  // $116.66 is 22.23% of the way down from $150, and day 7 is 30% of the way across.
  dollars = curves_of(tab)
  expect dollars[1].size == 21 and dollars[1][20] == "100.00,22.23"
  (across, down) = dollars[0][dollars[0].size - 1].cut(',')
  expect across.to_float() is some(x) and x < 30.0 and down == "0.00"
  tab.type("Day", "21")
  expect rows_of(tab)[0].ends_with(" $1,457.23") and rows_of(tab)[1].ends_with(" $116.66")

  tab.click("Liters")
  expect tab.texts(css(".chart .up")) == ["0 L", "1 L"]
  expect curves_of(tab)[1].count(point => point.ends_with(",100.00")) == 21

  for (width, unit) in [(1280, "Dollars"), (1280, "Liters"), (390, "Dollars"), (390, "Liters")] {
    tab.resize(width, 760)
    tab.click(unit)
    arrow = tab.bounding_box(css(".onward path"))
    for words in tab.bounding_boxes(css(".chart text, figcaption, dialog h2, dialog button")) {
      expect not arrow.overlaps(words)
    }
  }
}
