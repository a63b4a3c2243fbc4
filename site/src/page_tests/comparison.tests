// The comparison's table.
import test_tabs { css, wait }
import ../helpers/tabs { bill_of, compare, open_page, rows_of, skip }

with test_tabs

const a_week_as_found = "9 0 21 °C 47.7 L $0.00 $0.00 $0.00 $0.00 $17.91 $238.17 $256.08"

test "a try that does nothing ties with doing nothing, as far as it has got" {
  set_time_limit(240s)
  tab = open_page(is_paused: true)
  tab.click(skip)
  compare(tab)
  expect tab.texts(css(".standings th")).join(", ")
    == "Try, Layers, Open vents, Thermostat, Leaked, Insulation, Vents, Raking, Shingles, Heating, Ceiling, Total"
  expect tab.value("Day") == "7"
  expect rows_of(tab)
    == ["Doing nothing Cheapest {a_week_as_found}", "Try 1 (current) Cheapest {a_week_as_found}"]

  tab.type("Day", "8")
  expect rows_of(tab)[0].starts_with("Doing nothing Cheapest 9 0 21 °C")
  expect rows_of(tab)[1] == "Try 1 (current) Hasn't reached the end of day 8"
  tab.type("Day", "21")
  expect rows_of(tab)[0].ends_with(" $1,457.23")
}

test "a row has the house and the bill of its own day, whatever she has done since" {
  set_time_limit(240s)
  tab = open_page(is_paused: true)
  tab.click("Replay the week")
  tab.click("Lay")
  tab.click("Replay the week")
  tab.click(skip)
  tab.click("Ridge")
  tab.type("Thermostat", "17")
  tab.click("Lay")
  tab.click(skip)
  tab.click("Start over")
  compare(tab)
  expect rows_of(tab) == [
    "Doing nothing {a_week_as_found}",
    "Try 1 Cheapest 21 0 21 °C 0.0 L $96.00 $0.00 $0.00 $0.00 $6.66 $0.00 $102.66",
    "Try 2 (current) Hasn't reached the end of day 7",
  ]

  tab.type("Day", "8")
  expect rows_of(tab)[1].starts_with("Try 1 Cheapest 33 1 17 °C 0.0 L $192.00 $40.00 $0.00 $0.00 ")
}

test "the latest five tries are compared, until a reload" {
  set_time_limit(480s)
  tab = open_page(is_paused: true)
  for _ in 0..7 {
    tab.click(skip)
    tab.click("Replay the week")
  }

  compare(tab)
  tied = ["Doing nothing", "Try 3", "Try 4", "Try 5", "Try 6", "Try 7"]
  expect rows_of(tab)
    == tied.map(name => "{name} Cheapest {a_week_as_found}")
      + ["Try 8 (current) Hasn't reached the end of day 7"]

  tab.reload()
  compare(tab)
  expect rows_of(tab)[1..] == ["Try 1 (current) Hasn't reached the end of day 7"]
}

test "the winter goes on while she compares, and a row fills in at its midnight" {
  set_time_limit(240s)
  tab = open_page()
  tab.click("Hurry")
  compare(tab)
  tab.type("Day", "1")
  expect rows_of(tab)[1] == "Try 1 (current) Hasn't reached the end of day 1"
  wait(6s)
  expect rows_of(tab)[1] == rows_of(tab)[0].replace("Doing nothing", "Try 1 (current)")
}

test "the comparison opens at once, and can be shut and opened while it's being worked out" {
  set_time_limit(240s)
  tab = open_page(is_paused: true)
  for _ in 0..2 {
    tab.click("Compare")
    expect tab.is_visible("Working out what doing nothing would cost…")
    tab.click("Close")
    expect tab.count(css("dialog")) == 0
  }

  compare(tab)
  expect rows_of(tab)[0] == "Doing nothing Cheapest {a_week_as_found}"
}

test "on a phone, the comparison fits without scrolling sideways" {
  set_time_limit(240s)
  tab = open_page(is_paused: true)
  tab.resize(390, 800)
  compare(tab)
  tab.type("Day", "21")
  for part in [css("html"), css("dialog"), css(".standings")] {
    expect not tab.overflows_horizontally(part)
  }

  for box in tab.bounding_boxes(css("dialog, .standings td, .chart text, .legend li")) {
    expect box.x >= 0.0 and box.x + box.width <= 390.0
  }
}

test "a fourth week has its toast and its bill, but the comparison stops at day 21" {
  set_time_limit(240s)
  tab = open_page(is_paused: true)
  for _ in 0..4 { tab.click(skip) }
  expect tab.has_text(css(".toast"), "Week 4 is over, and 374.7 L has leaked indoors so far.")
  expect bill_of(tab) == "$1,947.60 $0.00 $0.00 $0.00 $0.00 $74.15 $1,873.45"
  compare(tab)
  tab.press_in("Day", "end")
  expect tab.value("Day") == "21" and rows_of(tab).size == 2
  expect rows_of(tab).all(row => row.contains(" Cheapest ") and row.ends_with(" $1,457.23"))
}

test "the comparison keeps its day and its unit through Start over" {
  set_time_limit(240s)
  tab = open_page(is_paused: true)
  tab.click(skip)
  compare(tab)
  tab.type("Day", "3")
  for button in ["Liters", "Close", "Start over"] { tab.click(button) }
  compare(tab)
  expect tab.value("Day") == "3" and tab.texts(css("figcaption")) == ["Leaked, in liters"]
  three_days = "Cheapest 9 0 21 °C 7.3 L $0.00 $0.00 $0.00 $0.00 $7.31 $36.26 $43.57"
  expect rows_of(tab) == [
    "Doing nothing {three_days}",
    "Try 1 {three_days}",
    "Try 2 (current) Hasn't reached the end of day 3",
  ]
}
