// The bill under the picture.
import test_tabs { css }
import ../helpers/tabs { below_title, bill_of, open_page, skip }

with test_tabs

test "the bill charges for the most insulation and vents that she has had, until a replay" {
  set_time_limit(240s)
  tab = open_page(is_paused: true)
  expect tab.texts(css(".bill dt"))
    == ["Total bill", "Insulation", "Vents", "Raking", "Shingles", "Heating", "Ceiling"]
  expect bill_of(tab) == "$0.46 $0.00 $0.00 $0.00 $0.00 $0.00 $0.46"
  for (button, insulation) in [
    ("Lay", "$96.00"), ("Lift", "$96.00"), ("Lay", "$96.00"), ("Lay", "$192.00"),
    ("Lay", "$216.00"), ("Lift", "$216.00"),
  ] {
    tab.click(button)
    expect tab.texts(css(".bill dd"))[1] == insulation
  }

  for _ in 0..4 { tab.click("Ridge") }
  expect bill_of(tab) == "$256.46 $216.00 $40.00 $0.00 $0.00 $0.00 $0.46"
  tab.click("Replay the week")
  expect bill_of(tab) == "$120.00 $120.00 $0.00 $0.00 $0.00 $0.00 $0.00"
}

test "raking is paid for, and starting over begins the first bill again" {
  set_time_limit(240s)
  tab = open_page(is_paused: true)
  tab.click("Rake")
  tab.click(skip)
  expect bill_of(tab).starts_with("$161.51 $0.00 $0.00 $52.96 $0.00 ")
  tab.click("Lift")
  tab.click("Lay")
  expect tab.texts(css(".bill dd"))[1] == "$24.00"
  tab.click("Start over")
  expect tab.has_text(css(".now"), "Monday 08:00")
  expect bill_of(tab) == "$0.46 $0.00 $0.00 $0.00 $0.00 $0.00 $0.46"
}

test "the bill and its buttons stay off the picture, and don't move it as the bill grows" {
  set_time_limit(480s)
  tab = open_page(is_paused: true)
  windows = [(390, 800), (700, 900), (1024, 700), (1280, 760)]
  var before = List<(F64, F64, F64)>()
  for (width, height) in windows {
    tab.resize(width, height)
    before.push(below_title(tab))
  }

  for _ in 0..3 { tab.click(skip) }
  for button in ["Lay", "Lay", "West", "Ridge", "East"] { tab.click(button) }
  for index, (width, height) in windows {
    tab.resize(width, height)
    expect below_title(tab) == before[index] and not tab.overflows_horizontally(css("html"))
    expect not tab.bounding_box(css(".weighing")).overlaps(tab.bounding_box(css("canvas")))
    expect not tab.overflows_horizontally(css(".bill .total"))
  }
}

test "a house that's kept at 10 degrees starts dry, and pays a little for its week" {
  set_time_limit(240s)
  tab = open_page(is_paused: true)
  tab.type("Thermostat", "10")
  tab.click("Replay the week")
  expect bill_of(tab).starts_with("$0.00 ") and tab.count(css(".notice button")) == 0
  tab.click(skip)
  expect tab.texts(css(".costs dd"))[0] == "1.7 L"
  expect bill_of(tab) == "$17.17 $0.00 $0.00 $0.00 $0.00 $8.79 $8.38"
}
