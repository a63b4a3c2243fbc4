// The Undo button, and what counts as one change on the slider.
import test_tabs { BrowserTab, css, wait }
import ../helpers/looking
import ../helpers/tabs { bill_of, open_page, press_often, skip, wait_and_draw }

with test_tabs

fn bare_bays(tab: BrowserTab) -> List<Int> {
  List
    .filled_by(12, bay => bay)
    .filter(bay => not looking.is_pink(looking.color(tab, F64(bay) * 0.6 - 3.3, 2.84)))
}

test "Undo brings back the insulation that Lift took, and the week then costs what it would have" {
  set_time_limit(480s)
  tab = open_page(has_gpu: true)
  tab.click("Start over")
  tab.click("Pause")
  expect tab.is_disabled("Undo")
  tab.click("Lift")
  wait_and_draw(tab, 250ms)
  expect bare_bays(tab).size == 12
  tab.click("Undo")
  wait_and_draw(tab, 4s)
  expect bare_bays(tab) == [2, 3, 8] and tab.is_disabled("Undo")
  tab.set_gpu_drawing(false)
  tab.click(skip)
  expect bill_of(tab) == "$256.08 $0.00 $0.00 $0.00 $0.00 $17.91 $238.17"
}

// Drags the slider's knob from the first of these settings through the others.
fn slide_through(tab: BrowserTab, settings: [Int], by_finger: Bool = false) {
  box = tab.bounding_box("Thermostat")
  for index, setting in settings {
    (x, y) = (8.0 + (box.width - 16.0) * F64(setting - 10) / 16.0, box.height / 2.0)
    match (by_finger, index) {
      (true, 0) => tab.finger_down("Thermostat", x, y)
      (true, _) => tab.finger_move("Thermostat", x, y)
      (false, _) => {
        tab.point_at("Thermostat", x, y)
        if index == 0 { tab.pointer_down() }
      }
    }

    expect tab.value("Thermostat") == "{setting}"
  }

  if by_finger { tab.finger_up() } else { tab.pointer_up() }
}

// The thermostat's setting after each press of Undo, until that's disabled.
fn undo_all(tab: BrowserTab) -> List<Text> {
  var settings = List<Text>()
  while tab.is_enabled("Undo") {
    tab.click("Undo")
    settings.push(tab.value("Thermostat"))
    expect tab.texts(css(".thermostat h2")) == ["Thermostat: {tab.value("Thermostat")} °C"]
  }

  settings
}

test "Undo takes back a whole drag of the slider, by mouse or by finger" {
  set_time_limit(240s)
  by_finger = each(false, true)
  tab = open_page(is_paused: true)

  // A browser ignores a finger until it has moved 15 pixels, which is two degrees.
  settings = if by_finger {
    [21, 18, 17, 16, 15].list()
  } else {
    [21, 20, 19, 18, 17, 16, 15].list()
  }

  slide_through(tab, settings, by_finger: by_finger)
  tab.click("Lift")
  expect tab.is_disabled("Lift")
  tab.click("Undo")
  expect tab.is_enabled("Lift") and tab.value("Thermostat") == "15"
  expect undo_all(tab) == ["21"]

  // The second of these ends where it began.
  for stops in [[21, 18, 17], [17, 14, 17], [17, 20, 23]] {
    slide_through(tab, stops, by_finger: by_finger)
  }

  expect undo_all(tab) == ["17", "21"]
}

test "Undo takes back a whole drag of the thermostat in the picture" {
  set_time_limit(480s)
  tab = open_page(has_gpu: true)
  tab.set_gpu_drawing(false)
  tab.click("Pause")
  for degrees in 0..=6 {
    looking.point_at(tab, -0.32, 1.62 - F64(degrees) / 12.0)
    if degrees == 0 { tab.pointer_down() }
    expect tab.value("Thermostat") == "{21 - degrees}"
  }

  tab.pointer_up()
  tab.click("Lift")
  expect undo_all(tab) == ["15", "21"] and tab.is_enabled("Lift")
}

test "each press of a key on the slider is one change for Undo, however long it's held" {
  set_time_limit(240s)
  tab = open_page(is_paused: true)
  tab.focus("Thermostat")
  press_often(tab, "left", 2)
  tab.key_down("left")
  for _ in 0..3 { tab.key_repeat("left") }
  tab.key_up("left")
  expect tab.value("Thermostat") == "15"
  tab.press("tab")
  expect tab.is_focused("Undo")
  for (key, setting) in [("enter", "19"), ("space", "20"), ("enter", "21")] {
    tab.press(key)
    expect tab.value("Thermostat") == setting
  }

  expect tab.is_disabled("Undo")
}

test "Undo is disabled after a replay or Start over" {
  set_time_limit(240s)
  tab = open_page(is_paused: true)
  for button in ["Replay the week", "Start over"] {
    tab.click("Ridge")
    expect tab.is_enabled("Undo")
    tab.click(button)
    expect tab.is_disabled("Undo")
  }
}

fn state_of_winter(tab: BrowserTab) -> List<Text> {
  tab.texts(css(".now, .forms dd, .bill dd")) + [tab.texts(css(".costs dd"))[0]]
}

test "Undo leaves the clock, the ledger, the leak and the bill as they are" {
  set_time_limit(240s)
  tab = open_page(is_paused: true)
  slide_through(tab, [21, 15, 10])
  tab.click("Play")
  wait(10s)
  tab.click("Pause")
  before = state_of_winter(tab)
  expect tab.has_text(css(".now"), "Monday 12:00") and before.size == 13
  expect undo_all(tab) == ["21"] and state_of_winter(tab) == before
}
