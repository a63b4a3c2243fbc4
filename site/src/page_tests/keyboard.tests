// Working the picture and the controls from the keyboard.
import test_tabs { becomes_true, css, wait }
import ../helpers/tabs { open_page, press_often, rows_of }

with test_tabs

const chisel_hint = "Chip the ice, 5 cm a press or drag. To go deeper, let go and begin again. Baring the shingles cracks them"

test "the keyboard can chip the dam that the story tells her to" {
  set_time_limit(240s)
  tab = open_page(is_paused: true)
  for _ in 0..3 { tab.click("Lay") }
  tab.click("Play")
  wait(4s)
  tab.click("Pause")
  expect tab.has_text(css(".story"), "Drag across the ice to chip a way out")

  tab.press_in(css("canvas"), "left")
  press_often(tab, "left", 34)
  press_often(tab, "up", 7)
  expect tab.texts(css(".hint")) == [chisel_hint]
  for _ in 0..2 {
    expect tab.has_text(css(".story"), "Drag across the ice to chip a way out")
    tab.key_down("space")
    press_often(tab, "left", 8)
    press_often(tab, "right", 12)
    press_often(tab, "left", 4)
    tab.key_up("space")
  }

  expect not tab.has_text(css(".story"), "Drag across the ice to chip a way out")
}

test "the keyboard can swipe icicles from the open air" {
  set_time_limit(240s)
  tab = open_page(is_paused: true)
  tab.focus(css("canvas"))
  press_often(tab, "left", 50)
  press_often(tab, "down", 5)
  expect tab.count(css(".hint")) == 0
  tab.key_down("space")
  press_often(tab, "right", 20)
  tab.key_up("space")
  tab.click("West eave")
  expect tab.count(css(".label")) == 3 and tab.count(css(".label", showing: "Icicles")) == 0
}

test "the arrow keys reach every kind of thing that can be touched" {
  set_time_limit(240s)
  tab = open_page(is_paused: true)
  tab.focus(css("canvas"))

  // They start in the middle, and go along the roof, the ceiling and the wall.
  var hints = Set<Text>()
  for (key, count) in [("up", 7), ("left", 60), ("down", 12), ("right", 48), ("down", 15)] {
    for _ in 0..count {
      tab.press(key)
      for hint in tab.texts(css(".hint")) { hints.add(hint) }
    }
  }

  expect hints.keys().sorted() == [
    "21 °C. Drag up or down",
    chisel_hint,
    "Lay insulation",
    "Open this vent",
    "Rake the snow",
    "Snap it off",
    "Where did this come from?",
  ]
}

test "the space bar touches once, and holds on until it's let go or the focus leaves" {
  set_time_limit(240s)
  tab = open_page(is_paused: true)
  tab.press_in(css("canvas"), "space")
  tab.press("left")
  tab.press("right")
  tab.press("right")
  tab.key_down("space")
  tab.key_repeat("space")
  tab.key_up("space")
  expect tab.texts(css(".hint")) == ["Lay insulation"]
  tab.press("space")
  expect tab.texts(css(".hint")) == ["Fully insulated"]

  press_often(tab, "left", 4)
  press_often(tab, "down", 20)
  tab.key_down("space")
  press_often(tab, "down", 5)
  expect tab.value("Thermostat") == "17"
  tab.focus("Thermostat")
  tab.key_up("space")
  tab.press_in(css("canvas"), "down")
  expect tab.value("Thermostat") == "17"
}

test "the mouse doesn't drag what the space bar holds, and takes over once it's let go" {
  set_time_limit(240s)
  tab = open_page(is_paused: true)
  tab.focus(css("canvas"))
  press_often(tab, "left", 3)
  press_often(tab, "down", 20)
  tab.key_down("space")
  tab.point_at(css("canvas"), 400.0, 5.0)
  expect tab.value("Thermostat") == "21" and tab.count(css(".aim")) == 1
  tab.key_up("space")
  tab.point_at(css("canvas"), 410.0, 5.0)
  expect tab.value("Thermostat") == "21" and tab.count(css(".aim")) == 0
}

test "every tooltip can be reached by the keyboard" {
  tab = open_page()
  expect tab.count(css("[data-tip]:not(button)")) > 0
  expect tab.count(css("[data-tip]:not(button):not([tabindex='0'])")) == 0
}

test "the keyboard can skip, start over and compare" {
  set_time_limit(240s)
  tab = open_page(is_paused: true)
  tab.focus("Thermostat")
  press_often(tab, "tab", 7)
  for _ in 0..3 {
    tab.press("enter")
    if tab.count(css("dialog")) == 0 { tab.press("tab") }
  }

  expect becomes_true(5s, () => tab.count(css(".standings")) == 1)
  press_often(tab, "tab", 2)
  tab.press("space")
  expect tab.texts(css("figcaption")) == ["Leaked, in liters"]
  tab.press("tab")
  tab.press("right")
  expect rows_of(tab)[1] == "Try 1 Hasn't reached the end of day 8"
  tab.press("escape")
  expect tab.count(css("dialog")) == 0 and tab.is_focused("Compare")
}

test "an arrow key brings up the aiming ring, but not while Ctrl, Alt or Meta is held" {
  set_time_limit(240s)
  tab = open_page(is_paused: true)
  tab.focus(css("canvas"))
  for key in ["ctrl+up", "alt+up", "meta+up"] {
    tab.press(key)
    expect tab.count(css(".aim")) == 0
  }

  tab.press("up")
  expect tab.count(css(".aim")) == 1
}
