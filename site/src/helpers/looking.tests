// Looking at the page's picture, and touching it. Places are in meters.
import test_tabs { BrowserTab, TestColor, css, wait }
import ./tabs { wait_and_draw }

// Lets some of the winter's hours go by quickly, and then pauses it.
pub fn hurry(tab: BrowserTab, hours: Int) {
  tab.set_gpu_drawing(false)
  tab.click("Hurry")
  wait(1s * hours / 3)
  tab.click("Pause")
  wait_and_draw(tab, 250ms)
}

// The pixel that shows a place, while the whole house is in view. In a wide window, that runs from
// 6.3 meters up to 0.4 below the ground.
pub fn pixel_of(tab: BrowserTab, x: F64, y: F64) -> (F64, F64) {
  box = tab.bounding_box(css("canvas"))
  scale = box.height / 6.7
  (box.width / 2.0 + x * scale, (6.3 - y) * scale)
}

pub fn color(tab: BrowserTab, x: F64, y: F64) -> TestColor {
  (across, down) = pixel_of(tab, x, y)
  tab.color_at(css("canvas"), across, down)
}

pub fn is_snow(seen: TestColor) -> Bool { seen.r > 200 and seen.g > 210 and seen.b > 220 }

pub fn is_ice(seen: TestColor) -> Bool { 90 < seen.r < 200 and seen.g > 185 and seen.b > 210 }

pub fn is_water(seen: TestColor) -> Bool { seen.r < 110 and seen.g < 180 and seen.b > 190 }

pub fn is_pink(seen: TestColor) -> Bool { seen.r > 170 and seen.r > seen.b + 30 > seen.g + 35 }

pub fn is_warm(seen: TestColor) -> Bool { seen.r > 120 and seen.r > seen.b + 70 }

// The color at a height above the shingles, which fall by half a meter in each meter from the
// ridge.
pub fn on_roof(tab: BrowserTab, x: F64, height: F64) -> TestColor {
  color(tab, x, 5.24 - x.abs() / 2.0 + height)
}

// Clean plaster is nearly white, and a stain is brown.
pub fn is_stained(seen: TestColor) -> Bool { seen.r > seen.b + 42 }

// How far down from the eave an icicle can be seen, to the nearest tenth of a meter. It's much
// paler than the forest behind it, and a drop on it is bluer.
pub fn icicle_length(tab: BrowserTab, x: F64) -> F64 {
  var length = 0.0
  while length < 1.5 and color(tab, x, 2.61 - length).b > 190 { length += 0.1 }
  length
}

// How many of a row of points, two centimeters apart, have a color that passes a test.
pub fn count_along(
  tab: BrowserTab,
  from: (F64, F64),
  to: (F64, F64),
  passes: fn(TestColor) -> Bool,
) -> Int {
  (across, up) = (to.0 - from.0, to.1 - from.1)
  steps = (max(across.abs(), up.abs()) / 0.02).to_int_clamped(1, 500)
  var count = 0
  for step in 0..=steps {
    t = F64(step) / F64(steps)
    if passes(color(tab, from.0 + across * t, from.1 + up * t)) { count += 1 }
  }

  count
}

pub fn point_at(tab: BrowserTab, x: F64, y: F64) {
  (across, down) = pixel_of(tab, x, y)
  tab.point_at(css("canvas"), across, down)
}

pub fn drag(tab: BrowserTab, from: (F64, F64), to: (F64, F64)) {
  point_at(tab, from.0, from.1)
  tab.pointer_down()
  point_at(tab, to.0, to.1)
  tab.pointer_up()
}

pub fn touch(tab: BrowserTab, x: F64, y: F64) { drag(tab, (x, y), (x, y)) }

// Drags three layers into the three bays that are nearest to each wall.
pub fn fill_outer_bays(tab: BrowserTab) {
  for _ in 0..3 {
    for outward in [-1.0, 1.0] { drag(tab, (outward * 3.3, 3.0), (outward * 2.1, 3.0)) }
  }
}
