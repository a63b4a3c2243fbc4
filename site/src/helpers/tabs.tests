// Opening the page, working its controls and reading its panels.
import test_tabs { BrowserTab, becomes_true, css, open_blank_tab, wait }

// The frames are few, so that time passes quickly. Only a test that looks at the picture, or
// touches a place in it, needs a GPU.
pub fn open_page(
  width: Int = 1280,
  height: Int = 760,
  has_gpu: Bool = false,
  has_touch_screen: Bool = false,
  is_paused: Bool = false,
) -> BrowserTab {
  tab = open_blank_tab()
  if has_gpu { tab.add_gpu() }
  if has_touch_screen { tab.add_touch_screen() }
  tab.resize(width, height)
  tab.set_frame_rate(4)
  tab.visit("/")
  if has_gpu { wait_and_draw(tab, 500ms) }
  if is_paused { tab.click("Pause") }
  tab
}

// The GPU is drawn in software, which is slow, so only the last frame is drawn.
pub fn wait_and_draw(tab: BrowserTab, time: Duration) {
  tab.set_gpu_drawing(false)
  wait(time - 250ms)
  tab.set_gpu_drawing(true)
  wait(250ms)
}

pub const skip = "Skip to the week's end"

pub fn press_often(tab: BrowserTab, key: Str, count: Int) {
  for _ in 0..count { tab.press(key) }
}

// The total, and then the six lines.
pub fn bill_of(tab: BrowserTab) -> Text { tab.texts(css(".bill dd")).join(" ") }

pub fn compare(tab: BrowserTab) {
  tab.click("Compare")
  expect becomes_true(5s, () => tab.count(css(".standings")) == 1)
}

pub fn rows_of(tab: BrowserTab) -> List<Text> { tab.texts(css(".standings tbody tr")) }

// Where the picture is on the page, however far that has scrolled.
pub fn below_title(tab: BrowserTab) -> (F64, F64, F64) {
  picture = tab.bounding_box(css("canvas"))
  (picture.y - tab.bounding_box(css("h1")).y, picture.width, picture.height)
}
