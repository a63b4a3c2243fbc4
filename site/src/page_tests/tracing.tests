// Tracing a stain, by a touch or by its button.
import test_tabs { BrowserTab, TestColor, css }
import ../helpers/looking
import ../helpers/tabs { below_title, open_page, wait_and_draw }

with test_tabs

test "a stain can be traced by its button, and the story says what was found" {
  tab = open_page()
  expect tab.texts(css(".notice button")) == ["Trace west stain"]
  tab.click("Trace west stain")
  expect tab.has_text(css(".story"), "55% of this stain was melted over the outlined patch")
}

fn is_gold(seen: TestColor) -> Bool { seen.r > 230 and seen.g > 190 and seen.b < 130 }

// Whether a gold outline runs up through the attic near `x`.
fn is_outlined(tab: BrowserTab, x: F64) -> Bool {
  looking.count_along(tab, (x - 0.04, 3.25), (x + 0.04, 3.25), is_gold) > 0
}

test "touching a stain outlines the warm patch that supplied it, and dims the rest" {
  set_time_limit(900s)
  tab = open_page(has_gpu: true)
  looking.touch(tab, -3.2, 2.55)
  wait_and_draw(tab, 1s)
  expect is_outlined(tab, -2.4) and is_outlined(tab, -1.2) and not is_outlined(tab, 1.2)
  expect not looking.is_snow(looking.color(tab, 0.0, -0.2))

  looking.hurry(tab, 27)
  looking.touch(tab, 3.2, 2.55)
  wait_and_draw(tab, 1s)
  expect is_outlined(tab, 1.2) and is_outlined(tab, 1.8) and not is_outlined(tab, -2.4)

  looking.touch(tab, 3.2, 2.55)
  wait_and_draw(tab, 1s)
  expect not is_outlined(tab, 1.2) and looking.is_snow(looking.color(tab, 0.0, -0.2))
}

test "a side that has leaked in two places shows two stains, each with its button and its trace" {
  set_time_limit(900s)
  tab = open_page(has_gpu: true)
  tab.set_gpu_drawing(false)
  tab.click("Pause")
  tab.click("Lift")
  looking.fill_outer_bays(tab)
  for vent in ["West", "Ridge", "East"] { tab.click(vent) }
  looking.hurry(tab, 35 * 24)
  expect [-3.15, -2.65, -1.9, 1.9, 3.15].map(x => looking.is_stained(looking.color(tab, x, 2.6)))
    == [true, false, true, true, false]
  expect tab.texts(css(".notice button"))
    == ["Trace west stain 1", "Trace west stain 2", "Trace east stain"]

  looking.touch(tab, -3.2, 2.55)
  wait_and_draw(tab, 1s)
  expect is_outlined(tab, -2.4) and is_outlined(tab, -1.2)
  expect tab.texts(css(".notice [aria-pressed=true]")) == ["Trace west stain 1"]

  tab.click("Trace west stain 2")
  wait_and_draw(tab, 1s)
  expect is_outlined(tab, -1.8) and is_outlined(tab, 0.0) and not is_outlined(tab, -2.4)
  expect tab.texts(css(".notice [aria-pressed=true]")) == ["Trace west stain 2"]

  // On a phone all three buttons show, and the picture is where it is with one button or none.
  tab.set_gpu_drawing(false)
  tab.resize(390, 800)
  expect not tab.overflows_horizontally(css("html"))
  expect not tab.overflows_horizontally(css(".notice .row"))
  with_three = below_title(tab)
  tab.click("Start over")
  expect tab.count(css(".notice button")) == 1 and below_title(tab) == with_three
  tab.click("Lay")
  tab.click("Replay the week")
  expect tab.count(css(".notice button")) == 0 and below_title(tab) == with_three
}

test "once she has traced a stain, Start over doesn't bring back the opening puzzle" {
  set_time_limit(240s)
  tab = open_page(is_paused: true)
  for button in ["Trace west stain", "Trace west stain", "Start over"] { tab.click(button) }
  expect tab.texts(css(".story")) == [
    "The pond behind the ice stands higher than the shingles overlap, so it's getting in. Lay insulation, open the vents or rake the snow.",
  ]
}
