import test_tabs { css, open_tab, wait }
import ./looking

with test_tabs

test "without a GPU, the page says what it needs" {
  tab = open_tab("/")
  wait(100ms)
  expect tab.is_visible("The picture needs a browser with WebGPU.")
}

test "the sky is blue at noon and dark at midnight, over a snowy yard" {
  set_time_limit(120s)
  tab = looking.open()
  looking.skip(tab, 10s)
  noon = looking.color(tab, -3.5, 5.9)
  expect noon.b > 190 and noon.b > noon.r + 40
  expect looking.is_snow(looking.color(tab, -5.4, -0.2))

  looking.skip(tab, 30s)
  expect looking.color(tab, -3.5, 5.9).r < 90
}
