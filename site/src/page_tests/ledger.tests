// The ledger of the snow.
import test_tabs { css, wait }
import ../helpers/figures { snow_brought }
import ../helpers/tabs { open_page }

with test_tabs

fn kilograms_in(text: Str) -> Int {
  text.cut(' ').0.replace(",", "").to_int() else panic("{text} doesn't begin with a number")
}

test "the ledger shows each form of the snow, and they go on adding up to what fell" {
  set_time_limit(240s)
  tab = open_page()
  expect tab.texts(css(".ledger h2")) == ["1,787 kg of snow has fallen"]
  expect tab.texts(css(".forms div")) == ["Snow 1,164", "Ice 427", "Water 37", "Runoff 159"]
  expect tab.texts(css(".costs dd")) == ["0.1 L", "570 W"]

  tab.click("Hurry")
  for _ in 0..7 {
    tab.click("Rake")
    wait(8s)
    expect tab.texts(css(".forms dd")).sum(kilograms_in)
      == kilograms_in(tab.texts(css(".ledger h2"))[0])
  }
}

test "the ledger's heading is the snow that the weather has brought by the time on the clock" {
  set_time_limit(240s)
  tab = open_page()
  tab.click("Hurry")
  for days, name in ["Monday", "Tuesday", "Wednesday", "Thursday"] {
    expect tab.has_text(css(".now"), "{name} 08:00")
    brought = snow_brought((days * 24 + 8) * 60)
    expect 0.0 <= brought - F64(kilograms_in(tab.texts(css(".ledger h2"))[0])) < 2.0
    wait(8s)
  }
}
