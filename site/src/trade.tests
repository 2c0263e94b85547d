import test_tabs { BrowserTab, wait }
import ./helpers { open_booth, saved_booth }
import ./rules/booth { Booth, booth_with }
import ./rules/glass { Glass }
import ./rules/tumble { Tumble }

with test_tabs

// The rules' claims say what each action does, so this checks that a button does that and no more.
test "each button saves just what its one action gives" {
  set_time_limit(2m)
  var booth = booth_with(1000)
  for seed in 0..3 { _ = booth.show(Tumble { motion: :turn, seed }) }
  tab = open_booth(booth)

  booth.buy(:mirrors(:eight))
  expect_click_to_save(tab, "Buy 8 reflections for $1.00", booth)
  booth.fit_mirrors(:six)
  expect_click_to_save(tab, "Fit 6 reflections", booth)
  booth.buy(:lamp(:oil))
  expect_click_to_save(tab, "Buy Oil lamp for $1.40", booth)
  booth.buy(:glass(Glass { color: :rose, cut: :petal }))
  expect_click_to_save(tab, "Buy Rose petal for $1.60", booth)
  booth.buy(:pin(:second))
  expect_click_to_save(tab, "Buy a second pin for $2.00", booth)
  booth.buy(:jar)
  expect_click_to_save(tab, "Buy a tip jar for 25¢", booth)

  expect_click_to_save(tab, "Shards", booth)
  booth.set_aside(1)
  expect_click_to_save(tab, "Set aside Green slab no. 1", booth)
  booth.set_aside(3)
  expect_click_to_save(tab, "Set aside Aqua sliver no. 3", booth)
  booth.sell(3)
  expect_click_to_save(tab, "Sell Aqua sliver no. 3", booth)
  booth.put_back(1)
  expect_click_to_save(tab, "Put back Green slab no. 1", booth)

  for look_around in ["Album", "Sound", "Shop"] { expect_click_to_save(tab, look_around, booth) }
  booth.buy(:clockwork)
  expect_click_to_save(tab, "Buy a clockwork crank for $2.00", booth)
  expect_click_to_save(tab, "Clockwork", booth)
}

fn expect_click_to_save(tab: BrowserTab, button: Str, expected: Booth) {
  tab.click(button)

  // Without a pause, a press on a button that has just moved here is ignored as a double press.
  wait(600ms)
  expect saved_booth(tab) == expected
}
