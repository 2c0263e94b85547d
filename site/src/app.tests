// Tests of the whole page at once. Those of one part are beside it, and layout/ has the
// measurements.
import test_tabs { css, wait }
import ./helpers { middle_of, open_booth, open_save, press_at, purse, saved_booth, turn }
import ./rules/booth { booth_of, booth_with }
import ./rules/samples { gem }
import ./rules/tumble { Tumble }

with test_tabs

test "the example in README.md pays the ticket that it shows" {
  tab = open_save(none)
  for button in ["Shards", "Set aside Amber petal no. 2", "Set aside Aqua sliver no. 3"] {
    tab.click(button)
  }

  press_at(tab, middle_of(tab, "Pin Green slab no. 1"), :mouse)
  turn(tab)
  expect tab.texts(css(".ticket :is(h2, li, .total)")) == [
    "A turnip farmer", "A penny a peep 1¢", "Clear green 3¢", "Loves green +25% 1¢",
    "Fresh pattern +25% 1¢", "Paid 6¢",
  ]

  expect purse(tab) == "6¢"
}

test "no shopping, pruning or reload makes a repeat fresh, or costs the booth its standing" {
  set_time_limit(2m)
  var booth = booth_of([gem(0, :ruby, 0.0, 760.0), gem(1, :green, 500.0, 250.0)])
  _ = booth.show(Tumble { motion: :nudge, seed: 1 })
  tab = open_booth(booth)
  for step in [
    "Fit 8 reflections", "Fit 6 reflections", "Buy Aqua petal for 20¢", "Shards",
    "Set aside Aqua petal no. 100", "Sell Aqua petal no. 100", "Set aside Green gem no. 1",
    "Put back Green gem no. 1",
  ] {
    tab.click(step)
    wait(1s)
  }

  tab.reload()
  expect purse(tab) == "44¢" and tab.texts(css(".renown b")) == ["Sideshow"]
  tab.click("Nudge")
  wait(1200ms)
  expect tab.texts(css(".ticket li")).last()?.starts_with("Seen lately pays 1/2") == true
  tab.click("Album")
  expect tab.texts(css(".gallery li small")) == ["Peep no. 1", "Peep no. 2"]
}

test "no run of random clicks and keys breaks the page" {
  set_time_limit(3m)
  tab = open_booth(booth_with(20_000))
  tab.run_random_steps(60)
  expect saved_booth(tab).scene().pieces.size > 0
}
