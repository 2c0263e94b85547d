import test_tabs { role, wait }
import ./helpers { open_booth, purse, saved_booth }
import ./rules/booth { booth_with }

with test_tabs

test "the clockwork turns the tube until it's switched off" {
  tab = open_booth(booth_with(200))
  wait(4s)
  expect saved_booth(tab).peep_count == 0 and tab.count(role(:switch)) == 0
  tab.click("Buy a clockwork crank for $2.00")
  expect tab.is_checked("Clockwork") and purse(tab) == "0¢"

  // A rest and a turn take a little over three seconds, so this stops it in its third turn.
  wait(9s)
  expect saved_booth(tab).peep_count == 2
  tab.click("Clockwork")
  wait(6s)
  expect saved_booth(tab).peep_count == 3
}

test "the clockwork earns nothing while the tab is hidden" {
  tab = open_booth(booth_with(200))
  tab.click("Buy a clockwork crank for $2.00")
  tab.hide()
  wait(10m)
  tab.show()
  expect saved_booth(tab).peep_count == 0
  wait(2s)
  expect saved_booth(tab).peep_count == 1
}
