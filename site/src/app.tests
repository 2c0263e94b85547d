import test_tabs { role, wait }
import ./helpers { booth_with, open_booth, purse, saved_booth, turn }
import ./rules/booth { Booth }

with test_tabs

test "a turn pays when it comes to rest, and the purse outlasts a reload" {
  tab = open_booth(Booth())
  tab.click("Turn")
  wait(1s)
  expect purse(tab) == "0¢"
  wait(1s)
  paid = saved_booth(tab).purse
  expect paid > 0 and purse(tab) == "{paid}¢"
  tab.reload()
  expect purse(tab) == "{paid}¢"
}

test "pressing again in mid-turn earns nothing more" {
  tab = open_booth(Booth())
  tab.click("Turn")
  tab.click("Turn")
  tab.click("Nudge")
  wait(5s)
  expect saved_booth(tab).peep_count == 1
}

test "a reload in mid-turn leaves the booth as it was" {
  tab = open_booth(Booth())
  tab.click("Turn")
  wait(1s)
  tab.reload()
  wait(2s)
  expect saved_booth(tab) == Booth()
}

test "the clockwork turns the tube until it's switched off" {
  tab = open_booth(booth_with(200))
  wait(4s)
  expect saved_booth(tab).peep_count == 0 and tab.count(role(:switch)) == 0
  tab.click("Buy a clockwork crank for $2.00")
  expect tab.is_checked("Clockwork") and purse(tab) == "0¢"

  // A rest and a turn take a little over three seconds, so this stops it in its third turn.
  wait(9s)
  expect saved_booth(tab).peep_count == 2
  tab.click("Clockwork")
  wait(6s)
  expect saved_booth(tab).peep_count == 3
}

test "the clockwork earns nothing while the tab is hidden" {
  tab = open_booth(booth_with(200))
  tab.click("Buy a clockwork crank for $2.00")
  tab.hide()
  wait(10m)
  tab.show()
  expect saved_booth(tab).peep_count == 0
  wait(2s)
  expect saved_booth(tab).peep_count == 1
}
