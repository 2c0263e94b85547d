// When a turn is paid for. The ways to start one by hand are in views/eyepiece.tests.
import test_tabs { css, wait }
import ./booths { three_gems }
import ./helpers { open_booth, purse, saved_booth }
import ./rules/booth { Booth }

with test_tabs

test "a turn pays when it comes to rest, and the purse outlasts a reload" {
  tab = open_booth(Booth())
  tab.click("Turn")
  wait(1s)
  expect purse(tab) == "0¢"
  wait(1s)
  paid = saved_booth(tab).purse
  expect paid > 0 and purse(tab) == "{paid}¢"
  tab.reload()
  expect purse(tab) == "{paid}¢"
}

test "pressing Turn or Nudge in mid-turn earns nothing more" {
  tab = open_booth(Booth())
  tab.click("Turn")
  tab.click("Turn")
  tab.click("Nudge")
  wait(5s)
  expect saved_booth(tab).peep_count == 1
}

test "a reload in mid-turn leaves the booth as it was" {
  tab = open_booth(Booth())
  tab.click("Turn")
  wait(1s)
  tab.reload()
  wait(2s)
  expect saved_booth(tab) == Booth()
}

test "mirrors that are fitted in mid-turn are the ones that the viewer pays for" {
  tab = open_booth(three_gems([:green, :aqua, :amber]))
  tab.click("Turn")
  wait(600ms)
  tab.click("Fit 8 reflections")
  wait(2s)
  expect tab.texts(css(".total")) == ["Paid 19¢"] and purse(tab) == "19¢"
  expect tab.count(css(".slip")) == 0
}
