import test_tabs { css, role, wait }
import ../helpers { open_booth, saved_booth }
import ../rules/booth { Booth, booth_with }

with test_tabs

test "the keys do what the help says, but not while it's open" {
  tab = open_booth(booth_with(200))
  tab.press("?")
  expect tab.has_text(role(:dialog, "How to play"), "Nudge")
  tab.press("t")
  tab.press("escape")
  tab.press("c")
  wait(4s)
  expect saved_booth(tab).peep_count == 0
  tab.press("n")
  wait(1200ms)
  expect saved_booth(tab).peep_count == 1
  tab.press("t")
  wait(2s)
  expect saved_booth(tab).peep_count == 2
  tab.click("Buy a clockwork crank for $2.00")
  tab.press("c")
  expect not tab.is_checked("Clockwork")
}

test "the help explains pins, commissions and the tip jar" {
  tab = open_booth(Booth())
  tab.click("How to play")
  topics = tab.texts(css(".topics dt"))
  expect topics.has("Pins") and topics.has("Commissions") and topics.has("The tip jar")
  expect tab.has_text(css(".topics"), "round their ticket up to the next multiple of 5¢")
}
