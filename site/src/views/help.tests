import test_tabs { BrowserTab, css, open_tab, role, wait }
import ../helpers { booth_with, open_booth, purse, saved_booth }
import ../rules/booth { Booth }

with test_tabs

test "the keys do what the help says, but not while it's open" {
  tab = open_booth(booth_with(200))
  tab.press("?")
  expect tab.has_text(role(:dialog, "How to play"), "Nudge")
  tab.press("t")
  tab.press("escape")
  tab.press("c")
  wait(4s)
  expect saved_booth(tab).peep_count == 0
  tab.press("n")
  wait(1200ms)
  expect saved_booth(tab).peep_count == 1
  tab.press("t")
  wait(2s)
  expect saved_booth(tab).peep_count == 2
  tab.click("Buy a clockwork crank for $2.00")
  tab.press("c")
  expect not tab.is_checked("Clockwork")
}

test "starting over asks first" {
  tab = open_booth(booth_with(500))
  tab.click("How to play")
  tab.click("Start over")
  tab.click("Cancel")
  expect purse(tab) == "$5.00"
}

test "starting over in mid-turn leaves a new booth, standing still" {
  tab = open_booth(booth_with(500))
  tab.click("Buy a clockwork crank for $2.00")
  wait(5s)
  tab.click("How to play")
  tab.click("Start over")
  expect tab.count(css(".controls.busy")) == 1
  tab.click("Pack up the booth")
  wait(5s)
  expect saved_booth(tab) == Booth() and tab.is_visible("Step right up!")
  expect tab.count(css("dialog, .coin, .controls.busy")) == 0
}

fn start_over(tab: BrowserTab) {
  for button in ["How to play", "Start over", "Pack up the booth"] { tab.click(button) }
}

test "a tab that was left with its clockwork on doesn't pay into the new booth" {
  forgotten = open_booth(booth_with(500))
  forgotten.click("Buy a clockwork crank for $2.00")
  forgotten.hide()
  wait(5s)
  start_over(open_tab("/"))
  forgotten.show()
  wait(5s)
  expect saved_booth(forgotten) == Booth()
}
