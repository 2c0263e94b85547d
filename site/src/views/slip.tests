import json
import test_tabs { BrowserTab, css, open_tab, wait }
import ../booths { three_gems }
import ../helpers { open_booth, purse, saved_booth, turn }
import ../rules/booth { with_clockwork }

with test_tabs

fn ticket(tab: BrowserTab) -> Text { tab.texts(css(".ticket .total strong")).join("") }
fn slip(tab: BrowserTab) -> List<Text> { tab.texts(css(".slip :is(li, p)")) }

test "a fee is paid on its own slip, counts only in the purse, and stays until the next peep" {
  tab = open_booth(three_gems([:green, :aqua, :amber]))
  wait(4s)
  expect purse(tab) == "0¢" and slip(tab).is_empty()
  turn(tab)
  for _ in 0..2 {
    expect ticket(tab) == "13¢" and slip(tab) == ["Farmer 30¢", "Total 30¢"] and purse(tab) == "43¢"
    expect tab.texts(css(".renown b")) == ["Curiosity"]
    tab.click("Album")
    expect tab.texts(css(".gallery li b")) == ["13¢"]
    tab.click("Shards")
    earned = tab.texts(css("td.earned"))
    expect earned.filter_map(text => text.replace("¢", "").to_int()).sum() == 12
    expect tab.count(css("[aria-label=Pinned]")) == 3
    tab.reload()
  }

  turn(tab)
  expect tab.count(css(".slip, .missed")) == 0
  expect saved_booth(tab).purse == saved_booth(tab).takings + 30
}

test "a commission needs the right mirrors, and filling it stops the clockwork" {
  tab = open_booth(three_gems([:green, :aqua, :amber], mirrors: :eight))
  turn(tab)
  expect ticket(tab) == "19¢"
  tab.click("Fit 6 reflections")
  expect purse(tab) == "19¢" and slip(tab).is_empty()
  tab.store(:local, "booth", json.encode(with_clockwork(saved_booth(tab))))
  tab.click("Clockwork")
  wait(15s)
  expect slip(tab) == ["Farmer 30¢", "Total 30¢"] and not tab.is_checked("Clockwork")
  expect saved_booth(tab).peep_count == 2 and saved_booth(tab).pinned_ids() == [1, 2, 3]

  // It can be wound again while the slip is there, and shopping doesn't stop it.
  tab.click("Clockwork")
  tab.click("Buy Green petal for 20¢")
  wait(4s)
  expect saved_booth(tab).peep_count == 3 and tab.is_checked("Clockwork")
}

test "two tabs that turn at the same time earn a fee once, and both clockworks stop" {
  first = open_booth(with_clockwork(three_gems([:green, :aqua, :amber])))
  second = open_tab("/")
  second.set_frame_rate(5)
  for tab in [first, second] {
    tab.click("Clockwork")
    tab.click("Turn")
  }

  wait(10s)
  booth = saved_booth(first)
  expect booth.peep_count == 2 and booth.purse == booth.takings + 30
  expect not first.is_checked("Clockwork") and not second.is_checked("Clockwork")
}

test "a commission that has only just come on offer isn't filled, by that peep or by its repeat" {
  tab = open_booth(three_gems([:lemon, :amber, :aqua], mirrors: :eight))
  turn(tab)
  expect ticket(tab) == "19¢" and slip(tab) == ["Juggler $2.00", "Total $2.00"]
  expect saved_booth(tab).orders.on_offer().has(:beekeeper) and tab.count(css(".missed")) == 0
  turn(tab)
  expect slip(tab).is_empty() and saved_booth(tab).purse == saved_booth(tab).takings + 200
  expect tab.texts(css(".missed"))
    == ["The beekeeper wants a pattern that hasn't been seen lately."]
}

test "one peep fills two commissions, on one slip" {
  tab = open_booth(three_gems([:lemon, :amber, :aqua], mirrors: :eight, filled: 1))
  turn(tab)
  expect ticket(tab) == "19¢" and purse(tab) == "$5.19"
  expect slip(tab) == ["Juggler $2.00", "Beekeeper $3.00", "Total $5.00"]
}

test "the mayor pays no fee before his commission is on offer" {
  tab = open_booth(three_gems([:ruby, :opal, :ruby], mirrors: :twenty_four))
  turn(tab)
  expect ticket(tab) == "$5.34" and purse(tab) == "$5.34" and slip(tab).is_empty()
}
