import json
import test_tabs { css, open_tab, wait }
import ../helpers { open_booth, purse, saved_booth, start_over }
import ../rules/booth { booth_with }

with test_tabs

test "glass is sold in the chosen cut, for the price on its tile" {
  tab = open_booth(booth_with(300))
  expect tab.texts(css(".glass .price"))
    == ["20¢", "20¢", "20¢", "60¢", "$1.60", "$4.00", "$10.00", "$24.00", "$50.00"]
  expect tab.is_disabled("Buy Cobalt petal for $4.00")
  tab.click("gem")
  tab.click("Buy Cobalt gem for $3.00")
  expect purse(tab) == "0¢" and tab.is_disabled("Buy Amber gem for 15¢")
  expect tab.texts(css(".chamber p"))[0] == "4 of 4 in the wedge"
  expect saved_booth(tab).shards[3].piece.glass == Glass { color: :cobalt, cut: :gem }
}

test "mirrors are paid for once, even on a double click, and then swapped for nothing" {
  tab = open_booth(booth_with(1000))
  tab.double_click("Buy 10 reflections for $3.50")
  expect purse(tab) == "$6.50"
  expect tab.texts(css(".mirrors [aria-pressed=true] b")) == ["10×36°"]
  tab.click("Fit 6 reflections")
  expect tab.texts(css(".mirrors .price"))
    == ["Fitted", "$1.00", "Fit", "$15.00", "$50.00", "$160.00"]
  expect purse(tab) == "$6.50" and saved_booth(tab).mirrors == :six
}

test "a brighter lamp takes the dimmer ones off sale, and shows on the next ticket" {
  tab = open_booth(booth_with(700))
  tab.click("Buy Gas mantle for $7.00")
  expect tab.texts(css(".lamps .price")) == ["Outshone", "Outshone", "Lit", "$28.00", "$90.00"]
  tab.click("Nudge")
  wait(1s)
  expect tab.has_text(css(".ticket"), "Gas mantle +40%")
}

test "a double click buys one pin, and neither the next nor the clockwork" {
  tab = open_booth(booth_with(3000))
  expect tab.texts(css(".sundry b")) == ["Tip jar", "A second pin", "Clockwork crank"]
  tab.double_click("Buy a second pin for $2.00")
  expect purse(tab) == "$28.00" and saved_booth(tab).pins == 2
  wait(1s)
  tab.double_click("Buy a third pin for $20.00")
  expect purse(tab) == "$8.00" and tab.texts(css(".sundry b")) == ["Tip jar", "Clockwork crank"]
}

const buy_jar = "Buy a tip jar for 25¢"

test "the tip jar is sold once, for 25¢, until the player starts over" {
  set_time_limit(2m)
  tab = open_booth(booth_with(24))
  expect tab.is_disabled(buy_jar)
  expect tab.texts(css(".sundry .tile"))[0] == "Tip jar Viewers round up to the next 5¢ 25¢"
  tab.store(:local, "booth", json.encode(booth_with(25)))
  tab.click(buy_jar)
  for _ in 0..2 {
    expect purse(tab) == "0¢" and not tab.is_visible(buy_jar)
    tab.reload()
  }

  start_over(tab)
  expect tab.is_visible(buy_jar) and not saved_booth(tab).has_jar
}

test "a double click buys the tip jar, and not the pin that takes its place" {
  tab = open_booth(booth_with(1000))
  tab.double_click(buy_jar)
  expect purse(tab) == "$9.75"
}

test "glass that's bought in mid-turn is paid for, and is in the view that's scored" {
  tab = open_booth(booth_with(60))
  tab.click("Turn")
  wait(600ms)
  tab.click("Buy Lemon petal for 60¢")
  wait(2s)
  booth = saved_booth(tab)
  expect booth.last_peep?.scene.pieces.size == 4 and booth.purse == booth.takings
}

test "the shop says how much more room there is, and a shard in the drawer takes some" {
  tab = open_booth(booth_with(40))
  expect tab.is_visible("You own 3, and have room for 21 more")
  for _ in 0..2 { tab.click("Buy Green petal for 20¢") }
  expect tab.is_visible("You own 5, and have room for 19 more")
  for button in ["Shards", "Set aside Green petal no. 4", "Shop"] { tab.click(button) }
  expect tab.is_visible("You own 5, and have room for 19 more")
  for button in ["Shards", "Sell Green petal no. 4", "Shop"] { tab.click(button) }
  expect tab.is_visible("You own 4, and have room for 20 more") and purse(tab) == "10¢"
}

test "the shop says when there's no more room" {
  tab = open_booth(booth_with(1000))
  for _ in 0..20 { tab.click("Buy Aqua petal for 20¢") }
  expect tab.is_visible("You own 23, and have room for 1 more")
  tab.click("Buy Aqua petal for 20¢")
  expect tab.is_visible("No room. Sell a shard first") and tab.is_disabled("Buy Aqua petal for 20¢")
}

test "two tabs that turn and shop at the same time share one purse" {
  first = open_booth(booth_with(140))
  second = open_tab("/")
  second.set_frame_rate(5)
  first.click("Turn")
  second.click("Turn")
  first.click("Buy Oil lamp for $1.40")
  wait(3s)
  booth = saved_booth(first)
  expect booth.peep_count == 2 and booth.purse == booth.takings
  expect purse(first) == money(booth.purse) and purse(second) == money(booth.purse)
}

test "each tile gives the figures that the rules go by" {
  tab = open_booth(booth_with(0))
  expect tab.texts(css(".glass .tile"))[5] == "Cobalt Pays 11 · depth 3 $4.00"
  expect tab.texts(css(".mirrors .tile"))[4] == "16×22.5° +300% $50.00"
  expect tab.texts(css(".lamps .tile"))[3] == "Limelight Depth 9 +70% $28.00"
}

test "the bar at the foot of a tile shows how much of its price is in the purse" {
  tab = open_booth(booth_with(30))
  for (color, percent) in [("Green", 100.0), ("Lemon", 50.0), ("Rose", 18.0), ("Ruby", 0.0)] {
    tile = ".glass [aria-label^='Buy {color}']"

    // The bar lies inside the tile's border, which is a pixel wide.
    whole = tab.bounding_box(css(tile)).width - 2.0
    bar = tab.bounding_boxes(css("{tile} .saved-up")).first()?.width else 0.0
    expect (bar / whole * 100.0).round() == percent
  }
}
