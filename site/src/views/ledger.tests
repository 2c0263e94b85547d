import json
import test_tabs { BrowserTab, TestColor, css, role, wait }
import ../booths { three_gems }
import ../helpers { color_in_chamber, open_booth, purse, saved_booth, turn }
import ../rules/booth { Booth, booth_of, booth_with }
import ../rules/point { Point }
import ../rules/samples { gem }
import ../rules/tumble { Tumble }

with test_tabs

// One peep, of a ruby with a green gem over part of it, and an opal that's outside the wedge.
fn open_spoiled_ruby() -> BrowserTab {
  var booth = booth_of([
    gem(11, :ruby, 0.0, 620.0), gem(22, :green, 60.0, 620.0), gem(33, :opal, 500.0, 250.0),
  ])

  _ = booth.show(Tumble { motion: :nudge, seed: 1 })
  tab = open_booth(booth)
  tab.click("Shards")
  tab
}

test "the ledger shows what each shard earned, and which one is spoiling the view" {
  tab = open_spoiled_ruby()

  // There are 52 spots of ruby, 46 of green and 138 of mud, which are worth 23 + 1 less 58%, or 11.
  // Alone, the ruby would be worth 42 and the green 2. With its tips, the glass took 18.
  expect tab.texts(css("tbody tr")) == [
    "Ruby gem no. 11 100% 72% +9.0¢ 17¢",
    "Green gem no. 22 100% 75% −31¢ 1¢",
    "Opal gem no. 33 0% 0% 0.0¢ 0¢",
  ]
}

test "a new shard has no averages yet" {
  tab = open_booth(Booth())
  tab.click("Shards")
  expect tab.texts(css("tbody tr"))[0] == "Green slab no. 1 – – new 0¢"
}

test "the ledger sorts by what a shard adds" {
  tab = open_spoiled_ruby()
  tab.click(role(:button, "Adds"))
  expect tab.texts(css("tbody .name")) == ["Green gem no. 22", "Opal gem no. 33", "Ruby gem no. 11"]
}

test "a sorted ledger shows a peep's figures in the old order, until it's sorted again" {
  tab = open_booth(booth_of([gem(1, :ruby, 0.0, 760.0), gem(2, :green, 0.0, 330.0)]))
  earned = css("td.earned")
  for button in ["Shards", role(:button, "Earned"), "Nudge"] { tab.click(button) }
  wait(2s)
  figures = saved_booth(tab).shards.map(shard => money(shard.record.earned))
  expect figures[0] != figures[1] and tab.texts(earned) == figures

  // The order goes from rising to falling, to none, and then to rising again.
  for _ in 0..3 { tab.click(role(:button, "Earned")) }
  expect tab.texts(earned) == figures.reversed()
}

test "a sorted ledger catches up when a shard leaves or enters the chamber" {
  tab = open_booth(three_gems([:ruby, :green, :rose], lamp: :arc))
  (names, earned) = (css("tbody .name"), css("td.earned"))
  for button in ["Shards", role(:button, "Earned")] { tab.click(button) }
  turn(tab)
  expect tab.texts(css(".total")) == ["Paid $1.64"]
  expect tab.texts(names) == ["Ruby gem no. 1", "Green gem no. 2", "Rose gem no. 3"]
  expect tab.texts(earned) == ["$1.35", "7¢", "21¢"]
  tab.click("Set aside Rose gem no. 3")
  expect tab.texts(names) == ["Green gem no. 2", "Ruby gem no. 1"]
  tab.click("Put back Rose gem no. 3")
  expect tab.texts(names) == ["Green gem no. 2", "Rose gem no. 3", "Ruby gem no. 1"]
}

test "setting the culprit aside clears the mud, and it can be put back or sold" {
  tab = open_spoiled_ruby()
  tab.click("Set aside Green gem no. 22")
  expect tab.texts(css(".chamber p")) == ["1 of 2 in the wedge", "0% mud"]
  tab.click("Put back Green gem no. 22")
  expect tab.count(css("tbody tr")) == 3 and tab.count(css(".drawer li")) == 0

  before = saved_booth(tab).purse
  tab.click("Set aside Green gem no. 22")
  expect tab.has_text(css(".drawer"), "Sell for 7¢")
  tab.click("Sell Green gem no. 22")
  expect purse(tab) == money(before + 7) and tab.count(css(".drawer li")) == 0
}

test "twins are told apart by their numbers, in the table and in the drawer" {
  tab = open_booth(booth_with(40))
  for _ in 0..2 { tab.click("Buy Green petal for 20¢") }
  tab.click("Shards")
  petals = css("tbody .name", showing: "Green petal")
  expect tab.texts(petals) == ["Green petal no. 4", "Green petal no. 5"]
  tab.click("Set aside Green petal no. 4")
  expect tab.texts(css(".drawer li"))
    == ["Green petal no. 4 Adds new · Earned 0¢ Put back Sell for 10¢"]
  tab.click("Sell Green petal no. 4")
  expect purse(tab) == "10¢" and tab.texts(petals) == ["Green petal no. 5"]
}

test "each shard in the drawer has its own figures, and one that added nothing isn't new" {
  tab = open_spoiled_ruby()
  tab.click("Set aside Opal gem no. 33")
  tab.click("Set aside Green gem no. 22")
  expect tab.texts(css(".drawer .figures")) == ["Adds −31¢ · Earned 1¢", "Adds 0.0¢ · Earned 0¢"]
  expect tab.texts(css(".drawer .loss")) == ["−31¢"]
}

test "a shard's figures stand still while it's in the drawer" {
  set_time_limit(2m)
  tab = open_booth(Booth())
  for _ in 0..5 { turn(tab) }
  tab.click("Shards")
  cells = css("tbody tr:first-child > *")
  row = tab.texts(cells)
  (adds, earned) = (row[3], row[4])
  expect row[0] == "Green slab no. 1" and adds != "new" and earned != "0¢"

  tab.click("Set aside Green slab no. 1")
  expect tab.texts(css(".drawer .figures")) == ["Adds {adds} · Earned {earned}"]
  for _ in 0..3 { turn(tab) }
  expect saved_booth(tab).peep_count == 8
  expect tab.texts(css(".drawer .figures")) == ["Adds {adds} · Earned {earned}"]
  tab.click("Put back Green slab no. 1")
  expect tab.texts(cells) == row
}

test "a double click sells one shard and not its neighbor, and the last one can't be set aside" {
  tab = open_booth(Booth())
  tab.click("Shards")
  tab.click("Set aside Aqua sliver no. 3")
  tab.click("Set aside Green slab no. 1")
  expect tab.is_disabled("Set aside Amber petal no. 2")
  tab.double_click("Sell Green slab no. 1")
  expect purse(tab) == "15¢" and tab.texts(css(".drawer .name")) == ["Aqua sliver no. 3"]
}

test "a row's tooltip doesn't cover the next row's button" {
  tab = open_booth(Booth())
  tab.click("Shards")
  tab.hover("Set aside Green slab no. 1")
  wait(1s)
  expect tab.is_visible(role(:tooltip))
  tab.click("Set aside Amber petal no. 2")
  expect tab.texts(css(".drawer .name")) == ["Amber petal no. 2"]
}

fn open_ruby_beside_green() -> BrowserTab {
  tab = open_booth(booth_of([gem(1, :green, -400.0, 520.0), gem(0, :ruby, 400.0, 520.0)]))
  tab.click("Shards")
  tab
}

// The ruby's flat side is 146 below its middle.
fn ruby_edge(tab: BrowserTab) -> TestColor { color_in_chamber(tab, Point { x: 400.0, y: 374.0 }) }

test "pointing at a row outlines its shard in the chamber" {
  tab = open_ruby_beside_green()
  expect ruby_edge(tab).g < 100
  tab.hover(css("tbody .name", text: "Ruby gem no. 0"))
  expect ruby_edge(tab).g > 200
  tab.hover("Turn")
  expect ruby_edge(tab).g < 100
}

type Departure = click | keys | other_tab | leaving_the_ledger

test "a shard's outline goes with its row, however the row goes" {
  departure = each(Departure.all)
  tab = open_ruby_beside_green()
  both = tab.stored(:local, "booth")
  button = "Set aside Ruby gem no. 0"
  if departure == :keys { tab.focus(button) } else { tab.hover(button) }
  expect ruby_edge(tab).g > 200
  match departure {
    :click => tab.click(button)
    :keys => tab.press("enter")
    :other_tab => tab.store(:local, "booth", json.encode(booth_of([gem(1, :green, 0.0, 520.0)])))
    :leaving_the_ledger => tab.press_in("Shop", "enter")
  }

  tab.hover("Turn")
  tab.store(:local, "booth", both)
  expect ruby_edge(tab).g < 100
}

test "a shard that comes back from the drawer isn't still outlined" {
  tab = open_ruby_beside_green()
  tab.click("Set aside Ruby gem no. 0")
  tab.click("Put back Ruby gem no. 0")
  tab.hover("Turn")
  expect ruby_edge(tab).g < 100
}
