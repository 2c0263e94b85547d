import json
import test_tabs { BrowserTab, css, open_tab, role, wait }
import ../booths { full_booth, grown_booth, three_gems }
import ../helpers { expect_no_save, open_booth, purse, saved_booth, turn }
import ../rules/booth { Booth, booth_of, pinned_booth, with_jar, with_viewer }
import ../rules/glass { Color, Glass, Piece }
import ../rules/point { Point }
import ../rules/samples { gem }
import ../rules/tumble { Tumble }
import ../rules/viewer { Viewer }

with test_tabs

// Reads "7¢", "$1.20" or "−3¢".
fn cents_in(text: Str) -> Int {
  digits =
    text.replace("−", "-").replace("¢", "").replace("$", "").replace(".", "").replace(",", "")
  digits.to_int() else panic("that isn't money")
}

test "each payment is the sum of the lines on its ticket, and is what the purse gains" {
  set_time_limit(2m)
  tab = open_booth(grown_booth([:lemon, :rose, :cobalt, :ruby], :ten, :oil, 0))
  for _ in 0..8 {
    before = cents_in(purse(tab))
    turn(tab)
    paid = tab.texts(css(".ticket li b")).sum(cents_in)
    expect tab.texts(css(".total strong")).map(cents_in) == [paid]
    expect tab.texts(css(".coin b")) == ["+{money(paid)}"]
    expect cents_in(purse(tab)) == before + paid
  }
}

test "a ticket lists a lone ruby, and the crowd remembers it" {
  // A gem covers about 186 spots, whose root is 13, so it earns 45 × 13/14.
  var booth = booth_of([gem(0, :ruby, 0.0, 760.0)])
  _ = booth.show(Tumble { motion: :nudge, seed: 1 })
  tab = open_booth(booth)
  expect tab.texts(css(".ticket li"))
    == ["A penny a peep 1¢", "Clear ruby 42¢", "Fresh pattern +25% 11¢"]
  expect tab.texts(css(".total")) == ["Paid 54¢"]
  expect tab.texts(css(".ticket h2")) == ["A turnip farmer"]
  expect tab.count(role(:img, "no heart, ruby middle, ruby rim, 6 reflections")) == 1
  expect tab.count(css(".repeated")) == 0
}

test "nudging the same pattern again earns half" {
  var booth = booth_of([gem(0, :ruby, 0.0, 760.0)])
  for seed in 1..=2 { _ = booth.show(Tumble { motion: :nudge, seed }) }
  tab = open_booth(booth)
  expect tab.texts(css(".ticket li"))
    == ["A penny a peep 1¢", "Clear ruby 42¢", "Seen lately pays 1/2 −21¢"]
  expect tab.count(css(".repeated")) == 2
}

test "the viewer who was next in line is the one who pays" {
  tab = open_booth(Booth())
  expect tab.is_visible("Step right up!")
  expect tab.texts(css(".queue")) == ["Next in line: A turnip farmer, fond of green"]
  for _ in 0..2 {
    next = tab.texts(css(".queue b"))
    turn(tab)
    expect tab.texts(css(".ticket h2")) == next and tab.texts(css(".queue b")) != next
  }
}

test "a refund is listed, so that a ticket for nothing adds up too" {
  var booth = booth_of([gem(0, :ruby, 500.0, 250.0)])
  for seed in 1..=2 { _ = booth.show(Tumble { motion: :nudge, seed }) }
  tab = open_booth(booth)
  expect tab.texts(css(".ticket li")) == ["A penny a peep 1¢", "Nothing again penny back −1¢"]
  expect tab.texts(css(".total")) == ["Paid 0¢"] and purse(tab) == "1¢"
}

test "thin glass between the grid's spots earns just the penny, and then loses that" {
  sliver = Piece {
    id: 1,
    glass: Glass { color: :ruby, cut: :sliver },
    at: Point { x: 122.0, y: 376.0 },
    angle: 1.71,
  }

  tab = open_booth(pinned_booth([sliver], mirrors: :twenty_four))
  expect tab.texts(css(".chamber p"))[0] == "0 of 1 in the wedge"
  turn(tab)
  expect tab.texts(css(".ticket q, .total")) == ["A penny, for that?", "Paid 1¢"]
  turn(tab)
  expect tab.texts(css(".ticket q, .total"))
    == ["Nothing, again? I'll have my penny back.", "Paid 0¢"]
}

test "two gems that lie exactly on one another pay as a blend, and the shop's first color leads" {
  tab = open_booth(pinned_booth([gem(1, :amber, 0.0, 600.0), gem(12, :green, 0.0, 600.0)]))
  turn(tab)
  expect tab.texts(css(".ticket li, .total"))
    == ["A penny a peep 1¢", "Overlaps 1 blend 3¢", "Fresh pattern +25% 1¢", "Paid 5¢"]
  expect tab.count(role(:img, "no heart, green middle, no rim, 6 reflections")) == 1
}

test "a ticket lists its colors, overlaps, mirrors, lamp, mud and tips" {
  var booth = booth_of(
    [
      gem(0, :green, 0.0, 330.0), gem(11, :rose, 0.0, 480.0), gem(22, :ruby, -60.0, 830.0),
      gem(33, :opal, 60.0, 830.0),
    ],
    mirrors: :eight,
    lamp: :oil,
  )

  peep = booth.show(Tumble { motion: :nudge, seed: 1 })
  tab = open_booth(booth)
  expect tab.texts(css(".ticket li > span")) == [
    "A penny a peep", "Clear green", "Clear rose", "Clear opal", "Clear ruby", "Overlaps 1 blend",
    "8 reflections +50%", "Oil lamp +20%", "Mud −14%", "Loves green +25%", "Fresh pattern +25%",
  ]

  expect tab.texts(css(".ticket li b")).map(cents_in) == peep.receipt.lines.map(line => line.cents)
  expect tab.texts(css(".total strong")).map(cents_in) == [peep.paid()]
}

test "the line for overlaps opens to its blends, even once their glass has been sold" {
  set_time_limit(2m)
  tab = open_booth(three_gems([:green, :rose, :ruby], lamp: :arc, spacing: 100.0))
  turn(tab)
  expect purse(tab) == "$2.18" and tab.texts(css(".overlaps")) == ["Overlaps 3 blends 39¢"]
  blends: List<Text> = ["Rose and ruby 23¢", "Green, rose and ruby 12¢", "Green and rose 4¢"]
  expect_no_save(tab, () => {
    tab.click("Overlaps 3 blends")
    expect tab.texts(css(".blends div")) == blends
    tab.press("enter")
    expect tab.count(css(".blends")) == 0
  })

  for button in ["Shards", "Set aside Ruby gem no. 3", "Sell Ruby gem no. 3"] { tab.click(button) }
  turn(tab)
  expect_no_save(tab, () => {
    for button in ["Album", "Open peep 1, which paid $2.18"] { tab.click(button) }
    tab.click(css("dialog .overlaps button"))
    expect tab.texts(css(".blends div")) == blends
  })
}

test "a line for overlaps that's left open shows the next ticket's own blends" {
  tab = open_booth(three_gems([:green, :rose, :ruby], lamp: :arc, spacing: 100.0))
  turn(tab)
  for button in ["Overlaps 3 blends", "Shards", "Set aside Ruby gem no. 3"] { tab.click(button) }
  turn(tab)
  expect tab.texts(css(".blends dt")) == ["Green and rose"]
  expect tab.texts(css(".blends dd")) == tab.texts(css(".overlaps b"))
}

test "a full chamber's many blends add up to their line" {
  set_time_limit(2m)
  tab = open_booth(full_booth(:six, 3))
  for button in ["Album", css(".gallery li:first-child button"), css("dialog .overlaps button")] {
    tab.click(button)
  }

  expect tab.count(css(".blends dd")) > 20
  expect tab.texts(css("dialog .overlaps b")) == [money(tab.texts(css(".blends dd")).sum(cents_in))]
}

// The ticket's last line, and its total.
fn foot(tab: BrowserTab) -> List<Text> { tab.texts(css(".ticket li:last-child, .total")) }

const bottle_colors: List<Color> = [:green, :aqua, :amber]

test "the change counts in the purse and the album, but not in the fee or the ledger" {
  tab = open_booth(with_jar(three_gems(bottle_colors)))
  turn(tab)
  expect foot(tab) == ["Keep the change 2¢", "Paid 15¢"] and purse(tab) == "45¢"
  expect tab.texts(css(".slip :is(li, p)")) == ["Farmer 30¢", "Total 30¢"]
  tab.click("Album")
  expect tab.texts(css(".gallery li b")) == ["15¢"]
  tab.click("Shards")
  expect tab.texts(css("td.earned")).sum(cents_in) == 12
}

test "the jar rounds up a repeat, whether or not its viewer tips" {
  (viewer, change) = each((Viewer.sailor, "2¢"), (Viewer.mayor, "4¢"))
  tab = open_booth(with_jar(three_gems(bottle_colors, mirrors: :eight)))
  turn(tab)
  expect foot(tab) == ["Keep the change 1¢", "Paid 20¢"]
  tab.store(:local, "booth", json.encode(with_viewer(saved_booth(tab), viewer)))
  turn(tab)
  expect foot(tab) == ["Keep the change {change}", "Paid 10¢"]
}

test "a ticket that's already round has no line for change" {
  tab = open_booth(with_jar(three_gems(bottle_colors, lamp: :limelight)))
  turn(tab)
  expect foot(tab) == ["Fresh pattern +25% 4¢", "Paid 20¢"]
}

test "the change can raise the booth's standing" {
  booth = three_gems(bottle_colors, lamp: :arc)
  (opened, line, total, standing) = each(
    (with_jar(booth), "Keep the change 1¢", "Paid 25¢", "Sideshow"),
    (booth, "Fresh pattern +25% 5¢", "Paid 24¢", "Curiosity"),
  )

  tab = open_booth(opened)
  turn(tab)
  expect foot(tab) == [line, total] and tab.texts(css(".renown b")) == [standing]
}

test "buying the jar leaves a paid ticket alone, and rounds up the next" {
  tab = open_booth(three_gems([:ruby, :opal, :ruby], mirrors: :twenty_four))
  turn(tab)
  paid = tab.texts(css(".ticket li, .total"))
  tab.click("Buy a tip jar for 25¢")
  expect purse(tab) == "$5.09" and paid.last() == "Paid $5.34"
  expect tab.texts(css(".ticket li, .total")) == paid
  is_fond = saved_booth(tab).next_viewer.favorite is :opal | :ruby
  turn(tab)
  expect foot(tab)[1] == if is_fond { "Paid $2.70" } else { "Paid $2.15" }
  tab.click("Album")
  tab.click("Open peep 1, which paid $5.34")
  expect tab.texts(css("dialog :is(.ticket li, .total)")) == paid
}

test "a jar that's bought in mid-turn, in this tab or another, rounds up that turn's ticket" {
  var booth = three_gems([:ruby, :opal, :ruby], mirrors: :twenty_four)
  _ = booth.show(Tumble { motion: :turn, seed: 1 })
  tab = open_booth(booth)
  buyer = if each(true, false) { tab } else { open_tab("/") }
  tab.click("Turn")
  wait(600ms)
  buyer.click("Buy a tip jar for 25¢")
  wait(2s)
  expect foot(tab)[0].starts_with("Keep the change")
  expect cents_in(purse(tab)) == 509 + tab.texts(css(".ticket li b")).sum(cents_in)
}
