import test_tabs { BrowserTab, css, role, wait }
import ../booths { three_gems }
import ../helpers { expect_no_save, open_booth, purse, turn }
import ../rules/booth { booth_with }
import ../rules/glass { Glass }
import ../rules/tumble { Tumble }

with test_tabs

fn offers(tab: BrowserTab) -> List<Text> {
  tab.click("Commissions")
  tab.texts(css(".offer h4"))
}

fn ticked(tab: BrowserTab, offer: Int) -> List<Text> {
  tab.texts(css(".offer:nth-child({offer}) li:has([aria-label=Met] svg)"))
}

test "a new booth is offered three commissions, each as a badge and in words" {
  tab = open_booth(booth_with(2200))
  expect offers(tab) == ["Farmer 30¢", "Sailor $1.00", "Juggler $2.00"]
  expect tab.texts(css(".offer li")) == [
    "6 reflections", "Green heart", "Any middle", "Amber rim", "6 reflections", "Amber heart",
    "Green middle", "Aqua rim", "8 reflections", "Lemon heart", "Any middle", "Aqua rim",
  ]

  // The rim is drawn first, and the heart last.
  expect tab.texts(css(".emblem")) == ["6", "6", "8"]
  for i, fill in ["hsl(31 100% 51%)", "hsl(0 0% 42%)", "hsl(138 72% 40%)"] {
    expect tab.attribute(css(".offer:first-child circle:nth-child({i + 1})"), "fill") == fill
  }
}

test "the parts that the resting view meets are ticked, and a filled commission makes room" {
  tab = open_booth(three_gems([:green, :aqua, :amber]))
  tab.click("Commissions")
  expect ticked(tab, 1) == ["6 reflections", "Green heart", "Any middle", "Amber rim"]
  expect ticked(tab, 2) == ["6 reflections"] and ticked(tab, 3) == ["Any middle"]
  expect purse(tab) == "0¢"
  turn(tab)
  expect offers(tab) == ["Sailor $1.00", "Juggler $2.00", "Beekeeper $3.00"]
  tab.reload()
  expect offers(tab) == ["Sailor $1.00", "Juggler $2.00", "Beekeeper $3.00"]
  expect tab.texts(css(".filled li")) == ["Farmer 30¢"]
}

test "the ticks follow the chamber and not the last peep, and stand still in mid-turn" {
  var booth = three_gems([:green, :aqua, :amber], mirrors: :eight)
  _ = booth.show(Tumble { motion: :turn, seed: 1 })
  booth.fit_mirrors(:six)
  booth.set_aside(3)
  booth.free(1)
  tab = open_booth(booth)
  tab.click("Commissions")
  tab.click("Turn")
  for _ in 0..3 {
    wait(400ms)
    expect ticked(tab, 1) == ["6 reflections", "Green heart", "Any middle"]
  }
}

test "a view that has left the album still opens and prints from both of its commissions" {
  set_time_limit(2m)
  var booth = three_gems([:lemon, :amber, :aqua], mirrors: :eight, filled: 1)
  _ = booth.show(Tumble { motion: :turn, seed: 0 })
  expect booth.buy(:glass(Glass { color: :cobalt, cut: :petal }))
  while booth.album.page_of(1) is not none {
    booth.free(booth.peep_count)
    _ = booth.show(Tumble { motion: :turn, seed: booth.peep_count })
  }

  tab = open_booth(booth)
  expect offers(tab) == ["Sailor $1.00", "Strongman $8.00", "Laundress $15.00"]
  expect_no_save(tab, () => {
    for i, (patron, fee) in [("Juggler", "$2.00"), ("Beekeeper", "$3.00")] {
      tab.click("Open the {patron} commission, which paid {fee}")
      expect tab.texts(css("dialog .total strong")) == ["19¢"]
      expect tab.is_visible(role(:img, "Peep 1 at full size"))
      tab.click("Save a print")
      while tab.downloads().size == i { wait(100ms) }
      expect tab.downloads()[i].name == "peep-1.png"
      tab.click("Close")
      wait(1s)
    }
  })
}

test "the tenth commission earns a lasting rosette, and its fee wins no prize" {
  tab = open_booth(three_gems([:ruby, :opal, :ruby], mirrors: :twenty_four, filled: 9))
  rosette = role(:img, "A rosette, for filling all ten commissions")
  expect offers(tab) == ["Mayor $250.00"] and not tab.is_visible(rosette)
  turn(tab)
  expect purse(tab) == "$255.34" and tab.is_visible(rosette) and offers(tab).is_empty()
  expect tab.is_visible("All ten commissions are filled, and the rosette is yours.")
  expect tab.texts(css(".renown b")) == ["Talk of the town"] and tab.count(css("dialog")) == 0
  turn(tab)
  tab.reload()
  tab.resize(360, 640)
  expect tab.is_visible(rosette) and not tab.overflows_horizontally(css(".marquee"))
}
