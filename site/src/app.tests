// Tests of the whole page at once. Those of one part are beside that part.
import test_tabs { BrowserTab, css, wait }
import ./booths { grown_booth, three_gems }
import ./helpers { open_booth, purse, saved_booth }
import ./rules/booth { booth_of, booth_with }
import ./rules/samples { gem }
import ./rules/tumble { Tumble }

with test_tabs

test "no shopping, pruning or reload makes a repeat fresh, or costs the booth its standing" {
  set_time_limit(2m)
  var booth = booth_of([gem(0, :ruby, 0.0, 760.0), gem(1, :green, 500.0, 250.0)])
  _ = booth.show(Tumble { motion: :nudge, seed: 1 })
  tab = open_booth(booth)
  for step in [
    "Fit 8 reflections", "Fit 6 reflections", "Buy Aqua petal for 20¢", "Shards",
    "Set aside Aqua petal no. 100", "Sell Aqua petal no. 100", "Set aside Green gem no. 1",
    "Put back Green gem no. 1",
  ] {
    tab.click(step)
    wait(1s)
  }

  tab.reload()
  expect purse(tab) == "44¢" and tab.texts(css(".renown b")) == ["Sideshow"]
  tab.click("Nudge")
  wait(1200ms)
  expect tab.texts(css(".ticket li")).last()?.starts_with("Seen lately pays 1/2") == true
  tab.click("Album")
  expect tab.texts(css(".gallery li small")) == ["Peep no. 1", "Peep no. 2"]
}

test "every part of the counter fits a phone, a tablet and a laptop" {
  set_time_limit(2m)
  tab = open_booth(grown_booth([:cobalt, :violet, :ruby], :twenty_four, :arc, 30))
  for width in [360, 820, 1280] {
    tab.resize(width, 800)
    for part in ["Shards", "Commissions", "Album", "Shop"] {
      tab.click(part)
      expect not tab.overflows_horizontally(css(".marquee, .counter, .ticket, .records, .tile"))
      expect not tab.overflows_horizontally(css("[role=tablist], .offer"))
      box = tab.bounding_box(css(".counter"))
      expect box.x + box.width <= F64(width)
      expect not box.overlaps(tab.bounding_box(css(".barrel")))
    }
  }
}

test "the chamber covers neither the title nor a warning, and the purse stays in the window" {
  tab = open_booth(three_gems([:ruby, :opal, :ruby], filled: 10))
  if each(true, false) { tab.store(:local, "booth", "unreadable") }
  for width in [1130, 1248, 1920] {
    tab.resize(width, 800)
    chamber = tab.bounding_box(css(".chamber"))
    expect not tab.bounding_boxes(css(".marquee > *, .alert")).any(box => box.overlaps(chamber))
    expect not tab.overflows_horizontally(css(".marquee"))
  }
}

test "a dialog opens at its top, however small the window is" {
  set_time_limit(2m)
  (width, height) = each((360, 640), (740, 360), (1280, 400))
  tab = open_booth(grown_booth([:rose, :cobalt, :violet, :opal, :ruby], :eight, :arc, 20))
  tab.resize(width, height)
  tab.click("How to play")
  expect_dialog_at_its_top(tab)
  tab.click("Back to the booth")
  tab.click("Album")
  tab.click(css(".gallery li:first-child button"))
  expect_dialog_at_its_top(tab)
}

fn expect_dialog_at_its_top(tab: BrowserTab) {
  wait(1s)
  top = tab.bounding_box(css("dialog")).y
  expect tab.bounding_boxes(css("dialog *")).all(part => part.y >= top)
}

test "no run of random clicks and keys breaks the page" {
  set_time_limit(3m)
  tab = open_booth(booth_with(20_000))
  tab.run_random_steps(60)
  expect saved_booth(tab).scene().pieces.size > 0
}
