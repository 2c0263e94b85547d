import json
import test_tabs { BrowserTab, css, role, wait }
import ../booths { grown_booth }
import ../helpers { expect_no_save, open_booth, turn }
import ../rules/booth { Booth, booth_of }
import ../rules/samples { gem }
import ../rules/tumble { Tumble }

with test_tabs

test "the album starts empty, and takes the first peep" {
  tab = open_booth(Booth())
  tab.click("Album")
  expect tab.has_text(css(".gallery"), "Your 9 best-paying views will be kept here.")
  turn(tab)
  expect tab.texts(css(".gallery li b")) == tab.texts(css(".total strong"))
}

test "the album lists the nine best payments, best first" {
  var booth = grown_booth([:rose, :cobalt, :violet], :eight, :oil, 0), paid = List<Int>()
  for seed in 0..25 { paid.push(booth.show(Tumble { motion: :turn, seed }).paid()) }
  tab = open_booth(booth)
  tab.click("Album")
  expect tab.texts(css(".gallery li b")) == paid.sorted().reversed()[..9].map(money)
}

// The only peep is of a ruby, which has been put in the drawer since.
fn open_old_ruby() -> BrowserTab {
  var booth = booth_of([gem(0, :ruby, 0.0, 760.0), gem(1, :green, 500.0, 250.0)])
  _ = booth.show(Tumble { motion: :nudge, seed: 1 })
  booth.set_aside(0)
  tab = open_booth(booth)
  tab.click("Album")
  tab.click("Open peep 1, which paid 54¢")
  tab
}

test "an album's page shows its view and ticket as they were, whatever the chamber holds now" {
  tab = open_old_ruby()
  expect tab.texts(css("dialog .ticket li b")) == ["1¢", "42¢", "11¢"]
  picture = role(:img, "Peep 1 at full size")
  radius = tab.bounding_box(picture).width / 2.0
  expect tab.color_at(picture, radius * 1.76, radius).r > 150
  tab.press("escape")
  expect tab.count(css("dialog")) == 0
}

test "an open page stays open when its peep leaves the album" {
  tab = open_old_ruby()
  tab.store(:local, "booth", json.encode(grown_booth([:ruby], :six, :candle, 0)))
  expect tab.count(css(".gallery li button")) == 0
  expect tab.texts(css("dialog .total")) == ["Paid 54¢"]
}

test "a print is saved as a PNG" {
  set_time_limit(2m)
  tab = open_old_ruby()
  tab.click("Save a print")

  // The browser encodes the picture in real time, which a wait on the page's clock doesn't cover.
  while tab.downloads().is_empty() { wait(100ms) }
  print = tab.downloads()[0]
  expect print.name == "peep-1.png" and print.body[1..4] == "PNG".bytes
  expect print.body.be32(16) == 1600
}

test "opening an album's page, saving a print and closing it leave the saved game as it was" {
  set_time_limit(2m)
  tab = open_booth(grown_booth([:ruby], :six, :candle, 3))
  expect_no_save(tab, () => {
    tab.click("Album")
    tab.click(css(".gallery li:first-child button"))
    tab.click("Save a print")
    while tab.downloads().is_empty() { wait(100ms) }
    tab.click("Close")
  })

  expect tab.count(css("dialog")) == 0
}

test "each thumbnail is of its own view" {
  var booth = booth_of([gem(0, :ruby, 0.0, 520.0), gem(1, :green, 0.0, 520.0)])
  booth.set_aside(1)
  _ = booth.show(Tumble { motion: :nudge, seed: 1 })
  booth.put_back(1)
  booth.set_aside(0)
  _ = booth.show(Tumble { motion: :nudge, seed: 2 })
  tab = open_booth(booth)
  tab.click("Album")
  radius = tab.bounding_box(role(:img, "Peep 1")).width / 2.0
  ruby = tab.color_at(role(:img, "Peep 1"), radius * 1.52, radius)
  green = tab.color_at(role(:img, "Peep 2"), radius * 1.52, radius)
  expect ruby.r > ruby.g + 80 and green.g > green.r + 80
}

// A test can't read a text's color, but a style that reaches into the ticket shows in its sizes.
test "the ticket on an album's page is set just like the one that was handed over" {
  tab = open_old_ruby()
  expect sizes_in(tab, "dialog .ticket") == sizes_in(tab, ".takings .ticket")
}

fn sizes_in(tab: BrowserTab, selector: Str) -> List<(F64, F64)> {
  tab.bounding_boxes(css("{selector} *")).map(box => (box.width, box.height))
}
