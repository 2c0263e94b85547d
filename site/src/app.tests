import json
import test_tabs { BrowserTab, css, role, wait }
import ./booths { grown_booth, three_gems }
import ./helpers { open_booth, purse, saved_booth, turn }
import ./rules/booth { Booth, booth_of, booth_with }
import ./rules/glass { Glass }
import ./rules/samples { forge, gem }
import ./rules/tumble { Tumble }

with test_tabs

test "a turn pays when it comes to rest, and the purse outlasts a reload" {
  tab = open_booth(Booth())
  tab.click("Turn")
  wait(1s)
  expect purse(tab) == "0¢"
  wait(1s)
  paid = saved_booth(tab).purse
  expect paid > 0 and purse(tab) == "{paid}¢"
  tab.reload()
  expect purse(tab) == "{paid}¢"
}

test "pressing again in mid-turn earns nothing more" {
  tab = open_booth(Booth())
  tab.click("Turn")
  tab.click("Turn")
  tab.click("Nudge")
  wait(5s)
  expect saved_booth(tab).peep_count == 1
}

test "a reload in mid-turn leaves the booth as it was" {
  tab = open_booth(Booth())
  tab.click("Turn")
  wait(1s)
  tab.reload()
  wait(2s)
  expect saved_booth(tab) == Booth()
}

test "no shopping, pruning or reload makes a repeat fresh, or costs the booth its standing" {
  set_time_limit(2m)
  var booth = booth_of([gem(0, :ruby, 0.0, 760.0), gem(1, :green, 500.0, 250.0)])
  _ = booth.show(Tumble { motion: :nudge, seed: 1 })
  tab = open_booth(booth)
  for step in [
    "Fit 8 reflections", "Fit 6 reflections", "Buy Aqua petal for 20¢", "Shards",
    "Set aside Aqua petal no. 100", "Sell Aqua petal no. 100", "Set aside Green gem no. 1",
    "Put back Green gem no. 1",
  ] {
    tab.click(step)
    wait(1s)
  }

  tab.reload()
  expect purse(tab) == "44¢" and tab.texts(css(".renown b")) == ["Sideshow"]
  tab.click("Nudge")
  wait(1200ms)
  expect tab.texts(css(".ticket li")).last()?.starts_with("Seen lately pays 1/2") == true
  tab.click("Album")
  expect tab.texts(css(".gallery li small")) == ["Peep no. 1", "Peep no. 2"]
}

// The rules' claims say what each action does, so this checks that a button does that and no more.
test "each button saves just what its one action gives" {
  set_time_limit(2m)
  var booth = booth_with(1000)
  for seed in 0..3 { _ = booth.show(Tumble { motion: :turn, seed }) }
  tab = open_booth(booth)

  booth.buy(:mirrors(:eight))
  expect_click_to_save(tab, "Buy 8 reflections for $1.00", booth)
  booth.fit_mirrors(:six)
  expect_click_to_save(tab, "Fit 6 reflections", booth)
  booth.buy(:lamp(:oil))
  expect_click_to_save(tab, "Buy Oil lamp for $1.40", booth)
  booth.buy(:glass(Glass { color: :rose, cut: :petal }))
  expect_click_to_save(tab, "Buy Rose petal for $1.60", booth)
  booth.buy(:pin(:second))
  expect_click_to_save(tab, "Buy a second pin for $2.00", booth)
  booth.buy(:jar)
  expect_click_to_save(tab, "Buy a tip jar for 25¢", booth)

  expect_click_to_save(tab, "Shards", booth)
  booth.set_aside(1)
  expect_click_to_save(tab, "Set aside Green slab no. 1", booth)
  booth.set_aside(3)
  expect_click_to_save(tab, "Set aside Aqua sliver no. 3", booth)
  booth.sell(3)
  expect_click_to_save(tab, "Sell Aqua sliver no. 3", booth)
  booth.put_back(1)
  expect_click_to_save(tab, "Put back Green slab no. 1", booth)

  for look_around in ["Album", "Sound", "Shop"] { expect_click_to_save(tab, look_around, booth) }
  booth.buy(:clockwork)
  expect_click_to_save(tab, "Buy a clockwork crank for $2.00", booth)
  expect_click_to_save(tab, "Clockwork", booth)
}

fn expect_click_to_save(tab: BrowserTab, button: Str, expected: Booth) {
  tab.click(button)

  // Without a pause, a press on a button that has just moved here is ignored as a double press.
  wait(600ms)
  expect saved_booth(tab) == expected
}

test "the clockwork turns the tube until it's switched off" {
  tab = open_booth(booth_with(200))
  wait(4s)
  expect saved_booth(tab).peep_count == 0 and tab.count(role(:switch)) == 0
  tab.click("Buy a clockwork crank for $2.00")
  expect tab.is_checked("Clockwork") and purse(tab) == "0¢"

  // A rest and a turn take a little over three seconds, so this stops it in its third turn.
  wait(9s)
  expect saved_booth(tab).peep_count == 2
  tab.click("Clockwork")
  wait(6s)
  expect saved_booth(tab).peep_count == 3
}

test "the clockwork earns nothing while the tab is hidden" {
  tab = open_booth(booth_with(200))
  tab.click("Buy a clockwork crank for $2.00")
  tab.hide()
  wait(10m)
  tab.show()
  expect saved_booth(tab).peep_count == 0
  wait(2s)
  expect saved_booth(tab).peep_count == 1
}

test "every part of the counter fits a phone, a tablet and a laptop" {
  set_time_limit(2m)
  tab = open_booth(grown_booth([:cobalt, :violet, :ruby], :twenty_four, :arc, 30))
  for width in [360, 820, 1280] {
    tab.resize(width, 800)
    for part in ["Shards", "Commissions", "Album", "Shop"] {
      tab.click(part)
      expect not tab.overflows_horizontally(css(".marquee, .counter, .ticket, .records, .tile"))
      expect not tab.overflows_horizontally(css("[role=tablist], .offer"))
      box = tab.bounding_box(css(".counter"))
      expect box.x + box.width <= F64(width)
      expect not box.overlaps(tab.bounding_box(css(".barrel")))
    }
  }
}

test "the chamber covers neither the title nor a warning, and the purse stays in the window" {
  tab = open_booth(three_gems([:ruby, :opal, :ruby], filled: 10))
  if each(true, false) { tab.store(:local, "booth", "unreadable") }
  for width in [1130, 1248, 1920] {
    tab.resize(width, 800)
    chamber = tab.bounding_box(css(".chamber"))
    expect not tab.bounding_boxes(css(".marquee > *, .alert")).any(box => box.overlaps(chamber))
    expect not tab.overflows_horizontally(css(".marquee"))
  }
}

test "a dialog opens at its top, however small the window is" {
  set_time_limit(2m)
  (width, height) = each((360, 640), (740, 360), (1280, 400))
  tab = open_booth(grown_booth([:rose, :cobalt, :violet, :opal, :ruby], :eight, :arc, 20))
  tab.resize(width, height)
  tab.click("How to play")
  expect_dialog_at_its_top(tab)
  tab.click("Back to the booth")
  tab.click("Album")
  tab.click(css(".gallery li:first-child button"))
  expect_dialog_at_its_top(tab)
}

fn expect_dialog_at_its_top(tab: BrowserTab) {
  wait(1s)
  top = tab.bounding_box(css("dialog")).y
  expect tab.bounding_boxes(css("dialog *")).all(part => part.y >= top)
}

test "a saved game whose receipt doesn't add up isn't believed" {
  tab = open_booth(grown_booth([:ruby], :six, :candle, 3))
  expect purse(tab) != "0¢"
  forged = forge(tab.stored(:local, "booth") else "", `"total":`, `"total":9`)
  tab.store(:local, "booth", forged)
  tab.reload()
  expect purse(tab) == "0¢" and tab.is_visible("Step right up!")
}

test "the player is told when their saved game can't be read, and it isn't thrown away" {
  tab = open_booth(grown_booth([:ruby], :six, :candle, 3))
  expect not warns_of_lost_game(tab)
  cut_short = (tab.stored(:local, "booth") else "").first_bytes(2000)
  tab.store(:local, "booth", cut_short)
  tab.reload()
  wait(1m)
  expect warns_of_lost_game(tab)
  turn(tab)
  expect not warns_of_lost_game(tab) and tab.stored(:local, "booth.unread") == cut_short
}

test "a save is either played or reported, whatever is wrong with it and whenever it's found" {
  set_time_limit(2m)
  booth = grown_booth([:ruby], :six, :candle, 3)
  saved = json.encode(booth)
  tab = open_booth(booth)
  for text in [
    "",
    "null",
    "[]",
    saved + "}",
    saved + " ",
    forge(saved, "ruby", "garnet"),
    forge(saved, `"total":`, `"total":9`),
    forge(saved, `"id":2`, `"id":1`),
    forge(saved, `"purse":`, `"purse":-`),
    forge(saved, `"purse":`, `"awning":1,"purse":`),
  ] {
    is_readable = json.try_decode<Booth>(text) is not none
    tab.store(:local, "booth", text)
    expect warns_of_lost_game(tab) != is_readable
    tab.reload()
    expect warns_of_lost_game(tab) != is_readable
    expect (purse(tab) == money(booth.purse)) == is_readable
    tab.store(:local, "booth", saved)
    expect not warns_of_lost_game(tab) and purse(tab) == money(booth.purse)
  }
}

// The page wrote this before it had pins or commissions. Its one peep has the farmer's pattern.
const older_save: List<Text> = [
  `{"purse":11,"shards":[{"piece":{"id":1,"glass":{"color":"green","cut":"slab"},`,
  `"at":{"x":235.38453805096057,"y":330.46077931426305},"angle":3.401245851660041},`,
  `"is_in_chamber":true,"record":{"earned":3,"recent":[{"share":3,"gain":2,"bright_area":141,`,
  `"mud_area":0}]}},{"piece":{"id":2,"glass":{"color":"amber","cut":"petal"},`,
  `"at":{"x":241.14113616645105,"y":860.6560172938259},"angle":3.5224744762088203},`,
  `"is_in_chamber":true,"record":{"earned":4,"recent":[{"share":4,"gain":2,"bright_area":201,`,
  `"mud_area":0}]}},{"piece":{"id":3,"glass":{"color":"aqua","cut":"sliver"},`,
  `"at":{"x":-320.501679269578,"y":699.4597063002499},"angle":2.3060464401137377},`,
  `"is_in_chamber":true,"record":{"earned":3,"recent":[{"share":3,"gain":2,"bright_area":118,`,
  `"mud_area":0}]}}],"mirrors":"six","owned_mirrors":["six"],"lamp":"candle",`,
  `"has_clockwork":false,"next_viewer":"strongman","memory":{"patterns":[{"mirrors":"six",`,
  `"heart":"green","middle":"aqua","rim":"amber"}]},"album":{"peeps":[{"number":1,`,
  `"viewer":"farmer","scene":{"pieces":[{"id":1,"glass":{"color":"green","cut":"slab"},`,
  `"at":{"x":235.38453805096057,"y":330.46077931426305},"angle":3.401245851660041},{"id":2,`,
  `"glass":{"color":"amber","cut":"petal"},"at":{"x":241.14113616645105,"y":860.6560172938259},`,
  `"angle":3.5224744762088203},{"id":3,"glass":{"color":"aqua","cut":"sliver"},`,
  `"at":{"x":-320.501679269578,"y":699.4597063002499},"angle":2.3060464401137377}],`,
  `"mirrors":"six","lamp":"candle"},"pattern":{"mirrors":"six","heart":"green","middle":"aqua",`,
  `"rim":"amber"},"receipt":{"lines":[{"reason":"door","cents":1},{"reason":{"clear":"green"},`,
  `"cents":2},{"reason":{"clear":"amber"},"cents":2},{"reason":{"clear":"aqua"},"cents":2},`,
  `{"reason":{"favorite":"green"},"cents":2},{"reason":"fresh","cents":2}],"total":11}}]},`,
  `"last_peep":{"number":1,"viewer":"farmer","scene":{"pieces":[{"id":1,"glass":{"color":"green",`,
  `"cut":"slab"},"at":{"x":235.38453805096057,"y":330.46077931426305},"angle":3.401245851660041},`,
  `{"id":2,"glass":{"color":"amber","cut":"petal"},"at":{"x":241.14113616645105,`,
  `"y":860.6560172938259},"angle":3.5224744762088203},{"id":3,"glass":{"color":"aqua",`,
  `"cut":"sliver"},"at":{"x":-320.501679269578,"y":699.4597063002499},`,
  `"angle":2.3060464401137377}],"mirrors":"six","lamp":"candle"},"pattern":{"mirrors":"six",`,
  `"heart":"green","middle":"aqua","rim":"amber"},"receipt":{"lines":[{"reason":"door",`,
  `"cents":1},{"reason":{"clear":"green"},"cents":2},{"reason":{"clear":"amber"},"cents":2},`,
  `{"reason":{"clear":"aqua"},"cents":2},{"reason":{"favorite":"green"},"cents":2},`,
  `{"reason":"fresh","cents":2}],"total":11}},"peep_count":1,"takings":11,"next_id":4}`,
]

test "an older saved game keeps everything, and has one unused pin and no commission filled" {
  tab = open_booth(Booth())
  tab.store(:local, "booth", older_save.join(""))
  tab.reload()
  expect not warns_of_lost_game(tab) and purse(tab) == "11¢" and tab.is_visible("1 of 1 pin spare")
  expect tab.is_visible(role(:img, "green heart, aqua middle, amber rim, 6 reflections"))
  tab.click("Album")
  expect tab.texts(css(".gallery li b")) == ["11¢"]
  tab.click("Commissions")
  expect tab.texts(css(".offer h4"))[0] == "Farmer 30¢" and tab.count(css(".slip, .missed")) == 0

  var saved_again = json.encode(saved_booth(tab))
  for added in [`"is_pinned":false,`, `"has_jar":false,`, `"pins":1,`, `"orders":{"filled":[]},`] {
    saved_again = forge(saved_again, added, "")
  }

  expect saved_again == older_save.join("")
}

// The rules wrote this before there was a tip jar. Its one peep filled the farmer's commission.
const save_before_jar: List<Text> = [
  `{"purse":38,"shards":[{"piece":{"id":1,"glass":{"color":"green","cut":"gem"},"at":{"x":0,`,
  `"y":350},"angle":0},"is_in_chamber":true,"is_pinned":true,"record":{"earned":3,`,
  `"recent":[{"share":3,"gain":2,"bright_area":162,"mud_area":0}]}},{"piece":{"id":2,`,
  `"glass":{"color":"amber","cut":"gem"},"at":{"x":-105.8053931209514,"y":854.1984220187877},`,
  `"angle":0.332872324184714},"is_in_chamber":true,"is_pinned":false,"record":{"earned":4,`,
  `"recent":[{"share":4,"gain":2,"bright_area":178,"mud_area":0}]}}],"mirrors":"six",`,
  `"owned_mirrors":["six","eight","ten","twelve","sixteen","twenty_four"],"lamp":"candle",`,
  `"has_clockwork":false,"pins":1,"next_viewer":"constable",`,
  `"memory":{"patterns":[{"mirrors":"six","heart":"green","middle":"green","rim":"amber"}]},`,
  `"album":{"peeps":[{"number":1,"viewer":"farmer","scene":{"pieces":[{"id":1,`,
  `"glass":{"color":"green","cut":"gem"},"at":{"x":0,"y":350},"angle":0},{"id":2,`,
  `"glass":{"color":"amber","cut":"gem"},"at":{"x":-105.8053931209514,"y":854.1984220187877},`,
  `"angle":0.332872324184714}],"mirrors":"six","lamp":"candle"},"pattern":{"mirrors":"six",`,
  `"heart":"green","middle":"green","rim":"amber"},"receipt":{"lines":[{"reason":"door",`,
  `"cents":1},{"reason":{"clear":"green"},"cents":2},{"reason":{"clear":"amber"},"cents":2},`,
  `{"reason":{"favorite":"green"},"cents":1},{"reason":"fresh","cents":2}],"total":8}}]},`,
  `"orders":{"filled":[{"commission":"farmer","peep":{"number":1,"viewer":"farmer",`,
  `"scene":{"pieces":[{"id":1,"glass":{"color":"green","cut":"gem"},"at":{"x":0,"y":350},`,
  `"angle":0},{"id":2,"glass":{"color":"amber","cut":"gem"},"at":{"x":-105.8053931209514,`,
  `"y":854.1984220187877},"angle":0.332872324184714}],"mirrors":"six","lamp":"candle"},`,
  `"pattern":{"mirrors":"six","heart":"green","middle":"green","rim":"amber"},`,
  `"receipt":{"lines":[{"reason":"door","cents":1},{"reason":{"clear":"green"},"cents":2},`,
  `{"reason":{"clear":"amber"},"cents":2},{"reason":{"favorite":"green"},"cents":1},`,
  `{"reason":"fresh","cents":2}],"total":8}}}]},"last_peep":{"number":1,"viewer":"farmer",`,
  `"scene":{"pieces":[{"id":1,"glass":{"color":"green","cut":"gem"},"at":{"x":0,"y":350},`,
  `"angle":0},{"id":2,"glass":{"color":"amber","cut":"gem"},"at":{"x":-105.8053931209514,`,
  `"y":854.1984220187877},"angle":0.332872324184714}],"mirrors":"six","lamp":"candle"},`,
  `"pattern":{"mirrors":"six","heart":"green","middle":"green","rim":"amber"},`,
  `"receipt":{"lines":[{"reason":"door","cents":1},{"reason":{"clear":"green"},"cents":2},`,
  `{"reason":{"clear":"amber"},"cents":2},{"reason":{"favorite":"green"},"cents":1},`,
  `{"reason":"fresh","cents":2}],"total":8}},"peep_count":1,"takings":8,"next_id":100}`,
]

test "a game that was saved before the tip jar keeps everything, and has no jar" {
  tab = open_booth(Booth())
  tab.store(:local, "booth", save_before_jar.join(""))
  tab.reload()
  expect not warns_of_lost_game(tab) and purse(tab) == "38¢" and tab.is_visible("0 of 1 pin spare")
  expect not tab.is_disabled("Buy a tip jar for 25¢")
  expect tab.texts(css(".total, .slip li")) == ["Farmer 30¢", "Paid 8¢"]
  tab.click("Album")
  expect tab.texts(css(".gallery li b")) == ["8¢"]
  expect forge(json.encode(saved_booth(tab)), `"has_jar":false,`, "") == save_before_jar.join("")
}

fn warns_of_lost_game(tab: BrowserTab) -> Bool {
  tab.count(role(:alert), showing: "Your saved game couldn't be read") == 1
}

test "the game goes on when nothing more can be saved" {
  tab = open_booth(Booth())
  tab.set_storage_full(true)
  turn(tab)
  turn(tab)
  expect tab.is_visible("Peep no. 2")
}

test "no run of random clicks and keys breaks the page" {
  set_time_limit(3m)
  tab = open_booth(booth_with(20_000))
  tab.run_random_steps(60)
  expect saved_booth(tab).scene().pieces.size > 0
}
