import test_tabs { BrowserTab, TestColor, css, open_tab, wait }
import ../helpers {
  chamber_picture, color_in_chamber, expect_no_save, open_booth, place_in_chamber, purse,
  saved_booth, turn,
}
import ../rules/booth { Booth, booth_of, booth_with }
import ../rules/optics { Mirrors }
import ../rules/point { Point }
import ../rules/samples { gem }

with test_tabs

// How red the chamber is at a point in its own coordinates.
fn redness(tab: BrowserTab, x: F64, y: F64) -> Int { color_in_chamber(tab, Point { x, y }).r }

test "the chamber lights the glass that's in the wedge, and counts it and its mud" {
  // Two gems lie exactly on one another, so half of the glass in view is mud.
  tab = open_booth(booth_of([
    gem(0, :ruby, 0.0, 380.0), gem(11, :opal, 0.0, 380.0), gem(22, :ruby, 0.0, 780.0),
    gem(3, :ruby, 480.0, 300.0),
  ]))

  expect tab.texts(css(".chamber p")) == ["3 of 4 in the wedge", "50% mud"]
  expect redness(tab, 0.0, 780.0) > 200
  expect 70 < redness(tab, 480.0, 300.0) < 110
  expect redness(tab, -480.0, 300.0) < 60
}

test "the lit wedge is as wide as a sector, for each pair of mirrors" {
  set_time_limit(2m)
  mirrors = each(Mirrors.all)
  half = (180.0 / F64(mirrors.sectors)).to_radians()
  (x, y) = (800.0 * half.sin(), 800.0 * half.cos())
  side = each(1.0, -1.0)
  tab = open_booth(booth_of([gem(0, :ruby, side * x, y)], mirrors: mirrors))
  expect redness(tab, side * (x - 40.0), y) > 200
  expect 70 < redness(tab, side * (x + 40.0), y) < 110
}

test "a line crosses the wedge where each ring ends" {
  tab = open_booth(booth_of([gem(0, :ruby, 480.0, 300.0)]))
  for y in [450.0, 750.0] {
    expect redness(tab, 0.0, y) > 150
    expect redness(tab, 0.0, y - 25.0) < 100 and redness(tab, 0.0, y + 25.0) < 100
  }
}

fn tap(tab: BrowserTab, at: Point) {
  place = place_in_chamber(tab, at)
  tab.finger_down(chamber_picture(), place.x, place.y)
  tab.finger_up()
}

// The middles of a new booth's shards.
const slab = Point { x: 250.0, y: 700.0 }
const petal = Point { x: -110.0, y: 300.0 }
const sliver = Point { x: -90.0, y: 640.0 }

fn spare(tab: BrowserTab) -> Text { tab.texts(css(".chamber h2 small")).join("") }

// A grid of pixels over the picture.
fn glimpse(tab: BrowserTab) -> List<TestColor> {
  List.filled_by(16, i => {
    tab.color_at(css(".chamber canvas"), 90.0 + F64(i % 4) * 30.0, 90.0 + F64(i / 4) * 30.0)
  })
}

test "three pins hold a new booth's shards still, until one is set aside" {
  set_time_limit(2m)
  tab = open_booth(booth_with(2200))
  tap(tab, slab)
  expect_no_save(tab, () => {
    tap(tab, petal)
    expect tab.is_visible("You have no pin to spare. Free a pinned shard first.")
  })

  tab.click("Buy a second pin for $2.00")
  wait(1s)
  tab.click("Buy a third pin for $20.00")
  expect purse(tab) == "0¢" and tab.texts(css(".sundry b")) == ["Tip jar", "Clockwork crank"]
  for shard in [petal, sliver] { tap(tab, shard) }
  expect spare(tab) == "0 of 3 pins spare"

  at_rest = glimpse(tab)
  for button in ["Turn", "Nudge"] {
    is_fond = saved_booth(tab).next_viewer.favorite is :green | :amber | :aqua
    tab.click(button)
    wait(500ms)
    expect tab.count(css(".controls.busy")) == 1 and glimpse(tab) == at_rest
    wait(2s)
    expect glimpse(tab) == at_rest and saved_booth(tab).scene() == Booth().scene()
    expect tab.has_text(css(".ticket"), "Seen lately") == (button == "Nudge")
    expect tab.texts(css(".ticket .total strong"))
      == [if button == "Turn" { "16¢" } else if is_fond { "7¢" } else { "5¢" }]
  }

  for button in ["Shards", "Set aside Green slab no. 1", "Put back Green slab no. 1"] {
    tab.click(button)
  }

  expect spare(tab) == "1 of 3 pins spare" and saved_booth(tab).pinned_ids() == [2, 3]
  turn(tab)
  expect glimpse(tab) != at_rest
  expect saved_booth(tab).scene().pieces.map(piece => Booth().scene().pieces.has(piece))
    == [false, true, true]
}

test "a tap pins a shard and another frees it, and the picture and the ledger show which" {
  var booth = Booth()
  tab = open_booth(booth)
  tab.click("Shards")
  marked_rows = css("tbody .name:has([aria-label=Pinned])")
  tap(tab, sliver)
  booth.pin(3)
  expect saved_booth(tab) == booth and tab.texts(marked_rows) == ["Aqua sliver no. 3"]
  expect redness(tab, sliver.x, sliver.y) == 255 and redness(tab, slab.x, slab.y) < 200
  tap(tab, sliver)
  expect saved_booth(tab) == Booth() and tab.count(marked_rows) == 0
  expect redness(tab, sliver.x, sliver.y) < 200
  expect_no_save(tab, () => tap(tab, Point { x: 500.0, y: 200.0 }))
}

test "the keyboard reaches each shard, outlines it, and pins or frees it" {
  tab = open_booth(booth_of([gem(1, :green, 400.0, 520.0), gem(0, :ruby, 400.0, 520.0)]))
  tab.focus("Nudge")
  for (id, button) in [(1, "Pin Green gem no. 1"), (0, "Pin Ruby gem no. 0")] {
    tab.press("tab")
    expect tab.is_focused(button) and redness(tab, 570.0, 520.0) > 200
    tab.press("enter")
    expect saved_booth(tab).pinned_ids() == [id] and tab.attribute(button, "aria-pressed") == "true"
    tab.press("space")
    expect spare(tab) == "1 of 1 pin spare" and tab.attribute(button, "aria-pressed") == "false"
  }

  tab.press("tab")
  expect redness(tab, 570.0, 520.0) < 150
}

test "in mid-turn a shard can't be pinned or freed, but setting it aside frees its pin" {
  var booth = booth_with(200)
  booth.buy(:pin(:second))
  booth.pin(1)
  tab = open_booth(booth)
  tab.click("Shards")
  tab.click("Turn")
  wait(400ms)
  if each(true, false) { tap(tab, slab) } else { tab.press_in("Pin Amber petal no. 2", "enter") }
  expect tab.is_visible("Wait for the tube to stop before you pin or free a shard.")
  expect saved_booth(tab) == booth
  tab.click("Set aside Green slab no. 1")
  expect tab.count(css(".controls.busy")) == 1 and spare(tab) == "2 of 2 pins spare"
}

test "two tabs share one pin, and a turn in one doesn't move a shard that the other has pinned" {
  first = open_booth(Booth())
  second = open_tab("/")
  first.click("Turn")
  second.press_in("Pin Green slab no. 1", "enter")
  wait(2s)
  first.press_in("Pin Amber petal no. 2", "enter")
  booth = saved_booth(first)
  expect booth.peep_count == 1 and booth.pinned_ids() == [1]
  expect booth.shards[0].piece == Booth().shards[0].piece
}
