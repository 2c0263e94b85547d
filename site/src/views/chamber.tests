import test_tabs { BrowserTab, css, role }
import ../helpers { booth_of, booth_with, open_booth }
import ../rules/optics { Mirrors }
import ../rules/samples { gem }

with test_tabs

// How red the chamber is at a point in its own coordinates.
fn redness(tab: BrowserTab, x: F64, y: F64) -> Int {
  chamber = role(:img, "The chamber, with the wedge lit")
  radius = tab.bounding_box(chamber).width / 2.0
  tab.color_at(chamber, radius * (1.0 + x / 790.0), radius * (1.0 - (y - 520.0) / 790.0)).r
}

test "the chamber lights the glass that's in the wedge, and counts it and its mud" {
  // Two gems lie exactly on one another, so half of the glass in view is mud.
  tab = open_booth(booth_of([
    gem(0, :ruby, 0.0, 380.0), gem(11, :opal, 0.0, 380.0), gem(22, :ruby, 0.0, 780.0),
    gem(3, :ruby, 480.0, 300.0),
  ]))

  expect tab.texts(css(".chamber p")) == ["3 of 4 in the wedge", "50% mud"]
  expect redness(tab, 0.0, 780.0) > 200
  expect 70 < redness(tab, 480.0, 300.0) < 110
  expect redness(tab, -480.0, 300.0) < 60
}

test "the lit wedge is as wide as a sector, for each pair of mirrors" {
  set_time_limit(2m)
  mirrors = each(Mirrors.all)
  half = (180.0 / F64(mirrors.sectors)).to_radians()
  (x, y) = (800.0 * half.sin(), 800.0 * half.cos())
  side = each(1.0, -1.0)
  tab = open_booth(booth_of([gem(0, :ruby, side * x, y)], mirrors: mirrors))
  expect redness(tab, side * (x - 40.0), y) > 200
  expect 70 < redness(tab, side * (x + 40.0), y) < 110
}

test "a line crosses the wedge where each ring ends" {
  tab = open_booth(booth_of([gem(0, :ruby, 480.0, 300.0)]))
  for y in [450.0, 750.0] {
    expect redness(tab, 0.0, y) > 150
    expect redness(tab, 0.0, y - 25.0) < 100 and redness(tab, 0.0, y + 25.0) < 100
  }
}

test "the picture is at least 260 pixels wide, and inside its panel, in any window" {
  tab = open_booth(booth_with(0))
  for width in [320, 360, 720, 820, 1280] {
    tab.resize(width, 800)
    expect tab.bounding_box(css(".chamber canvas")).width >= 260.0
    expect not tab.overflows_horizontally(css("html, .chamber"))
  }
}

test "on a phone the picture is above the ticket, and fits on the screen with Turn" {
  (width, height) = each((320, 568), (360, 640), (390, 800))
  var booth = booth_with(200)
  booth.buy(:clockwork)
  tab = open_booth(booth)
  tab.resize(width, height)
  picture = css(".chamber canvas")
  unscrolled = tab.bounding_box(picture)
  tab.scroll_by(css(".barrel"), 0.0, (unscrolled.y + unscrolled.height).ceil() - F64(height))

  // The purse stays at the top of the screen, and mustn't cover the button.
  (purse, box) = (tab.bounding_box(css(".marquee")), tab.bounding_box(picture))
  expect purse.y + purse.height <= tab.bounding_box("Turn").y < box.y
  expect box.y + box.height <= min(F64(height), tab.bounding_box(css(".ticket")).y)
}
