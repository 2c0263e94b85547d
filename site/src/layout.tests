// A peep never moves a button of the shop or of Shards.
import test_tabs { BrowserTab, css, wait }
import ./helpers {
  busy_booth, middle_of, open_booth, press_at, saved_booth, three_gems, with_clockwork, with_jar,
}
import ./rules/booth { Booth }
import ./rules/glass { Glass }

with test_tabs

// Nothing here depends on the tumble being drawn, which is what takes the time.
fn open_window(booth: Booth, width: Int, height: Int) -> BrowserTab {
  tab = open_booth(booth)
  tab.set_reduced_motion(true)
  tab.resize(width, height)
  tab
}

// Scrolls the page until the target's top is this far down the window, or as near as it can be.
fn scroll_to(tab: BrowserTab, target: Str, top: F64) {
  // The wheel is turned over something that can't scroll, which has to be brought into view first.
  tabs = css("[role=tablist]")
  tab.hover(tabs)
  tab.scroll_by(tabs, 0.0, tab.bounding_box(target).y - top)
}

// The target has to stay put through some peeps. This returns just after the last one is paid.
fn expect_to_stay_put(tab: BrowserTab, target: Str, peeps: Int) {
  spot = middle_of(tab, target)
  for _ in 0..peeps {
    number = css(".takings header small")
    shown = tab.texts(number)
    while tab.texts(number) == shown { wait(200ms) }
    now = middle_of(tab, target)
    expect (now.x - spot.x).abs() <= 1.0 and (now.y - spot.y).abs() <= 1.0
  }
}

const rose_tile = "Buy Rose petal for $1.60"

test "a tile stays put as the first tickets come, by clockwork or by hand" {
  set_time_limit(2m)
  (width, height, start) = each((820, 1180, "Clockwork"), (820, 1180, "Turn"), (390, 844, "Turn"))
  booth = with_clockwork(with_jar(three_gems([:green, :aqua, :amber], mirrors: :eight)))
  tab = open_window(booth, width, height)
  for paid in ["Paid 20¢", "Paid 10¢"] {
    if not tab.is_checked("Clockwork") { tab.click(start) }
    scroll_to(tab, rose_tile, 600.0)
    expect_to_stay_put(tab, rose_tile, 1)
    expect tab.texts(css(".total")) == [paid]
  }
}

test "at the foot of the page, a click that's aimed at the opal's Sell sells the opal" {
  set_time_limit(3m)
  (width, height) = each((1280, 800), (1100, 800), (820, 1180))
  tab = open_window(busy_booth(), width, height)
  for button in ["Clockwork", "Shards"] { tab.click(button) }
  wait(4s)
  scroll_to(tab, css(".drawer"), 0.0)
  spot = middle_of(tab, "Sell Opal slab no. 11")
  expect_to_stay_put(tab, "Sell Opal slab no. 11", 20)
  wait(200ms)
  before = saved_booth(tab).purse
  press_at(tab, spot, :mouse)
  expect saved_booth(tab).purse == before + 1800
  expect tab.texts(css(".drawer .name")) == ["Violet petal no. 10", "Ruby gem no. 12"]
}

test "with a ticket's total just off a phone's screen, a tap that's aimed at the amber buys it" {
  set_time_limit(3m)
  amber_tile = "Buy Amber petal for 20¢"
  tab = open_window(busy_booth(), 390, 844)
  tab.click("Clockwork")
  wait(4s)
  scroll_to(tab, css(".total"), -10.0)
  expect (tab.bounding_box(css(".total")).y + 10.0).abs() <= 1.0
  spot = middle_of(tab, amber_tile)
  expect_to_stay_put(tab, amber_tile, 10)
  before = saved_booth(tab).purse
  press_at(tab, spot, :finger)
  after = saved_booth(tab)
  expect after.purse == before - 20
  expect after.shards.last()?.piece.glass == Glass { color: :amber, cut: :petal }
}
