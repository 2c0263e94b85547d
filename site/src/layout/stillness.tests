// A peep never moves a button of the shop or of Shards.
import json
import random
import test_tabs { BrowserTab, css, role, wait }
import ../booths { busy_booth, full_booth, three_gems, winning_booth }
import ../helpers { middle_of, open_booth, open_window, press_at, saved_booth, turn }
import ../rules/booth { Booth, with_clockwork, with_jar, with_purse }
import ../rules/glass { Glass }
import ../rules/samples { forge }
import ../rules/tumble { Tumble }

with test_tabs

// Scrolls the page until the target's top is this far down the window, or as near as it can be.
fn scroll_to(tab: BrowserTab, target: Str, top: F64) {
  // The wheel is turned over something that can't scroll, which has to be brought into view first.
  tabs = css("[role=tablist]")
  tab.hover(tabs)
  tab.scroll_by(tabs, 0.0, tab.bounding_box(target).y - top)
}

// The target has to stay put through some peeps. This returns just after the last one is paid.
fn expect_to_stay_put(tab: BrowserTab, target: Str, peeps: Int) {
  spot = middle_of(tab, target)
  for _ in 0..peeps {
    number = css(".takings header small")
    shown = tab.texts(number)
    while tab.texts(number) == shown { wait(200ms) }
    now = middle_of(tab, target)
    expect (now.x - spot.x).abs() <= 1.0 and (now.y - spot.y).abs() <= 1.0
  }
}

const rose_tile = "Buy Rose petal for $1.60"

test "a tile stays put as the first tickets come, by clockwork or by hand" {
  set_time_limit(2m)
  (width, height, start) = each((820, 1180, "Clockwork"), (820, 1180, "Turn"), (390, 844, "Turn"))
  booth = with_clockwork(with_jar(three_gems([:green, :aqua, :amber], mirrors: :eight)))
  tab = open_window(booth, width, height)
  for paid in ["Paid 20¢", "Paid 10¢"] {
    if not tab.is_checked("Clockwork") { tab.click(start) }
    scroll_to(tab, rose_tile, 600.0)
    expect_to_stay_put(tab, rose_tile, 1)
    expect tab.texts(css(".total")) == [paid]
  }
}

test "at the foot of the page, a click that's aimed at the opal's Sell sells the opal" {
  set_time_limit(3m)
  (width, height) = each((1280, 800), (1100, 800), (820, 1180))
  tab = open_window(busy_booth(), width, height)
  for button in ["Clockwork", "Shards"] { tab.click(button) }
  wait(4s)
  scroll_to(tab, css(".drawer"), 0.0)
  spot = middle_of(tab, "Sell Opal slab no. 11")
  expect_to_stay_put(tab, "Sell Opal slab no. 11", 20)
  wait(200ms)
  before = saved_booth(tab).purse
  press_at(tab, spot, :mouse)
  expect saved_booth(tab).purse == before + 1800
  expect tab.texts(css(".drawer .name")) == ["Violet petal no. 10", "Ruby gem no. 12"]
}

test "with a ticket's total just off a phone's screen, a tap that's aimed at the amber buys it" {
  set_time_limit(3m)
  amber_tile = "Buy Amber petal for 20¢"
  tab = open_window(busy_booth(), 390, 844)
  tab.click("Clockwork")
  wait(4s)
  scroll_to(tab, css(".total"), -10.0)
  expect (tab.bounding_box(css(".total")).y + 10.0).abs() <= 1.0
  spot = middle_of(tab, amber_tile)
  expect_to_stay_put(tab, amber_tile, 10)
  before = saved_booth(tab).purse
  press_at(tab, spot, :finger)
  after = saved_booth(tab)
  expect after.purse == before - 20
  expect after.shards.last()?.piece.glass == Glass { color: :amber, cut: :petal }
}

// Every button of the open part of the counter has to stay put through these steps.
fn expect_no_move(tab: BrowserTab, steps: fn()) {
  buttons = css(".counter button")
  (names, boxes) = (tab.texts(css(".counter .name")), tab.bounding_boxes(buttons))
  steps()
  expect tab.texts(css(".counter .name")) == names
  for i, now in tab.bounding_boxes(buttons) {
    expect (now.x - boxes[i].x).abs() <= 1.0 and (now.y - boxes[i].y).abs() <= 1.0
    expect (now.width - boxes[i].width).abs() <= 1.0 and (now.height - boxes[i].height).abs() <= 1.0
  }
}

// A booth as it is at first, and then after each of some peeps.
fn run_of(take booth: Booth, peeps: Int) -> List<Text> {
  var saves: List<Text> = [json.encode(booth)]
  for seed in 0..peeps {
    _ = booth.show(Tumble { motion: :turn, seed })
    saves.push(json.encode(booth))
  }

  saves
}

// Between them, these change all that a peep can: the ticket, slips and notes, the standing, the
// rosette, the length of the purse, the queue, the patterns seen lately and the ledger's figures.
fn eventful_runs() -> List<List<Text>> {
  [
    run_of(three_gems([:lemon, :amber, :aqua], mirrors: :eight), 2),
    run_of(three_gems([:lemon, :amber, :aqua], mirrors: :eight, filled: 1), 1),
    run_of(three_gems([:green, :aqua, :amber], mirrors: :twelve), 1),
    run_of(three_gems([:ruby, :opal, :ruby], mirrors: :twenty_four, filled: 9), 1),
    run_of(with_purse(three_gems([:ruby, :opal, :ruby], mirrors: :twenty_four), 999_999), 1),
    run_of(winning_booth(), 1),
    run_of(busy_booth(), 12),
  ]
}

test "no peep moves any button of the shop or of Shards, in any window and at any scroll" {
  set_time_limit(3m)

  // These include both sides of the widths at which the counter changes its place.
  width = each(320, 390, 704, 705, 820, 1120, 1121, 1280)
  var rng = random.new(width)
  tab = open_window(Booth(), width, 560 + rng.below(600))
  for part in ["Shop", "Shards"] {
    tab.click(part)
    for saves in eventful_runs() {
      tab.store(:local, "booth", saves[0])
      for save in saves[1..] {
        // A third of the time it's at the top, where a browser makes up for nothing that moves, and
        // a third of the time it's at the foot, where a shorter page would pull it back.
        page = tab.bounding_box(css(".booth"))
        scroll = F64(rng.below(3000) - 1000) / 1000.0 * page.height
        scroll_to(tab, css(".booth"), -scroll)
        expect_no_move(tab, () => tab.store(:local, "booth", save))
      }
    }
  }
}

test "a peep doesn't rearrange a ledger that has been sorted" {
  set_time_limit(2m)
  column = each("Shard", "Seen", "Mud", "Adds", "Earned")
  saves = run_of(busy_booth(), 4)
  tab = open_window(busy_booth(), 1280, 800)
  tab.click("Shards")
  tab.click(role(:button, column))
  for save in saves[1..] { expect_no_move(tab, () => tab.store(:local, "booth", save)) }
}

test "the shop stays put as a peep ends a warning, or takes the focus off the ticket" {
  set_time_limit(2m)
  width = each(320, 820, 1280)
  tab = open_window(Booth(), width, 800)
  tab.store(:local, "booth", "unreadable")
  expect tab.count(role(:alert)) == 1
  expect_no_move(tab, () => turn(tab))
  expect tab.count(role(:alert)) == 0

  saves = run_of(three_gems([:green, :rose, :ruby], lamp: :arc, spacing: 100.0), 1)
  tab.store(:local, "booth", saves[1])
  tab.click("Overlaps 3 blends")
  tab.store(:local, "booth", forge(saves[1], `"is_pinned":true`, `"is_pinned":false`))
  scroll_to(tab, css(".counter"), 0.0)
  expect_no_move(tab, () => {
    while tab.count(css(".overlaps")) > 0 {
      tab.press("t")
      wait(2s)
    }
  })
}

test "on a phone, the shop stays put as the clockwork brings a slip or a note" {
  booth = three_gems([:lemon, :amber, :aqua], mirrors: :eight)
  tab = open_booth(with_clockwork(booth))
  tab.resize(390, 800)
  for brought in [".slip", ".missed"] {
    tab.press("c")
    top = tab.bounding_box(css(".counter")).y
    wait(4s)
    expect tab.count(css(brought)) == 1 and tab.bounding_box(css(".counter")).y == top
  }
}

test "a full chamber's blends move neither an album's picture nor, by clockwork, a phone's shop" {
  set_time_limit(2m)
  var booth = full_booth(:six, 3)
  expect booth.buy(:clockwork)
  tab = open_booth(booth)
  tab.click("Album")
  tab.click(css(".gallery li:first-child button"))
  tab.click(css("dialog .overlaps button"))
  expect tab.count(css(".blends dd")) > 20
  expect tab.bounding_box(css(".spread > .picture")).y == tab.bounding_box(css("dialog .ticket")).y
  tab.press("escape")

  tab.resize(390, 800)
  tab.click(css(".overlaps button"))
  tab.press("c")
  height = tab.bounding_box(css(".takings")).height
  wait(7s)
  expect tab.is_visible("Peep no. 5") and tab.bounding_box(css(".takings")).height == height
}
