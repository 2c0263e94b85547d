// A double click or tap that closes a dialog does just what a single one does.
import test_tabs { BrowserTab, css, wait }
import ./booths { grown_booth, three_gems, winning_booth }
import ./helpers { Hand, expect_no_save, middle_of, open_booth, press_at, purse, saved_booth, turn }
import ./rules/booth { Booth, with_purse }
import ./rules/point { Point }
import ./rules/tumble { Tumble }

with test_tabs

fn press_twice(tab: BrowserTab, spot: Point, hand: Hand, gap: Duration) {
  press_at(tab, spot, hand)
  wait(gap)
  press_at(tab, spot, hand)
}

// Opens the album's one page, and returns a spot just above it where the glass shows behind.
fn open_page_over_glass(tab: BrowserTab) -> Point {
  for button in ["Album", css(".gallery li button")] { tab.click(button) }
  wait(1s)
  spot = Point { x: middle_of(tab, css(".barrel")).x, y: tab.bounding_box(css("dialog")).y - 10.0 }
  expect spot.y > tab.bounding_box(css(".barrel")).y
  spot
}

test "closing an album's page with a double click over the glass doesn't turn the tube" {
  set_time_limit(2m)
  tab = open_booth(grown_booth([:rose, :lemon], :six, :candle, 1))
  tab.resize(1440, 900)
  spot = open_page_over_glass(tab)
  expect_no_save(tab, () => press_twice(tab, spot, :mouse, 150ms))
  expect tab.count(css("dialog")) == 0
  press_at(tab, spot, :mouse)
  wait(2s)
  expect tab.is_visible("Peep no. 2")
}

test "a click 35 pixels from the one that closed a dialog is dropped, and one at 45 isn't" {
  set_time_limit(2m)
  (pixels, peeps) = each((35.0, 1), (45.0, 2))
  tab = open_booth(booth_for(:album_page))
  tab.resize(1440, 900)
  spot = open_page_over_glass(tab)
  press_at(tab, spot, :mouse)
  wait(300ms)
  press_at(tab, spot + Point { x: pixels }, :mouse)
  wait(3s)
  expect tab.count(css("dialog")) == 0 and saved_booth(tab).peep_count == peeps
}

test "a double click on Pack up the booth leaves it new" {
  set_time_limit(2m)
  tab = open_booth(grown_booth([:rose, :lemon], :six, :candle, 2))
  tab.resize(1440, 900)
  for button in ["How to play", "Start over"] { tab.click(button) }
  wait(1s)
  press_twice(tab, middle_of(tab, "Pack up the booth"), :mouse, 150ms)
  wait(3s)
  expect saved_booth(tab) == Booth() and purse(tab) == "0¢"
}

test "a double click on Keep the booth open leaves the winning view as it is" {
  set_time_limit(2m)
  tab = open_booth(winning_booth())
  tab.resize(1440, 900)
  turn(tab)
  wait(2s)
  press_twice(tab, middle_of(tab, "Keep the booth open"), :mouse, 150ms)
  wait(3s)
  expect tab.count(css("dialog")) == 0
  expect saved_booth(tab).peep_count == 1 and purse(tab) == "$23.86"
}

// The buttons that open each dialog, and then the one that closes it.
table way_through(dialog: Dialog) -> List<Text> {
  :help       => ["How to play", "Back to the booth"]
  :no         => ["How to play", "Start over", "Cancel"]
  :yes        => ["How to play", "Start over", "Pack up the booth"]
  :album_page => ["Album", "Open peep 1, which paid 13¢", "Close"]
  :commission => ["Commissions", "Open the Farmer commission, which paid 30¢", "Close"]
  :prize      => ["Nudge", "Keep the booth open"]
}

type Dialog = help | no | yes | album_page | commission | prize

fn booth_for(dialog: Dialog) -> Booth {
  if dialog == :prize { return winning_booth() }
  var booth = three_gems([:green, :aqua, :amber])
  _ = booth.show(Tumble { motion: :turn, seed: 1 })
  with_purse(booth, 10_000)
}

// The first press has to close a dialog. The second, which is late and a little off its mark, has
// to leave the screen and the saved game as the first one did.
fn expect_double_to_be_single(tab: BrowserTab, spot: Point, hand: Hand) {
  dialogs = tab.count(css("dialog"))
  press_at(tab, spot, hand)
  wait(500ms)
  expect tab.count(css("dialog")) < dialogs
  shown = tab.screen()
  expect_no_save(tab, () => press_at(tab, spot + Point { x: 4.0, y: -4.0 }, hand))
  expect tab.screen() == shown
}

test "a double click or tap on any dialog's way out does just what a single one does" {
  set_time_limit(2m)
  dialog = each(Dialog.all)
  (width, height, hand) = each((1440, 900, Hand.mouse), (390, 664, Hand.finger))
  tab = open_booth(booth_for(dialog))
  tab.resize(width, height)
  buttons = way_through(dialog)
  exit = buttons[buttons.size - 1]
  for button in buttons[..buttons.size - 1] { tab.click(button) }
  wait(8s)
  tab.hover(exit)
  expect_double_to_be_single(tab, middle_of(tab, exit), hand)
}

test "a double click or tap outside a dialog only closes it, whatever is behind it" {
  set_time_limit(2m)
  hand = each(Hand.mouse, Hand.finger)
  tab = open_booth(booth_for(:help))
  tab.resize(2560, 1440)
  for behind in [
    css(".barrel"),
    "Pin Green gem no. 1",
    "Sound",
    "Shards",
    "Buy Aqua petal for 20¢",
  ] {
    box = tab.bounding_box(behind)
    tab.press("?")
    wait(1s)
    expect_double_to_be_single(tab, Point { x: box.x + box.width / 2.0, y: box.y + 12.0 }, hand)
  }
}

test "a double click or tap that opens a dialog leaves it open" {
  set_time_limit(2m)
  dialog = each(Dialog.help, Dialog.no, Dialog.album_page)
  hand = each(Hand.mouse, Hand.finger)
  tab = open_booth(booth_for(dialog))
  buttons = way_through(dialog)
  opener = buttons[buttons.size - 2]
  for button in buttons[..buttons.size - 2] { tab.click(button) }
  wait(1s)
  dialogs = tab.count(css("dialog"))
  expect_no_save(tab, () => press_twice(tab, middle_of(tab, opener), hand, 500ms))
  expect tab.count(css("dialog")) == dialogs + 1
}

test "after a dialog closes, keys and other places work at once, and that place a second later" {
  set_time_limit(2m)
  next = each("key", "elsewhere", "later")
  tab = open_booth(booth_for(:prize))
  tab.resize(1440, 900)
  turn(tab)
  wait(2s)
  spot = middle_of(tab, "Keep the booth open")
  press_twice(tab, spot, :mouse, 100ms)
  match next {
    "key" => tab.press_in("Turn", "enter")
    "elsewhere" => tab.click("Turn")
    else => {
      wait(900ms)
      press_at(tab, spot, :mouse)
    }
  }

  wait(2s)
  expect saved_booth(tab).peep_count == 2
}

test "an interrupted touch doesn't count as the first half of a double tap" {
  tab = open_booth(booth_for(:help))
  tab.resize(2560, 1440)
  spot = middle_of(tab, "Sound")
  tab.finger_down("Sound", 10.0, 10.0)
  tab.cancel_touch()
  tab.press("?")
  wait(1s)
  press_at(tab, spot, :finger)
  expect tab.count(css("dialog")) == 0
}
