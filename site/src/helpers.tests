// The steps and questions that the page tests share.
import json
import sim { always }
import test_tabs { BrowserTab, css, open_blank_tab, wait }
import ./rules/booth { Booth }
import ./rules/point { Point }

pub fn open_booth(booth: Booth) -> BrowserTab {
  tab = open_blank_tab()
  tab.store(:local, "booth", json.encode(booth))
  tab.visit("/")
  tab.set_frame_rate(5)
  tab
}

pub fn saved_booth(tab: BrowserTab) -> Booth {
  json.decode<Booth>(tab.stored(:local, "booth") else panic("nothing has been saved"))
}

// The saved text has to stay the same all through these steps, and for long enough afterward that a
// turn would have paid.
pub fn expect_no_save(tab: BrowserTab, steps: fn()) {
  saved = tab.stored(:local, "booth") else panic("nothing has been saved")
  always(
    () => tab.stored(:local, "booth") == saved,
    () => {
      steps()
      wait(4s)
    },
  )
}

pub fn turn(tab: BrowserTab) {
  tab.click("Turn")
  wait(2s)
}

pub fn purse(tab: BrowserTab) -> Text { tab.texts(css(".purse strong")).join("") }

// The middle of an element, measured from the window's corner.
pub fn middle_of(tab: BrowserTab, target: Str) -> Point {
  box = tab.bounding_box(target)
  Point { x: box.x + box.width / 2.0, y: box.y + box.height / 2.0 }
}

pub type Hand = mouse | finger

// Clicks or taps a spot of the window, whatever has come to be there.
pub fn press_at(tab: BrowserTab, spot: Point, hand: Hand) {
  // A test has to aim at something that isn't behind a dialog.
  front = match tab.count(css("dialog")) {
    0 => css("html")
    1 => css("dialog")
    else => css("dialog", showing: "Start over?")
  }

  corner = tab.bounding_box(front)
  (x, y) = (spot.x - corner.x, spot.y - corner.y)
  match hand {
    :mouse => {
      tab.point_at(front, x, y)
      tab.pointer_down()
      tab.pointer_up()
    }
    :finger => {
      tab.finger_down(front, x, y)
      tab.finger_up()
    }
  }
}
