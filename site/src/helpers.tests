// The steps and questions that the page tests share.
import json
import sim { always }
import test_tabs { BrowserTab, TestColor, css, open_blank_tab, role, wait }
import ./rules/booth { Booth }
import ./rules/point { Point }

pub fn open_booth(booth: Booth) -> BrowserTab { open_save(json.encode(booth)) }

// Opens the page over this saved text, or over none.
pub fn open_save(text: Text?, browser: Str = "tab") -> BrowserTab {
  tab = open_blank_tab(browser: browser)
  tab.store(:local, "booth", text)
  tab.visit("/")
  tab.set_frame_rate(5)
  tab
}

// A window of this size, in which the tumble isn't drawn, since that's what takes the time.
pub fn open_window(booth: Booth, width: Int, height: Int) -> BrowserTab {
  tab = open_booth(booth)
  tab.set_reduced_motion(true)
  tab.resize(width, height)
  tab
}

pub fn saved_booth(tab: BrowserTab) -> Booth {
  json.decode<Booth>(tab.stored(:local, "booth") else panic("nothing has been saved"))
}

// The saved text has to stay the same all through these steps, and for long enough afterward that a
// turn would have paid.
pub fn expect_no_save(tab: BrowserTab, steps: fn()) {
  saved = tab.stored(:local, "booth") else panic("nothing has been saved")
  always(
    () => tab.stored(:local, "booth") == saved,
    () => {
      steps()
      wait(4s)
    },
  )
}

pub fn turn(tab: BrowserTab) {
  tab.click("Turn")
  wait(2s)
}

pub fn nudge(tab: BrowserTab) {
  tab.click("Nudge")
  wait(1200ms)
}

pub fn start_over(tab: BrowserTab) {
  for button in ["How to play", "Start over", "Pack up the booth"] { tab.click(button) }
}

// Grips the glass with the mouse, this far from its left, and drags it sideways without letting go.
pub fn drag_across(tab: BrowserTab, pixels: F64, from: F64 = 100.0) {
  tab.point_at(css(".barrel"), from, 250.0)
  tab.pointer_down()
  tab.point_at(css(".barrel"), from + pixels, 250.0)
}

pub fn purse(tab: BrowserTab) -> Text { tab.texts(css(".purse strong")).join("") }

pub fn warns_of_lost_game(tab: BrowserTab) -> Bool {
  tab.count(role(:alert), showing: "Your saved game couldn't be read") == 1
}

// The middle of an element, measured from the window's corner.
pub fn middle_of(tab: BrowserTab, target: Str) -> Point {
  box = tab.bounding_box(target)
  Point { x: box.x + box.width / 2.0, y: box.y + box.height / 2.0 }
}

// Where a point of the chamber is in its picture, in pixels from the corner. The chamber's middle
// and radius are written out here, so that a slip in the page's own can't move the tests along with
// it.
pub fn place_in_chamber(tab: BrowserTab, at: Point) -> Point {
  radius = tab.bounding_box(chamber_picture()).width / 2.0
  Point { x: 1.0 + at.x / 790.0, y: 1.0 - (at.y - 520.0) / 790.0 } * radius
}

pub fn color_in_chamber(tab: BrowserTab, at: Point) -> TestColor {
  place = place_in_chamber(tab, at)
  tab.color_at(chamber_picture(), place.x, place.y)
}

pub fn chamber_picture() -> Text { role(:img, "The chamber, with the wedge lit") }

pub type Hand = mouse | finger

// Clicks or taps a spot of the window, whatever has come to be there.
pub fn press_at(tab: BrowserTab, spot: Point, hand: Hand) {
  // A test has to aim at something that isn't behind a dialog.
  front = match tab.count(css("dialog")) {
    0 => css("html")
    1 => css("dialog")
    else => css("dialog", showing: "Start over?")
  }

  corner = tab.bounding_box(front)
  (x, y) = (spot.x - corner.x, spot.y - corner.y)
  match hand {
    :mouse => {
      tab.point_at(front, x, y)
      tab.pointer_down()
      tab.pointer_up()
    }
    :finger => {
      tab.finger_down(front, x, y)
      tab.finger_up()
    }
  }
}
