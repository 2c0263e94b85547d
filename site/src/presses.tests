// A double click or tap that closes a dialog does just what a single one does.
import test_tabs { BrowserTab, css, wait }
import ./helpers {
  Hand, expect_no_save, grown_booth, middle_of, open_booth, press_at, purse, saved_booth, turn,
  winning_booth,
}
import ./rules/booth { Booth }
import ./rules/point { Point }

with test_tabs

fn press_twice(tab: BrowserTab, spot: Point, hand: Hand, gap: Duration) {
  press_at(tab, spot, hand)
  wait(gap)
  press_at(tab, spot, hand)
}

test "closing an album's page with a double click over the glass doesn't turn the tube" {
  set_time_limit(2m)
  tab = open_booth(grown_booth([:rose, :lemon], :six, :candle, 1))
  tab.resize(1440, 900)
  for button in ["Album", css(".gallery li button")] { tab.click(button) }
  wait(1s)
  spot = Point { x: middle_of(tab, css(".barrel")).x, y: tab.bounding_box(css("dialog")).y - 10.0 }
  expect spot.y > tab.bounding_box(css(".barrel")).y
  expect_no_save(tab, () => press_twice(tab, spot, :mouse, 150ms))
  expect tab.count(css("dialog")) == 0
  press_at(tab, spot, :mouse)
  wait(2s)
  expect tab.is_visible("Peep no. 2")
}

test "a double click on Pack up the booth leaves it new" {
  set_time_limit(2m)
  tab = open_booth(grown_booth([:rose, :lemon], :six, :candle, 2))
  tab.resize(1440, 900)
  for button in ["How to play", "Start over"] { tab.click(button) }
  wait(1s)
  press_twice(tab, middle_of(tab, "Pack up the booth"), :mouse, 150ms)
  wait(3s)
  expect saved_booth(tab) == Booth() and purse(tab) == "0¢"
}

test "a double click on Keep the booth open leaves the winning view as it is" {
  set_time_limit(2m)
  tab = open_booth(winning_booth())
  tab.resize(1440, 900)
  turn(tab)
  wait(2s)
  press_twice(tab, middle_of(tab, "Keep the booth open"), :mouse, 150ms)
  wait(3s)
  expect tab.count(css("dialog")) == 0
  expect saved_booth(tab).peep_count == 1 and purse(tab) == "$23.86"
}
