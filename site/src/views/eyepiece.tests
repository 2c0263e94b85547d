import test_tabs { BrowserTab, TestColor, css, role, wait }
import ../helpers { drag_across, expect_no_save, open_booth, saved_booth }
import ../rules/booth { Booth }
import ../rules/point { Point }

with test_tabs

// A row of pixels across the view.
fn glimpse(tab: BrowserTab) -> List<TestColor> {
  view = role(:img, "The view through the eyepiece")
  List.filled_by(8, i => tab.color_at(view, 40.0 + F64(i) * 25.0, 200.0))
}

test "a click on the glass turns the tube" {
  tab = open_booth(Booth())
  tab.click(css(".barrel"))
  wait(2s)
  expect saved_booth(tab).peep_count == 1
}

test "a right click on the glass doesn't turn the tube" {
  tab = open_booth(Booth())
  expect_no_save(tab, () => tab.right_click(css(".barrel")))
}

test "a drag holds the turn where the hand stops, and it pays once it's let go" {
  tab = open_booth(Booth())
  at_rest = glimpse(tab)
  drag_across(tab, 200.0)
  wait(3s)
  expect glimpse(tab) != at_rest and saved_booth(tab).peep_count == 0
  tab.pointer_up()
  wait(4s)
  expect saved_booth(tab).peep_count == 1
}

test "a hand that keeps going makes turn after turn" {
  tab = open_booth(Booth())
  drag_across(tab, 600.0)
  wait(2s)
  tab.point_at(css(".barrel"), 100.0, 250.0)
  wait(2s)
  expect saved_booth(tab).peep_count == 2
}

test "a touch that's interrupted doesn't leave the tube stuck" {
  tab = open_booth(Booth())
  tab.finger_down(css(".barrel"), 100.0, 250.0)
  tab.finger_move(css(".barrel"), 250.0, 250.0)
  wait(2s)
  expect saved_booth(tab).peep_count == 0
  tab.cancel_touch()
  wait(2s)
  expect saved_booth(tab).peep_count == 1
}

test "with reduced motion, the view stands still until the turn is over" {
  tab = open_booth(Booth())
  tab.set_reduced_motion(true)
  at_rest = glimpse(tab)
  tab.click("Turn")
  wait(1s)
  expect glimpse(tab) == at_rest
  wait(1s)
  expect glimpse(tab) != at_rest
}

// On a phone the glass fills the first screen, so that's where a finger lands to scroll or zoom.
fn open_on_phone() -> BrowserTab {
  tab = open_booth(Booth())
  tab.resize(390, 800)
  tab
}

test "scrolling from the glass leaves the view as it is" {
  tab = open_on_phone()
  top = tab.bounding_box(css(".barrel")).y
  tab.finger_down(css(".barrel"), 180.0, 300.0)
  tab.finger_move(css(".barrel"), 180.0, 150.0)
  tab.finger_up()
  wait(3s)
  expect tab.bounding_box(css(".barrel")).y < top
  expect saved_booth(tab) == Booth()
}

test "a swipe turns the tube if it's sideways, and never if the browser takes it to scroll" {
  set_time_limit(2m)
  tab = open_on_phone()
  var turns = 0
  for degrees in 0..360 by 30 {
    swipe = Point.polar(150.0, F64(degrees).to_radians())
    tab.finger_down(css(".barrel"), 185.0, 185.0)
    tab.finger_move(css(".barrel"), 185.0 + swipe.x, 185.0 + swipe.y)
    tab.finger_up()
    wait(3s)
    if swipe.x.abs() > swipe.y.abs() { turns += 1 }
    expect saved_booth(tab).peep_count == turns
    tab.scroll_by(css(".barrel"), 0.0, -1000.0)
  }
}

test "a pinch doesn't turn the tube, whichever way it goes" {
  (x, y) = each((120.0, 0.0), (0.0, 120.0), (85.0, 85.0))
  tab = open_on_phone()
  tab.finger_down(css(".barrel"), 150.0, 150.0)
  tab.finger_down(css(".barrel"), 190.0, 190.0, finger: 2)
  tab.finger_move(css(".barrel"), 190.0 + x, 190.0 + y, finger: 2)
  tab.finger_up(finger: 2)
  tab.finger_up()
  wait(3s)
  expect saved_booth(tab) == Booth()
}

test "a finger that has started sideways can go on winding the tube downward" {
  tab = open_on_phone()
  tab.finger_down(css(".barrel"), 100.0, 60.0)
  tab.finger_move(css(".barrel"), 260.0, 60.0)
  tab.finger_move(css(".barrel"), 260.0, 300.0)
  wait(3s)
  expect saved_booth(tab).peep_count == 1
}

test "a mouse can drag the glass downward from the start" {
  tab = open_on_phone()
  tab.point_at(css(".barrel"), 185.0, 60.0)
  tab.pointer_down()
  tab.point_at(css(".barrel"), 185.0, 200.0)
  tab.pointer_up()
  wait(3s)
  expect saved_booth(tab).peep_count == 1
}
