import test_tabs { BrowserTab, css, wait }
import ../booths { winning_booth }
import ../helpers {
  Hand, drag_across, expect_no_save, middle_of, nudge, open_booth, press_at, saved_booth,
}
import ../keys
import ../rules/booth { Booth, booth_of }
import ../rules/point { Point }
import ../rules/samples { gem }

with test_tabs

test "a new booth is told what to aim for" {
  tab = open_booth(Booth())
  expect tab.texts(css(".renown")) == ["Curiosity Next: Sideshow, for a 25¢ peep"]
}

test "a good peep raises the booth's standing, and a poorer one doesn't lower it" {
  tab = open_booth(booth_of([gem(0, :ruby, 0.0, 760.0), gem(1, :green, 500.0, 250.0)]))
  nudge(tab)
  expect tab.is_visible("Word gets round. Your standing rises to Sideshow.")
  expect tab.is_visible("Best yet")
  tab.click("Shards")
  tab.click("Set aside Ruby gem no. 0")
  expect tab.count(css(".coin")) == 0
  nudge(tab)
  expect tab.texts(css(".renown")) == ["Sideshow Next: Crowd-pleaser, for a $1.00 peep"]
  expect not tab.is_visible("Best yet")
  expect tab.value(css("progress")) == "{saved_booth(tab).album.peeps[0].paid()}"
  expect tab.attribute(css("progress"), "max") == "100"
}

test "the prize is given once, and the game goes on" {
  tab = open_booth(winning_booth())
  nudge(tab)
  tab.press("space")
  expect tab.has_text(css("dialog"), "on peep no. 1")
  wait(1s)
  tab.click("Keep the booth open")
  nudge(tab)
  expect tab.count(css("dialog")) == 0 and tab.texts(css(".renown b")) == ["Best in Fair"]
}

test "taking the prize leaves the saved game as the winning peep left it" {
  set_time_limit(2m)
  is_escape = each(false, true)
  tab = open_booth(winning_booth())
  nudge(tab)
  won = saved_booth(tab)
  winner = won.last_peep else panic("nobody has paid")
  expect won.memory.patterns == [winner.pattern] and won.album.peeps == [winner]
  expect tab.has_text(css("dialog"), "on peep no. 1")
  expect_no_save(tab, () => {
    for command in keys.commands { tab.press(command.keys) }
    wait(1s)
    if is_escape { tab.press("escape") } else { tab.click("Keep the booth open") }
  })

  expect tab.count(css("dialog")) == 0 and tab.texts(css(".lately small")) == ["24"]
}

test "a prize that interrupts a drag doesn't leave the tube following the pointer" {
  tab = open_booth(winning_booth())
  tab.click("Nudge")
  drag_across(tab, 580.0, from: 20.0)
  wait(2s)
  tab.pointer_up()
  tab.click("Keep the booth open")
  tab.point_at(css(".barrel"), 100.0, 250.0)
  tab.point_at(css(".barrel"), 300.0, 250.0)
  wait(3s)
  expect saved_booth(tab).peep_count == 1 and tab.count(css(".controls.busy")) == 0
}

// This returns within a twentieth of a second of the prize's appearing.
fn wait_for_prize(tab: BrowserTab) {
  while tab.count(css(".prize")) == 0 { wait(50ms) }
}

test "the next press of Turn or Nudge doesn't dismiss the prize" {
  set_time_limit(2m)
  (width, height, button, hand) =
    each((390, 664, "Turn", Hand.finger), (1366, 768, "Nudge", Hand.mouse))
  tab = open_booth(winning_booth())
  tab.resize(width, height)
  spot = middle_of(tab, button)
  press_at(tab, spot, hand)
  wait_for_prize(tab)
  wait(150ms)
  press_at(tab, spot, hand)
  wait(2s)
  expect tab.count(css(".prize")) == 1
  press_at(tab, middle_of(tab, "Keep the booth open"), hand)
  expect tab.count(css(".prize")) == 0
}

fn open_prize() -> BrowserTab {
  tab = open_booth(winning_booth())
  tab.click("Nudge")
  wait_for_prize(tab)
  tab
}

test "no press closes the prize in its first second, or lets Space close it, and then one does" {
  set_time_limit(2m)
  hand = each(Hand.mouse, Hand.finger)
  tab = open_prize()
  for _ in 0..4 {
    for spot in [
      Point { x: 5.0, y: 400.0 },
      middle_of(tab, css(".prize .picture")),
      middle_of(tab, "Keep the booth open"),
    ] {
      press_at(tab, spot, hand)
      expect tab.count(css(".prize")) == 1
    }

    tab.press("space")
    wait(300ms)
  }

  press_at(tab, middle_of(tab, "Keep the booth open"), hand)
  expect tab.count(css(".prize")) == 0 and saved_booth(tab).peep_count == 1
}

test "the keys close the prize even in its first second" {
  set_time_limit(2m)
  key = each("escape", "enter", "space")
  tab = open_prize()
  tab.press("tab")
  tab.press(key)
  expect tab.count(css(".prize")) == 0
}
