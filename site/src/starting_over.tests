// After a yes, every tab shows a new booth that stands still.
import json
import test_tabs { BrowserTab, css, open_tab, role, wait }
import ./booths { grown_booth, three_gems, winning_booth }
import ./helpers {
  drag_across, expect_no_save, open_booth, open_save, purse, saved_booth, start_over, turn,
}
import ./rules/booth { Booth, booth_with, with_clockwork, with_purse }
import ./rules/samples { forge }

with test_tabs

test "starting over asks first" {
  tab = open_booth(booth_with(500))
  tab.click("How to play")
  tab.click("Start over")
  tab.click("Cancel")
  expect purse(tab) == "$5.00"
}

test "saying no to starting over, by Cancel or by Escape, leaves the saved game as it was" {
  set_time_limit(2m)
  is_escape = each(false, true)
  tab = open_booth(grown_booth([:ruby], :six, :candle, 3))
  expect_no_save(tab, () => {
    tab.click("How to play")
    tab.click("Start over")
    expect tab.is_visible("Start over?")
    if is_escape { tab.press("escape") } else { tab.click("Cancel") }
    wait(600ms)
    tab.click("Back to the booth")
    tab.click("Album")
  })

  expect tab.count(css("dialog")) == 0 and tab.count(css(".gallery li button")) == 3
}

test "starting over in mid-turn leaves a new booth, standing still" {
  tab = open_booth(booth_with(500))
  tab.click("Buy a clockwork crank for $2.00")
  wait(5s)
  tab.click("How to play")
  tab.click("Start over")
  expect tab.count(css(".controls.busy")) == 1
  tab.click("Pack up the booth")
  wait(5s)
  expect saved_booth(tab) == Booth() and tab.is_visible("Step right up!")
  expect tab.count(css("dialog, .coin, .controls.busy")) == 0
}

test "starting over takes back the pins, the commissions and the rosette" {
  tab = open_booth(three_gems([:ruby, :opal, :ruby], filled: 10))
  expect tab.count(css(".rosette")) == 1
  start_over(tab)
  expect saved_booth(tab) == Booth() and tab.is_visible("1 of 1 pin spare")
  expect tab.count(css(".rosette")) == 0
}

test "after starting over, a hidden tab's clockwork doesn't pay into the new booth" {
  forgotten = open_booth(booth_with(500))
  forgotten.click("Buy a clockwork crank for $2.00")
  forgotten.hide()
  wait(5s)
  start_over(open_tab("/"))
  forgotten.show()
  wait(5s)
  expect saved_booth(forgotten) == Booth()
}

test "starting over ends the warning of an unreadable save for good, and keeps its text" {
  cut_short = json.encode(Booth()).first_bytes(200)
  tab = open_booth(Booth())
  tab.store(:local, "booth", cut_short)
  tab.reload()
  expect tab.count(role(:alert)) == 1
  start_over(tab)
  for _ in 0..2 {
    expect tab.count(role(:alert)) == 0 and tab.stored(:local, "booth.unread") == cut_short
    tab.reload()
  }
}

test "starting over closes another tab's prize" {
  set_time_limit(2m)
  winner = open_booth(winning_booth())
  turn(winner)
  expect winner.count(css(".prize")) == 1
  start_over(open_tab("/"))
  wait(200ms)
  expect winner.count(css(".prize")) == 0
}

test "starting over stops another tab's turn, even if the booth was new already" {
  other = open_booth(Booth())
  tab = open_tab("/")
  other.click("Turn")
  start_over(tab)
  wait(3s)
  expect saved_booth(tab) == Booth() and purse(tab) == "0¢" and purse(other) == "0¢"
}

type Activity = turning | dragging | wound_and_resting | wound_and_turning

fn begin(tab: BrowserTab, activity: Activity) {
  match activity {
    :turning => tab.click("Turn")
    :dragging => drag_across(tab, 100.0)
    :wound_and_resting => tab.click("Buy a clockwork crank for $2.00")
    :wound_and_turning => {
      tab.click("Buy a clockwork crank for $2.00")
      wait(1700ms)
    }
  }
}

test "whatever another tab is doing, starting over leaves it standing still" {
  set_time_limit(2m)
  activity = each(Activity.all)
  other = open_booth(booth_with(500))
  tab = open_tab("/")
  begin(other, activity)
  start_over(tab)
  wait(200ms)
  expect other.count(css(".coin, .controls.busy")) == 0
  if activity == :dragging { other.pointer_up() }
  wait(5s)
  expect saved_booth(tab) == Booth()

  // Nor does it start up again when the new booth gets a crank of its own.
  var cranked = booth_with(200)
  cranked.buy(:clockwork)
  other.store(:local, "booth", json.encode(cranked))
  wait(5s)
  expect saved_booth(tab) == cranked and not other.is_checked("Clockwork")
}

type Saved = nothing | new | played | winning | unreadable | blank

fn text_of(saved: Saved) -> Text? {
  match saved {
    :nothing => none
    :new => json.encode(Booth())
    :played => json.encode(grown_booth([:ruby], :six, :candle, 3))
    :winning => json.encode(winning_booth())
    :unreadable => forge(json.encode(Booth()), "green", "garnet")
    :blank => ""
  }
}

// What a tab shows, without the line for its address.
fn sight_of(tab: BrowserTab) -> List<Text> { tab.screen().lines()[1..].map(line => Text(line)) }

test "starting over makes every tab look like a first visit, whatever was saved or is open" {
  set_time_limit(2m)
  (saved, steps) = each(
    (Saved.nothing, "turn"),
    (Saved.new, "turn"),
    (Saved.played, "turn"),
    (Saved.unreadable, "turn"),
    (Saved.blank, "turn"),
    (Saved.unreadable, "rest"),
    (Saved.winning, "prize"),
    (Saved.played, "album"),
  )

  first_visit = open_tab("/", browser: "another")
  other = open_save(text_of(saved))
  tab = open_tab("/")
  for each_tab in [first_visit, other, tab] { each_tab.click("Album") }
  if steps is "turn" | "prize" { other.click("Turn") }
  if steps == "album" { other.click(css(".gallery li:first-child button")) }
  wait(if steps == "prize" { 2s } else { 200ms })
  start_over(tab)
  wait(3s)
  expect sight_of(tab) == sight_of(first_visit) and sight_of(other) == sight_of(first_visit)
  if saved is :unreadable | :blank { expect tab.stored(:local, "booth.unread") == text_of(saved) }
  for each_tab in [first_visit, tab] { each_tab.reload() }
  expect sight_of(tab) == sight_of(first_visit)

  // The new booth can be played, and started over again.
  turn(other)
  expect saved_booth(tab).peep_count == 1
  other.click("Turn")
  start_over(tab)
  wait(3s)
  expect saved_booth(tab) == Booth()
}

test "a frozen tab that never heard of starting over doesn't pay into the new booth" {
  set_time_limit(2m)
  saved = each(Saved.new, Saved.played)
  (frozen, tab) = (open_save(text_of(saved), browser: "frozen"), open_save(text_of(saved)))
  frozen.click("Turn")
  start_over(tab)
  for key in tab.stored_keys(:local) {
    frozen.store(:local, key, tab.stored(:local, key), is_heard: false)
  }

  wait(3s)
  expect saved_booth(frozen) == Booth() and purse(frozen) == "0¢"
  expect frozen.count(css(".coin, .controls.busy")) == 0
}

test "starting over closes another tab's commission, and keeps its open part and the sound" {
  set_time_limit(2m)
  first = open_booth(three_gems([:green, :aqua, :amber]))
  turn(first)
  for button in ["Sound", "Commissions", "Open the Farmer commission, which paid 30¢"] {
    first.click(button)
  }

  expect first.count(css("dialog")) == 1
  second = open_tab("/")
  start_over(second)
  wait(200ms)
  expect first.count(css("dialog")) == 0
  expect first.texts(css("[role=tab][aria-selected=true]")) == ["Commissions"]
  expect first.texts(css(".commissions h3")).last() == "Filled 0 of 10"
  for tab in [first, second] {
    expect tab.attribute(role(:button, "Sound"), "aria-pressed") == "false"
  }
}

test "clearing the browser's storage in mid-turn leaves a new booth standing still, and unsaved" {
  tab = open_booth(with_purse(with_clockwork(three_gems([:green, :aqua, :amber])), 500))
  for button in ["Clockwork", "Turn"] { tab.click(button) }
  wait(600ms)
  expect tab.count(css(".controls.busy")) == 1
  for key in tab.stored_keys(:local) { tab.store(:local, key, none) }
  wait(4s)
  expect purse(tab) == "0¢" and tab.is_visible("Step right up!")
  expect tab.count(css(".coin, .controls.busy")) == 0 and tab.stored(:local, "booth") is none
}
