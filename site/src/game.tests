// What each control and key does to the saved game.
import test_tabs { css, role, wait }
import ./helpers { drag_across, expect_no_save, open_booth, saved_booth }
import ./keys
import ./rules/booth { booth_with, with_jar }
import ./rules/credit { credit_shards }
import ./rules/pattern { pattern_of }
import ./rules/receipt { whole_ticket }
import ./rules/tumble { Tumble }

with test_tabs

// It has something in every part of its save, so that any loss shows.
fn booth_with_much_to_lose() -> Booth {
  var built = booth_with(1000)
  built.buy(:mirrors(:eight))
  built.buy(:lamp(:oil))
  built.buy(:clockwork)
  for seed in 0..3 { _ = built.show(Tumble { motion: :turn, seed }) }
  built.set_aside(3)
  built
}

type Start = turn_button | nudge_button | turn_key | nudge_key | click | drag | switch | switch_key

test "however a peep is started, it saves just what the rules give for it" {
  set_time_limit(2m)
  start = each(Start.all)
  before = each(booth_with_much_to_lose(), with_jar(booth_with_much_to_lose()))
  tab = open_booth(before)
  match start {
    :turn_button => tab.click("Turn")
    :nudge_button => tab.click("Nudge")
    :turn_key => tab.press("t")
    :nudge_key => tab.press("n")
    :click => tab.click(css(".barrel"))
    :drag => {
      drag_across(tab, 100.0)
      tab.pointer_up()
    }
    :switch => tab.click("Clockwork")
    :switch_key => tab.press("c")
  }

  wait(4s)
  expect_one_peep_apart(before, saved_booth(tab))
}

// A test can't choose the page's seed, so this works out all the rest from where the shards landed.
fn expect_one_peep_apart(before: Booth, after: Booth) {
  peep = after.last_peep else panic("nobody has paid")
  sight = peep.scene.sight()
  times_seen = before.memory.times_seen(peep.pattern)
  expect peep.number == after.peep_count == before.peep_count + 1
  expect peep.scene == after.scene() and peep.pattern == pattern_of(sight)
  expect peep.viewer == before.next_viewer and after.next_viewer != peep.viewer
  expect peep.receipt == whole_ticket(sight, peep.viewer.favorite, times_seen, before.has_jar)
  var orders = copy before.orders
  fees = orders.fill(peep)
  expect after.purse - before.purse - fees == after.takings - before.takings == peep.paid()
  expect after.orders == orders and after.pins == before.pins
  expect after.memory.patterns == before.memory.patterns + [peep.pattern]
  expect after.album.peeps == (before.album.peeps + [peep]).sorted_by(kept => -kept.paid())
  expect after.mirrors == before.mirrors and after.owned_mirrors == before.owned_mirrors
  expect after.lamp == before.lamp and after.has_clockwork == before.has_clockwork
  expect after.has_jar == before.has_jar

  ids = before.shards.map(shard => shard.piece.id)
  credits = credit_shards(sight, ids, max(peep.paid() - 1 - peep.receipt.change(), 0))
  var shards = copy before.shards
  for i, edit shard in shards {
    (shard.piece.at, shard.piece.angle) = (after.shards[i].piece.at, after.shards[i].piece.angle)
    if shard.is_in_chamber { shard.record.add(credits[i]) }
  }

  expect after.shards == shards
}

test "looking around the counter saves nothing" {
  set_time_limit(2m)
  tab = open_booth(booth_with_much_to_lose())
  expect_no_save(tab, () => {
    for button in ["gem", "sliver", "slab", "petal", "Sound", "Sound"] { tab.click(button) }
    for part in ["Commissions", "Album", "Shop", "Shards"] { tab.click(part) }

    for column in ["Shard", "Seen", "Mud", "Adds", "Earned"] { tab.click(role(:button, column)) }
    for button in ["Set aside Green slab no. 1", "Sell Aqua sliver no. 3", "Nudge"] {
      tab.hover(button)
      tab.focus(button)
    }

    tab.hover(css(".chamber canvas"))
    tab.focus("Pin Green slab no. 1")

    // The clockwork is switched off again before its first turn.
    for _ in 0..2 { tab.click("Clockwork") }
    tab.reload()
  })
}

const moving_keys: List<Text> = ["tab", "shift+tab", "left", "right", "up", "down", "home", "end"]

test "a key that doesn't turn the tube saves nothing" {
  set_time_limit(2m)
  tab = open_booth(booth_with_much_to_lose())
  expect_no_save(tab, () => {
    for key in moving_keys { tab.press_in("Shards", key) }

    // A second press switches the clockwork off again.
    for command in keys.commands {
      if command.id is :turn | :nudge { continue }
      for key in [command.keys, command.keys, "escape"] { tab.press(key) }
    }
  })
}

type Opened = help | question | album_page

test "no key in a dialog saves anything, and nor does Escape or a click outside it" {
  set_time_limit(2m)
  opened = each(Opened.all)
  is_escape = each(true, false)
  tab = open_booth(booth_with_much_to_lose())
  buttons: List<Text> = match opened {
    :help => ["How to play"]
    :question => ["How to play", "Start over"]
    :album_page => ["Album", css(".gallery li:first-child button")]
  }

  expect_no_save(tab, () => {
    for button in buttons { tab.click(button) }
    for key in moving_keys { tab.press(key) }
    for command in keys.commands { tab.press(command.keys) }
    expect tab.count(css("dialog")) == if opened == :question { 2 } else { 1 }
    if is_escape {
      tab.press("escape")
    } else {
      tab.point_at(
        css("dialog", showing: if opened == :question { "Cancel" } else { "" }),
        -20.0,
        20.0,
      )
      tab.pointer_down()
      tab.pointer_up()
    }
  })

  // The question needs an answer, and the help stays open behind it.
  expect tab.count(css("dialog")) == if opened != :question { 0 } else if is_escape { 1 } else { 2 }
}
