// Each part of the page shows whole, and covers no other, from a small phone to a laptop.
import json
import test_tabs { BoundingBox, BrowserTab, css, open_blank_tab, wait }
import ../booths { full_booth, grown_booth, three_gems }
import ../helpers { open_booth, open_window, turn }
import ../rules/booth { Booth, booth_with, with_jar, with_purse }
import ../rules/glass { Cut }
import ../rules/samples { forge }
import ../rules/standing { Standing }
import ../rules/tumble { Tumble }
import ../rules/viewer { Viewer }

with test_tabs

fn is_inside(part: BoundingBox, whole: BoundingBox) -> Bool {
  whole.x <= part.x <= part.x + part.width <= whole.x + whole.width
    and whole.y <= part.y <= part.y + part.height <= whole.y + whole.height
}

test "a large purse shows whole on the smallest phone" {
  (cents, shown) = each((123_536, "$1,235.36"), (9_999_999, "$99,999.99"))
  tab = open_window(booth_with(cents), 320, 568)
  window = BoundingBox { x: 0.0, y: 0.0, width: 320.0, height: 568.0 }
  expect is_inside(tab.bounding_box(css(".purse strong", text: shown)), window)
}

test "Cobalt's name and the dearest slabs' prices show whole on the smallest phone" {
  tab = open_window(Booth(), 320, 568)
  tab.click("slab")
  for text in ["Cobalt", "$15.00", "$36.00", "$75.00"] {
    tile = tab.bounding_box(css(".glass .tile", showing: text))
    expect is_inside(tab.bounding_box(css(".glass .tile > *", text: text)), tile)
  }
}

// A touch screen has larger text and buttons. These widths are the least for each arrangement.
fn open_narrowest() -> BrowserTab {
  tab = open_blank_tab()
  if each(false, true) { tab.add_touch_screen() }
  tab.visit("/")
  tab.resize(each(320, 481, 705, 769, 1121), 800)
  tab
}

test "everything on every tile lies inside it, for each cut and in any window" {
  set_time_limit(2m)
  tab = open_narrowest()
  for cut in Cut.all {
    tab.click(cut.name)
    tiles = tab.bounding_boxes(css(".tile"))
    for part in tab.bounding_boxes(css(".tile > :is(b, small, .price)")) {
      expect tiles.any(tile => is_inside(part, tile))
    }

    expect not tab.overflows_horizontally(css("html, .shop, .tile, .tile > :is(b, small, .price)"))
  }
}

test "the longest purse, every standing and the rosette fit the heading, and cover nothing" {
  set_time_limit(2m)
  tab = open_narrowest()
  var booth = with_purse(three_gems([:green, :green, :green], filled: 10), 9_999_900)
  paid = booth.show(Tumble { motion: :turn, seed: 1 }).paid()
  for standing in Standing.all {
    // The penny makes up the difference, so that the ticket still adds up.
    totaled =
      forge(json.encode(booth), "\"total\":{paid}\}", "\"total\":{paid + standing.least_pay}\}")
    raised = forge(
      totaled,
      `"cents":1},{"reason":{"clear"`,
      "\"cents\":{1 + standing.least_pay}\},\{\"reason\":\{\"clear\"",
    )

    tab.store(:local, "booth", raised)
    expect tab.texts(css(".renown b")) == [standing.label]
    heading = tab.bounding_box(css(".marquee"))
    parts = tab.bounding_boxes(css(".marquee :is(h1, button, .purse > *, .renown > *)"))
    for i, part in parts {
      expect is_inside(part, heading) and not parts[..i].any(other => other.overlaps(part))
    }

    expect not tab.overflows_horizontally(css("html, .marquee, .purse, .renown"))
  }
}

test "every part of the counter fits a phone, a tablet and a laptop" {
  set_time_limit(2m)
  tab = open_booth(grown_booth([:cobalt, :violet, :ruby], :twenty_four, :arc, 30))
  for width in [360, 820, 1280] {
    tab.resize(width, 800)
    for part in ["Shards", "Commissions", "Album", "Shop"] {
      tab.click(part)
      expect not tab.overflows_horizontally(css(".marquee, .counter, .ticket, .records, .tile"))
      expect not tab.overflows_horizontally(css("[role=tablist], .offer"))
      box = tab.bounding_box(css(".counter"))
      expect box.x + box.width <= F64(width)
      expect not box.overlaps(tab.bounding_box(css(".barrel")))
    }
  }
}

test "a full booth's ledger fits a phone, a tablet and a laptop" {
  set_time_limit(2m)
  var booth = full_booth(:twenty_four, 30)
  for id in [9, 12, 21] { booth.set_aside(id) }
  tab = open_booth(booth)
  tab.click("Shards")
  for width in [360, 440, 820, 1280] {
    tab.resize(width, 800)
    expect not tab.overflows_horizontally(css(".records, tbody td, .name, .drawer li, .figures"))
  }
}

test "the ledger has its Seen column from 433 pixels wide" {
  (width, headings) = each((433, "Shard Seen Mud Adds Earned"), (432, "Shard Mud Adds Earned"))
  tab = open_window(Booth(), width, 800)
  tab.click("Shards")
  expect tab.texts(css("th button")).join(" ") == headings
  expect tab.texts(css("tbody tr"))[0]
    == "Green slab no. 1 {if width == 433 { "– –" } else { "–" }} new 0¢"
}

test "on a phone, twelve badges fit in one row, and each number is clear of all the rest" {
  tab = open_booth(grown_booth([], :twenty_four, :candle, 12))
  tab.resize(360, 640)
  expect tab.texts(css(".lately li")) == List.filled(12, "24")
  expect not tab.overflows_horizontally(css("html, .lately, .lately li, .lately small"))

  badges = tab.bounding_boxes(css(".lately svg"))
  numbers = tab.bounding_boxes(css(".lately small"))

  // The rings are as big as they were before they had numbers.
  expect badges.all(badge => badge.y == badges[0].y and min(badge.width, badge.height) > 18.5)
  for i, number in numbers {
    expect badges[i].x <= number.x and number.x + number.width <= badges[i].x + badges[i].width
    expect number.x + number.width < (numbers.get(i + 1)?.x else 360.0) - 4.0
    expect not badges.any(badge => badge.overlaps(number))
  }
}

test "the chamber covers neither the title nor a warning, and the purse stays in the window" {
  tab = open_booth(three_gems([:ruby, :opal, :ruby], filled: 10))
  if each(true, false) { tab.store(:local, "booth", "unreadable") }
  for width in [1130, 1248, 1920] {
    tab.resize(width, 800)
    chamber = tab.bounding_box(css(".chamber"))
    expect not tab.bounding_boxes(css(".marquee > *, .alert")).any(box => box.overlaps(chamber))
    expect not tab.overflows_horizontally(css(".marquee"))
  }
}

test "the chamber's picture is at least 260 pixels wide, and inside its panel, in any window" {
  tab = open_booth(booth_with(0))
  for width in [320, 360, 720, 820, 1280] {
    tab.resize(width, 800)
    expect tab.bounding_box(css(".chamber canvas")).width >= 260.0
    expect not tab.overflows_horizontally(css("html, .chamber"))
  }
}

test "on a phone the chamber's picture is above the ticket, and fits on the screen with Turn" {
  (width, height) = each((320, 568), (360, 640), (390, 800))
  var booth = booth_with(200)
  booth.buy(:clockwork)
  tab = open_booth(booth)
  tab.resize(width, height)
  picture = css(".chamber canvas")
  unscrolled = tab.bounding_box(picture)
  tab.scroll_by(css(".barrel"), 0.0, (unscrolled.y + unscrolled.height).ceil() - F64(height))

  // The purse stays at the top of the screen, and mustn't cover the button.
  (marquee, box) = (tab.bounding_box(css(".marquee")), tab.bounding_box(picture))
  expect marquee.y + marquee.height <= tab.bounding_box("Turn").y < box.y
  expect box.y + box.height <= min(F64(height), tab.bounding_box(css(".ticket")).y)
}

test "a ticket that's too long for its place scrolls to its total" {
  set_time_limit(2m)
  tab = open_booth(full_booth(:six, 3))
  tab.resize(each(320, 820, 1280), 800)
  tab.click(css(".overlaps button"))
  place = tab.bounding_box(css(".takings"))
  expect tab.bounding_box(css(".ticket")).height > place.height
  tab.scroll_by(css(".overlaps button"), 0.0, 5000.0)
  (scrolled, total) = (tab.bounding_box(css(".takings")), tab.bounding_box(css(".total")))
  expect scrolled.y <= total.y and total.y + total.height <= scrolled.y + scrolled.height
}

fn ten_line_booth(filled: Size = 0) -> Booth {
  with_jar(
    three_gems([:green, :rose, :ruby], mirrors: :eight, lamp: :arc, spacing: 100.0, filled: filled)
  )
}

fn expect_ten_lines_on_laptop(tab: BrowserTab) {
  expect tab.count(css(".ticket li")) == 10 and tab.bounding_box(css(".booth")).y == 0.0
  parts = [".ticket", ".chamber", ".turn", ".marquee h1"].map(part => tab.bounding_box(css(part)))
  for i, box in parts {
    expect box.x >= 0.0 and box.x + box.width <= 1280.0
    expect box.y >= 0.0 and box.y + box.height <= 800.0
    expect not parts[..i].any(other => other.overlaps(box))
  }
}

test "a laptop shows ten lines whole, with the chamber and Turn, and shrinks none of them" {
  tab = open_booth(ten_line_booth())
  tab.resize(1280, 800)
  turn(tab)
  expect tab.texts(css(".ticket li:last-child, .total")) == ["Keep the change 4¢", "Paid $3.30"]
  expect_ten_lines_on_laptop(tab)
  expect tab.bounding_box(css(".chamber canvas")).width > 266.5
  expect tab.bounding_boxes(css(".ticket li")).all(line => line.height > 21.0)
}

test "a laptop shows ten lines whole for every viewer, with a long remark and the rosette" {
  set_time_limit(2m)
  var booth = ten_line_booth(filled: 10)
  _ = booth.show(Tumble { motion: :turn, seed: 1 })
  muddy = forge(json.encode(booth), `{"favorite":"green"}`, `{"mud":40}`)
  tab = open_booth(booth)
  tab.resize(1280, 800)
  for viewer in Viewer.all {
    tab.store(:local, "booth", forge(muddy, `"viewer":"farmer"`, "\"viewer\":\"{viewer.name}\""))
    expect tab.texts(css(".ticket :is(h2, q)"))
      == [viewer.label, "I can see that in a ditch for free."]
    expect_ten_lines_on_laptop(tab)
  }
}

test "a dialog opens at its top, however small the window is" {
  set_time_limit(2m)
  (width, height) = each((360, 640), (740, 360), (1280, 400))
  tab = open_booth(grown_booth([:rose, :cobalt, :violet, :opal, :ruby], :eight, :arc, 20))
  tab.resize(width, height)
  tab.click("How to play")
  expect_dialog_at_its_top(tab)
  tab.click("Back to the booth")
  tab.click("Album")
  tab.click(css(".gallery li:first-child button"))
  expect_dialog_at_its_top(tab)
}

fn expect_dialog_at_its_top(tab: BrowserTab) {
  wait(1s)
  top = tab.bounding_box(css("dialog")).y
  expect tab.bounding_boxes(css("dialog *")).all(part => part.y >= top)
}

test "a laptop shows the whole of the help, down to its buttons" {
  tab = open_booth(Booth())
  tab.resize(1280, 800)
  tab.click("How to play")
  wait(1s)
  (help, button) = (tab.bounding_box(css("dialog")), tab.bounding_box("Back to the booth"))
  expect button.y + button.height <= help.y + help.height <= 800.0
}

test "on a phone, an album's page opens with its whole view in sight" {
  tab = open_booth(grown_booth([:rose, :cobalt, :violet, :opal, :ruby], :eight, :arc, 20))
  tab.resize(360, 640)
  tab.click("Album")
  tab.click(css(".gallery li:first-child button"))
  wait(1s)
  expect tab.bounding_box(css(".spread > .picture")).y >= tab.bounding_box(css("dialog")).y
}
