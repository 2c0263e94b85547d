// Booths for the page tests to start from, and the steps that they share.
import json
import sim { always }
import test_tabs { BrowserTab, css, open_blank_tab, wait }
import ./rules/booth { Booth, Shard }
import ./rules/glass { Color, Cut, Glass, Piece }
import ./rules/optics { Lamp, Mirrors }
import ./rules/point { Point }
import ./rules/samples { book_with, gem }
import ./rules/tumble { Tumble }

pub fn booth_with(purse: Int) -> Booth { with_purse(Booth(), purse) }

// Only the rules can change a purse, so this edits a saved game as a cheat would.
pub fn with_purse(booth: Booth, purse: Int) -> Booth {
  json.decode<Booth>(json.encode(booth).replace("\"purse\":{booth.purse}", "\"purse\":{purse}"))
}

// A booth that has bought a shard of each of these colors, and shown some peeps.
pub fn grown_booth(colors: [Color], mirrors: Mirrors, lamp: Lamp, peeps: Int) -> Booth {
  bought = List.filled_by(colors.size, i => Glass { color: colors[i], cut: Cut.all[i % 4] })
  var booth = booth_with(bought.sum(glass => glass.price()) + mirrors.price + lamp.price)
  for glass in bought { booth.buy(:glass(glass)) }
  booth.buy(:mirrors(mirrors))
  booth.buy(:lamp(lamp))
  for seed in 0..peeps { _ = booth.show(Tumble { motion: :turn, seed }) }
  booth
}

pub fn open_booth(booth: Booth) -> BrowserTab {
  tab = open_blank_tab()
  tab.store(:local, "booth", json.encode(booth))
  tab.visit("/")
  tab.set_frame_rate(5)
  tab
}

pub fn saved_booth(tab: BrowserTab) -> Booth {
  json.decode<Booth>(tab.stored(:local, "booth") else panic("nothing has been saved"))
}

// The saved text has to stay the same all through these steps, and for long enough afterward that a
// turn would have paid.
pub fn expect_no_save(tab: BrowserTab, steps: fn()) {
  saved = tab.stored(:local, "booth") else panic("nothing has been saved")
  always(
    () => tab.stored(:local, "booth") == saved,
    () => {
      steps()
      wait(4s)
    },
  )
}

pub fn turn(tab: BrowserTab) {
  tab.click("Turn")
  wait(2s)
}

pub fn purse(tab: BrowserTab) -> Text { tab.texts(css(".purse strong")).join("") }

// A booth whose shards lie exactly here, and which owns all the mirrors.
pub fn booth_of(pieces: [Piece], mirrors: Mirrors = :six, lamp: Lamp = :candle) -> Booth {
  json.decode<Booth>(
    json.fill(
      `{"shards": ?, "mirrors": ?, "owned_mirrors": ?, "lamp": ?, "next_id": 100}`,
      pieces.map(piece => Shard { piece }),
      mirrors,
      Mirrors.all,
      lamp,
    )
  )
}

// A booth with just three gems, all pinned on the wedge's center line, and its first few
// commissions filled.
pub fn three_gems(
  colors: [Color],
  mirrors: Mirrors = :six,
  lamp: Lamp = :candle,
  spacing: F64 = 250.0,
  filled: Size = 0,
) -> Booth {
  shards = List.filled_by(3, i => Shard {
    piece: gem(i + 1, colors[i], 0.0, 600.0 + F64(i - 1) * spacing),
    is_pinned: true,
  })

  json.decode<Booth>(
    json.fill(
      `{"shards":?, "mirrors":?, "owned_mirrors":?, "lamp":?, "orders":?, "pins":3, "next_id":4}`,
      shards,
      mirrors,
      Mirrors.all,
      lamp,
      book_with(filled),
    )
  )
}

pub fn with_jar(booth: Booth) -> Booth {
  json.decode<Booth>(json.encode(booth).replace(`"has_jar":false`, `"has_jar":true`))
}

pub fn with_clockwork(booth: Booth) -> Booth {
  json.decode<Booth>(json.encode(booth).replace(`"has_clockwork":false`, `"has_clockwork":true`))
}

// It has $60, a petal of each color in the chamber, and shards 10 to 12 in the drawer.
pub fn busy_booth() -> Booth {
  glass = Color.all.map(color => Glass { color, cut: :petal }) + [
    Glass { color: :violet, cut: :petal },
    Glass { color: :opal, cut: :slab },
    Glass { color: :ruby, cut: :gem },
  ]

  pieces = List.filled_by(glass.size, i => Piece { id: i + 1, glass: glass[i] })
  var booth = booth_of(pieces, mirrors: :twelve, lamp: :gas)
  for id in 10..=12 { booth.set_aside(id) }
  with_purse(with_clockwork(with_jar(booth)), 6000)
}

// Its next peep pays $23.86, and wins Best in Fair.
pub fn winning_booth() -> Booth {
  json.decode<Booth>(
    json.fill(
      `{"shards":?, "mirrors":?, "owned_mirrors":?, "lamp":?, "next_viewer":?, "pins":3, "next_id":4}`,
      [
        pinned_slab(1, :ruby, Point { x: -5.0, y: 635.0 }, 2.0),
        pinned_slab(2, :opal, Point { x: -94.0, y: 882.0 }, 2.0),
        pinned_slab(3, :violet, Point { x: -71.0, y: 348.0 }, 3.0),
      ],
      Mirrors.twenty_four,
      Mirrors.all,
      Lamp.arc,
      "mayor",
    )
  )
}

fn pinned_slab(id: Int, color: Color, at: Point, angle: F64) -> Shard {
  Shard { piece: Piece { id, glass: Glass { color, cut: :slab }, at, angle }, is_pinned: true }
}

// The middle of an element, measured from the window's corner.
pub fn middle_of(tab: BrowserTab, target: Str) -> Point {
  box = tab.bounding_box(target)
  Point { x: box.x + box.width / 2.0, y: box.y + box.height / 2.0 }
}

pub type Hand = mouse | finger

// Clicks or taps a spot of the window, whatever has come to be there.
pub fn press_at(tab: BrowserTab, spot: Point, hand: Hand) {
  // A test has to aim at something that isn't behind a dialog.
  front = match tab.count(css("dialog")) {
    0 => css("html")
    1 => css("dialog")
    else => css("dialog", showing: "Start over?")
  }

  corner = tab.bounding_box(front)
  (x, y) = (spot.x - corner.x, spot.y - corner.y)
  match hand {
    :mouse => {
      tab.point_at(front, x, y)
      tab.pointer_down()
      tab.pointer_up()
    }
    :finger => {
      tab.finger_down(front, x, y)
      tab.finger_up()
    }
  }
}
