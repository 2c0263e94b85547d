// Booths for the page tests to start from. The plainer ones are in rules/booth.tests.
import ./rules/booth {
  Booth, booth_of, booth_with, pinned_booth, with_clockwork, with_filled, with_jar, with_purse,
  with_viewer,
}
import ./rules/glass { Color, Cut, Glass, Piece }
import ./rules/optics { Lamp, Mirrors }
import ./rules/point { Point }
import ./rules/samples { gem }
import ./rules/tumble { Tumble }

// A booth that has bought a shard of each of these colors, and shown some peeps.
pub fn grown_booth(colors: [Color], mirrors: Mirrors, lamp: Lamp, peeps: Int) -> Booth {
  bought = List.filled_by(colors.size, i => Glass { color: colors[i], cut: Cut.all[i % 4] })
  var booth = booth_with(bought.sum(glass => glass.price()) + mirrors.price + lamp.price)
  for glass in bought { booth.buy(:glass(glass)) }
  booth.buy(:mirrors(mirrors))
  booth.buy(:lamp(lamp))
  for seed in 0..peeps { _ = booth.show(Tumble { motion: :turn, seed }) }
  booth
}

// It has all 24 shards in the chamber, and the arc lamp.
pub fn full_booth(mirrors: Mirrors, peeps: Int) -> Booth {
  grown_booth(List.filled_by(21, i => Color.all[i % 9]), mirrors, :arc, peeps)
}

// A booth with just three gems, all pinned on the wedge's center line, and its first few
// commissions filled.
pub fn three_gems(
  colors: [Color],
  mirrors: Mirrors = :six,
  lamp: Lamp = :candle,
  spacing: F64 = 250.0,
  filled: Size = 0,
) -> Booth {
  gems = List.filled_by(3, i => gem(i + 1, colors[i], 0.0, 600.0 + F64(i - 1) * spacing))
  with_filled(pinned_booth(gems, mirrors: mirrors, lamp: lamp), filled)
}

// It has $60, a petal of each color in the chamber, and shards 10 to 12 in the drawer.
pub fn busy_booth() -> Booth {
  glass = Color.all.map(color => Glass { color, cut: :petal }) + [
    Glass { color: :violet, cut: :petal },
    Glass { color: :opal, cut: :slab },
    Glass { color: :ruby, cut: :gem },
  ]

  pieces = List.filled_by(glass.size, i => Piece { id: i + 1, glass: glass[i] })
  var booth = booth_of(pieces, mirrors: :twelve, lamp: :gas)
  for id in 10..=12 { booth.set_aside(id) }
  with_purse(with_clockwork(with_jar(booth)), 6000)
}

// Its next peep pays $23.86, and wins Best in Fair.
pub fn winning_booth() -> Booth {
  slabs = [
    slab(1, :ruby, Point { x: -5.0, y: 635.0 }, 2.0),
    slab(2, :opal, Point { x: -94.0, y: 882.0 }, 2.0),
    slab(3, :violet, Point { x: -71.0, y: 348.0 }, 3.0),
  ]

  with_viewer(pinned_booth(slabs, mirrors: :twenty_four, lamp: :arc), :mayor)
}

fn slab(id: Int, color: Color, at: Point, angle: F64) -> Piece {
  Piece { id, glass: Glass { color, cut: :slab }, at, angle }
}
