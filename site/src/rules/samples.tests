// Shards, scenes and saves for the other tests to use.
import ./album { Peep }
import ./commission { Commission, OrderBook }
import ./glass { Color, Cut, Glass, Piece }
import ./optics { Lamp, Mirrors }
import ./pattern { Pattern }
import ./point { Point }
import ./receipt { ticket_before_change }
import ./sight { Scene }

pub fn gem(id: Int, color: Color, x: F64, y: F64) -> Piece {
  Piece { id, glass: Glass { color, cut: :gem }, at: Point { x, y } }
}

pub fn scene_of(pieces: List<Piece>, mirrors: Mirrors = :six, lamp: Lamp = :candle) -> Scene {
  Scene { pieces, mirrors, lamp }
}

// A shard as a test generates it. Any such shard is in the wedge or near it.
pub data Scattered { color: Color, cut: Cut, x: i8, y: u8, angle: u8 }

pub fn scatter(shards: [Scattered]) -> List<Piece> {
  List.filled_by(min(shards.size, 12), id => Piece {
    id,
    glass: Glass { color: shards[id].color, cut: shards[id].cut },
    at: Point { x: F64(shards[id].x) * 4.0, y: F64(shards[id].y) * 4.0 },
    angle: F64(shards[id].angle),
  })
}

// A peep that's said to have this pattern, though its wedge is empty.
pub fn peep_with(pattern: Pattern, number: Int = 0, repeats: Size = 0) -> Peep {
  scene = scene_of([], mirrors: :twenty_four)
  Peep {
    number,
    viewer: :twins,
    scene,
    pattern,
    receipt: ticket_before_change(scene.sight(), :green, repeats),
  }
}

pub fn asked_for(wanted: Commission) -> Pattern {
  Pattern { mirrors: wanted.mirrors, heart: wanted.heart, middle: wanted.middle, rim: wanted.rim }
}

// A book in which the first few commissions are filled.
pub fn book_with(filled: Size) -> OrderBook {
  var book = OrderBook()
  for wanted in Commission.all[..filled] { _ = book.fill(peep_with(asked_for(wanted))) }
  book
}

// Edits a save's text as a cheat or a fault would. An edit that finds nothing fails the test.
pub fn forge(text: Str, from: Str, to: Str) -> Text {
  if not text.contains(from) { panic("the save has nothing for this edit to change") }
  text.replace(from, to)
}
