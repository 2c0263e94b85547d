// Shards and scenes for the other tests to use.
import ./glass { Color, Cut, Glass, Piece }
import ./optics { Lamp, Mirrors }
import ./point { Point }
import ./sight { Scene }

pub fn gem(id: Int, color: Color, x: F64, y: F64) -> Piece {
  Piece { id, glass: Glass { color, cut: :gem }, at: Point { x, y } }
}

pub fn scene_of(pieces: List<Piece>, mirrors: Mirrors = :six, lamp: Lamp = :candle) -> Scene {
  Scene { pieces, mirrors, lamp }
}

// A shard as a test generates it. Any such shard is in the wedge or near it.
pub data Scattered { color: Color, cut: Cut, x: i8, y: u8, angle: u8 }

pub fn scatter(shards: [Scattered]) -> List<Piece> {
  List.filled_by(min(shards.size, 12), id => Piece {
    id,
    glass: Glass { color: shards[id].color, cut: shards[id].cut },
    at: Point { x: F64(shards[id].x) * 4.0, y: F64(shards[id].y) * 4.0 },
    angle: F64(shards[id].angle),
  })
}
