// The mirrors, the wedge that lies between them, and the lamps.
import json { Json }
import math { tau }
import ./point { Point }

// From where the mirrors meet to the rim of the picture.
pub const wedge_length = 1000

// Glass is measured by the spots that it covers, on a square grid with this spacing.
const spot_spacing = 20

// Angles are in tenths of a degree. `slope` is the tangent of half the angle, times 10,000.
pub table Mirrors | sectors: Int | angle: Int | slope: Int | bonus_percent: Int | price: Int {
  six             | 6            | 600        | 5773       | 0                  | 0
  eight           | 8            | 450        | 4142       | 50                 | 100
  ten             | 10           | 360        | 3249       | 100                | 350
  twelve          | 12           | 300        | 2679       | 175                | 1500
  sixteen         | 16           | 225        | 1989       | 300                | 5000
  twenty_four     | 24           | 150        | 1316       | 600                | 16_000
}

// The sectors fill the circle exactly. There's an even number of them, since every second one is a
// mirror image, and with an odd number the last wouldn't match the first.
claim every mirrors: Mirrors {
  mirrors.sectors * mirrors.angle == 3600 and mirrors.sectors % 2 == 0
}

// More reflections always come with a smaller wedge.
claim every wide: Mirrors {
  every narrow: Mirrors {
    if wide.sectors < narrow.sectors { narrow.slope < wide.slope }
  }
}

pub fn Mirrors.radians(self) -> F64 { tau / F64(@sectors) }

// A lamp shines through glass whose depths add up to its `strength`, or less.
pub table Lamp | label: Str   | strength: Int | bonus_percent: Int | price: Int {
  candle       | "Candle"     | 5             | 0                  | 0
  oil          | "Oil lamp"   | 6             | 20                 | 140
  gas          | "Gas mantle" | 7             | 40                 | 700
  limelight    | "Limelight"  | 9             | 70                 | 2800
  arc          | "Arc lamp"   | 11            | 100                | 9000
}

pub data Spot { x: Int, y: Int }

pub fn Spot.point(self) -> Point { Point { x: F64(@x), y: F64(@y) } }

pub fn Spot.is_in_wedge(self, mirrors: Mirrors) -> Bool {
  @x.abs() * 10_000 <= @y * mirrors.slope and @x * @x + @y * @y <= wedge_length * wedge_length
}

// The spots that a viewer can see.
pub fn Mirrors.spots(self) -> List<Spot> {
  claim every spot in result { spot.is_in_wedge(self) }
  claim every spot in grid {
    if spot.is_in_wedge(self) { result.has(spot) }
  }

  grid.filter(spot => spot.is_in_wedge(self))
}

const grid: List<Spot> = square_around_wedge()

fn square_around_wedge() -> List<Spot> {
  side = wedge_length / spot_spacing
  List.filled_by(side * side, i => Spot {
    x: (i % side) * spot_spacing + (spot_spacing - wedge_length) / 2,
    y: (i / side) * spot_spacing + spot_spacing / 2,
  })
}

pub Mirrors is Json
pub Lamp is Json
