// The kinds of glass, and the shape of a shard as it lies in the chamber.
import json { Json }
import ./point { Point }

// `appeal` is how much viewers will pay to see a color, and `depth` is how much light it stops.
// `price` is in cents, as all money is.
pub table Color | label: Str | appeal: Int | depth: Int | price: Int {
  green         | "Green"    | 2           | 2          | 20
  amber         | "Amber"    | 2           | 2          | 20
  aqua          | "Aqua"     | 2           | 2          | 20
  lemon         | "Lemon"    | 4           | 3          | 60
  rose          | "Rose"     | 7           | 3          | 160
  cobalt        | "Cobalt"   | 11          | 3          | 400
  violet        | "Violet"   | 18          | 4          | 1000
  opal          | "Opal"     | 28          | 4          | 2400
  ruby          | "Ruby"     | 45          | 5          | 5000
}

// Dearer glass always pays better, and never stands up to a crowd better.
claim every cheap: Color {
  every dear: Color {
    if cheap.price < dear.price { cheap.appeal < dear.appeal and cheap.depth <= dear.depth }
  }
}

// `reach` is the furthest that a corner can be from the shard's middle.
pub table Cut | price_percent: Int | reach: F64 {
  gem         | 75                 | 170.0
  sliver      | 90                 | 370.0
  petal       | 100                | 290.0
  slab        | 150                | 310.0
}

pub data Glass { color: Color, cut: Cut }

pub fn Glass.label(self) -> Text { "{@color.label} {@cut.name}" }
pub fn Glass.price(self) -> Int { @color.price * @cut.price_percent / 100 }

pub fn Glass.resale_price(self) -> Int {
  // Nobody gets rich by buying glass and selling it back.
  claim 0 < result < @price()

  @price() / 2
}

// A shard, and where it lies. Its angle is in radians.
pub data Piece { id: Int, glass: Glass, at: Point = Point {}, angle: F64 = 0.0 }

// The corners of a convex polygon, in counterclockwise order.
pub fn Piece.corners(self) -> List<Point> {
  // No two shards break alike, so each is made a little narrower by an amount of its own.
  width = 1.0 - F64((@id * 7).floor_mod(11)) * 0.02
  template(@glass.cut).map(((x, y)) => {
    @at + (Point { x, y: y * width } * @glass.cut.reach).rotated(@angle)
  })
}

fn template(cut: Cut) -> List<(F64, F64)> {
  match cut {
    :gem => [(1.0, 0.0), (0.5, 0.86), (-0.5, 0.86), (-1.0, 0.0), (-0.5, -0.86), (0.5, -0.86)]
    :sliver => [(1.0, 0.0), (-0.55, 0.25), (-0.98, 0.04), (-0.7, -0.2)]
    :petal => [
      (1.0, 0.0), (0.62, 0.25), (0.2, 0.43), (-0.2, 0.5), (-0.55, 0.45), (-0.82, 0.28),
      (-0.95, 0.0), (-0.82, -0.28), (-0.55, -0.45), (-0.2, -0.5), (0.2, -0.43), (0.62, -0.25),
    ]
    :slab => [(0.98, -0.15), (0.4, 0.68), (-0.62, 0.74), (-0.9, -0.3), (-0.05, -0.8)]
  }
}

pub Color is Json
pub Cut is Json
pub Glass is Json
pub Piece is Json
