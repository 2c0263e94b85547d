import json { Json }

// A position in the chamber. The mirrors meet at the origin, and the wedge opens along the y axis.
pub data Point { x: F64 = 0.0, y: F64 = 0.0 }
pub Point is vector
pub Point is Json

pub fn Point.polar(distance: F64, angle: F64) -> Point {
  Point { x: distance * angle.cos(), y: distance * angle.sin() }
}

pub fn Point.length(self) -> F64 { (@x * @x + @y * @y).sqrt() }
pub fn Point.angle(self) -> F64 { @y.atan2(@x) }

pub fn Point.rotated(self, angle: F64) -> Point {
  (sine, cosine) = (angle.sin(), angle.cos())
  Point { x: @x * cosine - @y * sine, y: @x * sine + @y * cosine }
}

// This is positive to the left of the line through `from` and `to`, and negative to its right.
pub fn Point.side_of(self, from: Point, to: Point) -> F64 {
  (to.x - from.x) * (@y - from.y) - (to.y - from.y) * (@x - from.x)
}

// The corners have to be those of a convex polygon, in counterclockwise order.
pub fn Point.is_inside(self, corners: [Point]) -> Bool {
  corners.size.all_below(i => @side_of(corners[i], corners[(i + 1) % corners.size]) >= 0.0)
}
