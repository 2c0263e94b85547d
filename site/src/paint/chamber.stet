// Paints the chamber from behind the mirrors, with the glass that's outside the wedge in shadow.
import browser
import math { pi, tau }
import ../rules/glass { Piece }
import ../rules/optics { Mirrors, wedge_length }
import ../rules/point { Point }
import ../rules/sight { Ring, Scene }
import ../rules/tumble { chamber_center, chamber_radius }
import ./shades { glow_of }
import ./shards { outline, paint_chamber_floor, paint_glass }

const brass = "#eec06a"

// Where a point lies in the picture, which runs from 0 to 1 across and down.
pub fn to_picture(point: Point) -> Point {
  offset = (point - chamber_center) / (2.0 * chamber_radius)
  Point { x: 0.5 + offset.x, y: 0.5 - offset.y }
}

pub fn from_picture(place: Point) -> Point {
  chamber_center + Point { x: place.x - 0.5, y: 0.5 - place.y } * (2.0 * chamber_radius)
}

// Fills a square canvas. It puts a pin in the shards whose ids are `pinned`, and outlines the one
// that's `marked`.
pub fn paint_chamber(canvas: HTMLCanvasElement, scene: Scene, pinned: [Int], marked: Int?) {
  pen = canvas.get_context("2d") else return
  radius = F64(canvas.width) / 2.0
  pen.reset()
  pen.translate(radius, radius)
  pen.scale(radius / chamber_radius, -radius / chamber_radius)
  pen.translate(-chamber_center.x, -chamber_center.y)

  pen.fill_style = glow_of(scene.lamp).lighter(6.0).css()
  trace_wall(pen)
  pen.fill()
  paint_chamber_floor(pen)
  paint_glass(pen, scene, square_around_chamber())
  paint_shadow(pen, scene.mirrors)
  paint_rings(pen, scene.mirrors)
  for piece in scene.pieces {
    if piece.id == marked { paint_mark(pen, piece) }
    if pinned.has(piece.id) { paint_pin(pen, piece.at) }
  }
}

fn square_around_chamber() -> List<Point> {
  List.filled_by(4, i => chamber_center + Point.polar(chamber_radius * 1.5, F64(i) * pi / 2.0))
}

fn trace_wall(pen: CanvasRenderingContext2D) {
  pen.begin_path()
  pen.arc(chamber_center.x, chamber_center.y, chamber_radius, 0, tau)
}

fn add_wedge(pen: CanvasRenderingContext2D, mirrors: Mirrors) {
  half = mirrors.radians() / 2.0
  pen.move_to(0, 0)
  pen.arc(0, 0, wedge_length, pi / 2.0 - half, pi / 2.0 + half)
  pen.close_path()
}

fn paint_shadow(pen: CanvasRenderingContext2D, mirrors: Mirrors) {
  pen.fill_style = "rgb(14 8 20 / 0.66)"
  trace_wall(pen)
  add_wedge(pen, mirrors)
  pen.fill(:evenodd)

  pen.stroke_style = brass
  pen.line_width = 16
  pen.begin_path()
  add_wedge(pen, mirrors)
  pen.stroke()
}

// Each ring ends at a line across the wedge, and has its name beside the left mirror.
fn paint_rings(pen: CanvasRenderingContext2D, mirrors: Mirrors) {
  half = mirrors.radians() / 2.0
  pen.stroke_style = brass
  pen.fill_style = brass
  pen.line_width = 10
  pen.font = "72px sans-serif"
  pen.text_align = :right
  pen.text_baseline = :middle
  var start = 0.0
  for ring in Ring.all {
    end = F64(wedge_length * ring.end_percent / 100)
    pen.begin_path()
    pen.arc(0, 0, end, pi / 2.0 - half, pi / 2.0 + half)
    pen.stroke()

    // The chamber's y axis points up, which would turn the letters over.
    beside = Point.polar((start + end) / 2.0, pi / 2.0 + half)
    pen.save()
    pen.scale(1, -1)
    pen.fill_text(ring.name, beside.x - 40.0, -beside.y)
    pen.restore()
    start = end
  }
}

fn paint_mark(pen: CanvasRenderingContext2D, piece: Piece) {
  pen.stroke_style = "white"
  pen.line_width = 30
  pen.begin_path()
  outline(pen, piece.corners())
  pen.stroke()
}

// A white head with a dark edge shows on glass of any color.
fn paint_pin(pen: CanvasRenderingContext2D, at: Point) {
  pen.fill_style = "white"
  pen.stroke_style = "#160d1c"
  pen.line_width = 16
  pen.begin_path()
  pen.arc(at.x, at.y, 40, 0, tau)
  pen.fill()
  pen.stroke()
}
