// Paints glass. The pen has to be set up to work in the chamber's coordinates.
import browser
import math { tau }
import ../rules/glass { Piece }
import ../rules/point { Point }
import ../rules/sight { Scene, pane }
import ../rules/tumble { chamber_center, chamber_radius }
import ./regions { overlaps }
import ./shades { Shade, blend_of, mud, shade_of }

// The floor is engraved with faint circles, which the mirrors weave into a rosette.
pub fn paint_chamber_floor(pen: CanvasRenderingContext2D) {
  pen.stroke_style = "rgb(255 214 150 / 0.13)"
  pen.line_width = 2.5
  for i in 0..12 {
    center = chamber_center + Point.polar(chamber_radius / 2.0, (F64(i) + 0.5) * tau / 12.0)
    pen.begin_path()
    pen.arc(center.x, center.y, chamber_radius / 2.0, 0, tau)
    pen.stroke()
  }
}

// Paints the scene's shards, with their blends and mud as far as the edges of `window`.
pub fn paint_glass(pen: CanvasRenderingContext2D, scene: Scene, window: [Point]) {
  regions = overlaps(scene.pieces.map(pane), scene.lamp, window)
  pen.line_join = :round
  for piece in scene.pieces { paint_halo(pen, piece) }
  for piece in scene.pieces { paint_body(pen, piece) }
  for look, cells in regions {
    if look is :blend(colors) { fill_cells(pen, cells, blend_of(colors)) }
  }

  for piece in scene.pieces { paint_surface(pen, piece) }
  if regions.get(:mud) is some(cells) { fill_cells(pen, cells, mud) }
  for piece in scene.pieces { paint_edge(pen, piece) }
}

// Adds a polygon to the pen's path.
pub fn outline(pen: CanvasRenderingContext2D, corners: [Point]) {
  for i, corner in corners {
    if i == 0 { pen.move_to(corner.x, corner.y) } else { pen.line_to(corner.x, corner.y) }
  }

  pen.close_path()
}

fn fill_polygon(pen: CanvasRenderingContext2D, corners: [Point]) {
  pen.begin_path()
  outline(pen, corners)
  pen.fill()
}

// A point on the shard, measured in reaches along it and across it.
fn point_on(piece: Piece, along: F64, across: F64) -> Point {
  piece.at + (Point { x: along, y: across } * piece.glass.cut.reach).rotated(piece.angle)
}

// Wide, faint strokes make a glow far more cheaply than a blur does.
fn paint_halo(pen: CanvasRenderingContext2D, piece: Piece) {
  pen.stroke_style = shade_of(piece.glass.color).css(opacity: 0.055)
  pen.begin_path()
  outline(pen, piece.corners())
  for width in [16, 34, 56, 84] {
    pen.line_width = width
    pen.stroke()
  }
}

fn paint_body(pen: CanvasRenderingContext2D, piece: Piece) {
  shade = shade_of(piece.glass.color)
  (thin_end, thick_end) = (point_on(piece, 1.0, 0.2), point_on(piece, -1.0, -0.2))
  depth = pen.create_linear_gradient(thin_end.x, thin_end.y, thick_end.x, thick_end.y)
  depth.add_color_stop(0, shade.lighter(18.0).css())
  depth.add_color_stop(0.5, shade.css())
  depth.add_color_stop(1, shade.lighter(-14.0).css())
  pen.fill_style = depth
  fill_polygon(pen, piece.corners())
}

// A flat top, a bevel that catches the light as the shard turns, and a few bubbles.
fn paint_surface(pen: CanvasRenderingContext2D, piece: Piece) {
  corners = piece.corners()
  crown = point_on(piece, -0.12, 0.03)
  top = corners.map(corner => crown + (corner - crown) * 0.56)
  for i in 0..corners.size {
    next = (i + 1) % corners.size
    facing = ((corners[next] - corners[i]).angle() * 2.0 + F64(i) * 2.4).sin()
    pen.fill_style = if facing > 0.0 { white(facing * 0.26) } else { black(facing * -0.24) }
    fill_polygon(pen, [corners[i], corners[next], top[next], top[i]])
  }

  pen.line_width = 2.5
  pen.stroke_style = white(0.3)
  pen.begin_path()
  outline(pen, top)
  pen.stroke()
  paint_bubbles(pen, piece)
}

fn paint_bubbles(pen: CanvasRenderingContext2D, piece: Piece) {
  pen.fill_style = white(0.5)
  for i in 0..4 {
    chance = F64(piece.id) * 1.7 + F64(i) * 2.3
    at = point_on(piece, (chance * 1.9).cos() * 0.3 - 0.15, chance.sin() * 0.08 + 0.01)
    pen.begin_path()
    pen.arc(at.x, at.y, 6.0 + (chance * 3.0).cos() * 3.5, 0, tau)
    pen.fill()
  }
}

// Cells that are filled as one path have no hairlines between them.
fn fill_cells(pen: CanvasRenderingContext2D, cells: [List<Point>], shade: Shade) {
  pen.fill_style = shade.css()
  pen.begin_path()
  for cell in cells { outline(pen, cell) }
  pen.fill()
}

fn paint_edge(pen: CanvasRenderingContext2D, piece: Piece) {
  pen.line_width = 4
  pen.stroke_style = shade_of(piece.glass.color).lighter(32.0).css(opacity: 0.6)
  pen.begin_path()
  outline(pen, piece.corners())
  pen.stroke()
}

fn white(opacity: F64) -> Text { "rgb(255 255 255 / {opacity.to_fixed(2)})" }
fn black(opacity: F64) -> Text { "rgb(20 0 30 / {opacity.to_fixed(2)})" }
