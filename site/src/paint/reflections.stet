// Paints the wedge once, and copies it round the circle as the mirrors do.
import browser
import math { pi, tau }
import ../rules/optics { Mirrors, wedge_length }
import ../rules/point { Point }
import ../rules/sight { Scene }
import ./shades { glow_of }
import ./shards { outline, paint_chamber_floor, paint_glass }

const length = F64(wedge_length)

// The wedge has this many spare pixels below its point, and on each side.
const margin = 8.0

// Fills a square canvas with the view. The wedge is painted on `scratch` first.
pub fn paint_view(canvas: HTMLCanvasElement, scratch: HTMLCanvasElement, scene: Scene) {
  pen = canvas.get_context("2d") else return
  radius = F64(canvas.width) / 2.0
  paint_wedge(scratch, scene, radius)
  pen.reset()
  pen.translate(radius, radius)
  pen.arc(0, 0, radius, 0, tau)
  pen.clip()
  paint_lamplight(pen, scene, radius)
  for sector in 0..scene.mirrors.sectors {
    pen.save()

    // The extra half a sector stands one mirror upright, so the picture's left matches its right.
    pen.rotate((F64(sector) + 0.5) * scene.mirrors.radians())
    if sector % 2 == 1 { pen.scale(-1, 1) }
    pen.draw_image(scratch, F64(scratch.width) / -2.0, margin - F64(scratch.height))
    pen.restore()
  }
}

fn paint_lamplight(pen: CanvasRenderingContext2D, scene: Scene, radius: F64) {
  glow = glow_of(scene.lamp)
  light = pen.create_radial_gradient(0, 0, 0, 0, 0, radius)
  light.add_color_stop(0, glow.lighter(8.0).css())
  light.add_color_stop(1, glow.lighter(-9.0).css())
  pen.fill_style = light
  pen.fill_rect(-radius, -radius, radius * 2.0, radius * 2.0)
}

fn paint_wedge(scratch: HTMLCanvasElement, scene: Scene, radius: F64) {
  // It's copied once for each sector, so it's no wider than the wedge needs.
  side = (radius * (scene.mirrors.radians() / 2.0).sin() + margin).ceil() * 2.0
  height = radius.ceil() + margin
  if F64(scratch.width) != side { scratch.width = side }
  if F64(scratch.height) != height { scratch.height = height }

  pen = scratch.get_context("2d") else return
  scale = radius / length
  pen.reset()
  pen.translate(side / 2.0, height - margin)
  pen.scale(scale, -scale)

  // Sectors that met exactly would have a hairline between them, so each spills over a little.
  window = wedge_triangle(scene.mirrors, spill: 0.6 / scale)
  outline(pen, window)
  pen.clip()
  paint_chamber_floor(pen)
  paint_glass(pen, scene, window)
}

// A triangle round the wedge, whose sides are `spill` outside the mirrors.
fn wedge_triangle(mirrors: Mirrors, spill: F64) -> List<Point> {
  half = mirrors.radians() / 2.0
  tip = Point { y: -spill / half.sin() }
  side = (length - tip.y) / half.cos()
  [tip, tip + Point.polar(side, pi / 2.0 - half), tip + Point.polar(side, pi / 2.0 + half)]
}
