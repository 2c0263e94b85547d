import math { pi }
import test_tabs { BrowserTab, TestColor, css, role }
import ../helpers { open_booth }
import ../rules/booth { booth_of }
import ../rules/glass { Piece }
import ../rules/optics { Mirrors }
import ../rules/point { Point }
import ../rules/samples { gem }
import ../rules/tumble { Tumble }

with test_tabs

// The color at so many degrees clockwise from the top, and so many thousandths of the way out.
fn color_in_view(
  tab: BrowserTab,
  degrees: F64,
  distance: F64,
  label: Str = "The view through the eyepiece",
) -> TestColor {
  view = role(:img, label)
  radius = tab.bounding_box(view).width / 2.0
  offset = Point.polar(radius * distance / 1000.0, (degrees - 90.0).to_radians())
  tab.color_at(view, radius + offset.x, radius + offset.y)
}

fn is_ruby(color: TestColor) -> Bool { color.r > 150 and color.g < 110 }
fn is_dark(color: TestColor) -> Bool { color.r < 100 and color.g < 45 and color.a == 255 }

test "a shard shows once in every sector, all the way round" {
  set_time_limit(2m)
  mirrors = each(Mirrors.all)
  tab = open_booth(booth_of([gem(0, :ruby, 0.0, 700.0)], mirrors: mirrors))
  for sector in 0..mirrors.sectors {
    middle = (F64(sector) + 0.5) * 360.0 / F64(mirrors.sectors)
    expect is_ruby(color_in_view(tab, middle, 700.0))
    expect is_dark(color_in_view(tab, middle, 400.0))
  }
}

test "every second sector is a mirror image" {
  // This gem is 20° from the wedge's middle, and so 10° from one of the mirrors.
  tab = open_booth(booth_of([gem(0, :ruby, 240.0, 658.0)]))
  for degrees in [50.0, 70.0, 170.0, 190.0, 290.0, 310.0] {
    expect is_ruby(color_in_view(tab, degrees, 700.0))
    expect is_dark(color_in_view(tab, degrees + 60.0, 700.0))
  }
}

test "the sectors are mirror images between each pair of mirrors, as they're fitted in turn" {
  set_time_limit(2m)

  // This gem has a flat side along the wedge's middle, so it's in only the clockwise half.
  tab = open_booth(booth_of([Piece { ..gem(0, :ruby, 146.0, 750.0), angle: pi / 2.0 }]))
  for mirrors in Mirrors.all.reversed() {
    tab.click("Fit {mirrors.sectors} reflections")
    width = 360.0 / F64(mirrors.sectors)
    for sector in 0..mirrors.sectors {
      first_half = color_in_view(tab, (F64(sector) + 0.25) * width, 750.0)
      second_half = color_in_view(tab, (F64(sector) + 0.75) * width, 750.0)
      (with_gem, without) = if sector % 2 == 0 {
        (second_half, first_half)
      } else {
        (first_half, second_half)
      }

      expect is_ruby(with_gem) and is_dark(without)
    }
  }
}

// A ruby beyond one of the mirrors, with a flat side along it that's `depth` inside the wedge.
// `side` is 1 for the clockwise mirror, and -1 for the other.
fn ruby_along_mirror(mirrors: Mirrors, side: F64, distance: F64, depth: F64) -> Piece {
  lean = -side * pi / F64(mirrors.sectors)
  at = Point { x: side * (146.2 - depth), y: distance }.rotated(lean)
  Piece { ..gem(0, :ruby, at.x, at.y), angle: pi / 2.0 + lean }
}

test "glass that's just inside a mirror is drawn and scored, and just outside it's neither" {
  set_time_limit(2m)
  mirrors = each(Mirrors.all)
  side = each(1.0, -1.0)
  inside = ruby_along_mirror(mirrors, side, 800.0, 20.0)
  outside = Piece { ..ruby_along_mirror(mirrors, -side, 800.0, -4.0), id: 11 }
  booth = booth_of([inside, outside], mirrors: mirrors)
  expect booth.scene().sight().shows(0) and not booth.scene().sight().shows(11)

  // Each seam between sectors is one of the mirrors, and the top one is the counterclockwise
  // mirror.
  tab = open_booth(booth)
  for seam in 0..mirrors.sectors {
    has_ruby = (seam % 2 == 1) == (side > 0.0)

    // Half a degree is 7 units here, and two and a half are 35.
    for beside in [-2.5, -0.5, 0.5, 2.5] {
      color = color_in_view(tab, F64(seam) * 360.0 / F64(mirrors.sectors) + beside, 800.0)
      expect is_ruby(color) == (has_ruby and beside.abs() < 1.0)
    }
  }
}

test "glass outside the wedge isn't drawn, and glass that's too deep is drawn as mud" {
  tab = open_booth(booth_of([
    gem(0, :ruby, 0.0, 400.0), gem(1, :opal, 0.0, 400.0), gem(2, :ruby, 680.0, 520.0),
  ]))

  expect color_in_view(tab, 30.0, 400.0) == TestColor { r: 75, g: 62, b: 48, a: 255 }
  for step in 0..24 { expect is_dark(color_in_view(tab, F64(step) * 15.0, 856.0)) }
}

test "the view reaches its rim on a screen with 1.43 pixels to the page's one" {
  tab = open_booth(booth_of([gem(0, :ruby, 0.0, 850.0)], mirrors: :ten))
  tab.resize(1280, 800, pixel_ratio: 1.43)
  tab.reload()
  expect is_ruby(color_in_view(tab, 18.0, 850.0))
}

// Scaling and zoom multiply, so a screen can have almost any number of pixels to the page's one.
test "every picture reaches its rim, however dense the screen is" {
  set_time_limit(3m)
  mirrors = each(Mirrors.all)

  // A nudge carries this ruby to the middle of the wedge's rim.
  var booth = booth_of([gem(0, :ruby, 68.0, 843.0)], mirrors: mirrors)
  _ = booth.show(Tumble { motion: :nudge, seed: 1 })
  tab = open_booth(booth)
  for percent in 92..=211 by 17 {
    tab.resize(1280, 800, pixel_ratio: F64(percent) / 100.0)
    tab.reload()
    tab.click("Album")
    expect_ruby_at_rim(tab, mirrors, "The view through the eyepiece")
    expect_ruby_at_rim(tab, mirrors, "The view that was paid for")
    expect_ruby_at_rim(tab, mirrors, "Peep 1")
    tab.click(css(".gallery button"))
    expect_ruby_at_rim(tab, mirrors, "Peep 1 at full size")
  }
}

fn expect_ruby_at_rim(tab: BrowserTab, mirrors: Mirrors, label: Str) {
  expect is_ruby(color_in_view(tab, 180.0 / F64(mirrors.sectors), 850.0, label: label))
}
