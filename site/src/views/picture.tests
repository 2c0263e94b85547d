import test_tabs { BrowserTab, TestColor, role }
import ../helpers { booth_of, open_booth }
import ../rules/optics { Mirrors }
import ../rules/point { Point }
import ../rules/samples { gem }

with test_tabs

// The color at so many degrees clockwise from the top, and so many thousandths of the way out.
fn color_in_view(tab: BrowserTab, degrees: F64, distance: F64) -> TestColor {
  view = role(:img, "The view through the eyepiece")
  radius = tab.bounding_box(view).width / 2.0
  offset = Point.polar(radius * distance / 1000.0, (degrees - 90.0).to_radians())
  tab.color_at(view, radius + offset.x, radius + offset.y)
}

fn is_ruby(color: TestColor) -> Bool { color.r > 150 and color.g < 110 }
fn is_dark(color: TestColor) -> Bool { color.r < 100 and color.g < 45 and color.a == 255 }

test "a shard shows once in every sector, all the way round" {
  mirrors = each(Mirrors.six, Mirrors.ten, Mirrors.twenty_four)
  tab = open_booth(booth_of([gem(0, :ruby, 0.0, 700.0)], mirrors: mirrors))
  for sector in 0..mirrors.sectors {
    middle = (F64(sector) + 0.5) * 360.0 / F64(mirrors.sectors)
    expect is_ruby(color_in_view(tab, middle, 700.0))
    expect is_dark(color_in_view(tab, middle, 400.0))
  }
}

test "every second sector is a mirror image" {
  // This gem is 20° from the wedge's middle, and so 10° from one of the mirrors.
  tab = open_booth(booth_of([gem(0, :ruby, 240.0, 658.0)]))
  for degrees in [50.0, 70.0, 170.0, 190.0, 290.0, 310.0] {
    expect is_ruby(color_in_view(tab, degrees, 700.0))
    expect is_dark(color_in_view(tab, degrees + 60.0, 700.0))
  }
}

test "glass outside the wedge isn't drawn, and glass that's too deep is drawn as mud" {
  tab = open_booth(booth_of([
    gem(0, :ruby, 0.0, 400.0), gem(1, :opal, 0.0, 400.0), gem(2, :ruby, 680.0, 520.0),
  ]))

  expect color_in_view(tab, 30.0, 400.0) == TestColor { r: 75, g: 62, b: 48, a: 255 }
  for step in 0..24 { expect is_dark(color_in_view(tab, F64(step) * 15.0, 856.0)) }
}
