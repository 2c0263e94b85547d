// The colors that the glass and the lamps are painted in.
import ../rules/glass { Color }
import ../rules/optics { Lamp }
import ../rules/point { Point }

// A color in the HSL model. The hue is in degrees, and the others are percentages.
pub data Shade { hue: F64, saturation: F64, lightness: F64 }

pub fn shade_of(color: Color) -> Shade {
  match color {
    :green => Shade { hue: 138.0, saturation: 72.0, lightness: 40.0 }
    :amber => Shade { hue: 31.0, saturation: 100.0, lightness: 51.0 }
    :aqua => Shade { hue: 186.0, saturation: 88.0, lightness: 47.0 }
    :lemon => Shade { hue: 55.0, saturation: 100.0, lightness: 55.0 }
    :rose => Shade { hue: 325.0, saturation: 95.0, lightness: 67.0 }
    :cobalt => Shade { hue: 226.0, saturation: 95.0, lightness: 53.0 }
    :violet => Shade { hue: 274.0, saturation: 88.0, lightness: 56.0 }
    :opal => Shade { hue: 215.0, saturation: 65.0, lightness: 86.0 }
    :ruby => Shade { hue: 351.0, saturation: 96.0, lightness: 48.0 }
  }
}

// A blend lies between its colors on the wheel, and glows a little brighter than they do.
pub fn blend_of(colors: [Color]) -> Shade {
  var direction = Point {}, lightness = 0.0
  for color in colors {
    shade = shade_of(color)
    direction += Point.polar(100.0 - shade.lightness, shade.hue.to_radians())
    lightness += shade.lightness / F64(colors.size)
  }

  Shade { hue: direction.angle().to_degrees(), saturation: 96.0, lightness: lightness * 0.6 + 34.0 }
}

pub fn Shade.lighter(self, by: F64) -> Shade {
  Shade { ..self, lightness: (@lightness + by).clamp(0.0, 96.0) }
}

pub fn Shade.css(self, opacity: F64 = 1.0) -> Text {
  "hsl({@hue.to_fixed(0)} {@saturation.to_fixed(0)}% {@lightness.to_fixed(0)}% / {opacity})"
}

pub const mud = Shade { hue: 32.0, saturation: 22.0, lightness: 24.0 }

// The glow of a lamp between the shards.
pub fn glow_of(lamp: Lamp) -> Shade {
  match lamp {
    :candle => Shade { hue: 335.0, saturation: 50.0, lightness: 13.0 }
    :oil => Shade { hue: 315.0, saturation: 50.0, lightness: 15.0 }
    :gas => Shade { hue: 285.0, saturation: 50.0, lightness: 17.0 }
    :limelight => Shade { hue: 262.0, saturation: 50.0, lightness: 20.0 }
    :arc => Shade { hue: 228.0, saturation: 62.0, lightness: 22.0 }
  }
}
