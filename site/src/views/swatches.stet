// Small drawings of colors and patterns.
import ../paint/shades { Shade, shade_of }
import ../rules/glass { Color }
import ../rules/pattern { Pattern }

pub view Swatch(color: Color) {
  <svg class="swatch" viewBox="-10 -10 20 20" aria-hidden="true">
    <Disc radius={10} color={color}/>
  </svg>
}

// A target whose rings have the pattern's colors.
pub view PatternBadge(pattern: Pattern) {
  <svg viewBox="-10 -10 20 20" role="img" aria-label={spell_out(pattern)}>
    <title>{spell_out(pattern)}</title>
    <Disc radius={10} color={pattern.rim}/>
    <Disc radius={7} color={pattern.middle}/>
    <Disc radius={4} color={pattern.heart}/>
  </svg>
}

fn spell_out(pattern: Pattern) -> Text {
  names = [pattern.heart, pattern.middle, pattern.rim].map(color => color?.name else "no")
  "{names[0]} heart, {names[1]} middle, {names[2]} rim, {pattern.mirrors.sectors} reflections"
}

const unlit = Shade { hue: 285.0, saturation: 30.0, lightness: 9.0 }

view Disc(radius: Int, color: Color?) {
  shade = color.map(shade_of) else unlit

  <circle r={radius} fill="hsl({shade.hue} {shade.saturation}% {shade.lightness}%)"/>
}
