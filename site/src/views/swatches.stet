// Small drawings of colors, patterns, shards and mirrors.
import ../paint/shades { Shade, shade_of }
import ../rules/commission { Commission }
import ../rules/glass { Color, Glass, Piece }
import ../rules/optics { Mirrors }
import ../rules/pattern { Pattern }
import ../rules/point { Point }

pub view Swatch(color: Color) {
  <svg class="swatch" viewBox="-10 -10 20 20" aria-hidden="true">
    <Disc radius={10} shade={shade_of(color)}/>
  </svg>
}

// A target whose rings have the pattern's colors.
pub view PatternBadge(pattern: Pattern) {
  <svg viewBox="-10 -10 20 20" role="img" aria-label={spell_out(pattern)}>
    <title>{spell_out(pattern)}</title>
    <Rings heart={pattern.heart} middle={pattern.middle} rim={pattern.rim} blank={unlit}/>
  </svg>
}

fn spell_out(pattern: Pattern) -> Text {
  names = [pattern.heart, pattern.middle, pattern.rim].map(color => color?.name else "no")
  "{names[0]} heart, {names[1]} middle, {names[2]} rim, {pattern.mirrors.sectors} reflections"
}

// A ring that may be any color is gray. The words beside the badge say all that it does.
pub view CommissionBadge(wanted: Commission) {
  <svg viewBox="-10 -10 20 20" aria-hidden="true">
    <Rings heart={wanted.heart} middle={wanted.middle} rim={wanted.rim} blank={gray}/>
  </svg>
}

const gray = Shade { hue: 0.0, saturation: 0.0, lightness: 42.0 }
const unlit = Shade { hue: 285.0, saturation: 30.0, lightness: 9.0 }

// `blank` is the shade of a ring that has no color.
view Rings(heart: Color?, middle: Color?, rim: Color?, blank: Shade) {
  <Disc radius={10} shade={rim.map(shade_of) else blank}/>
  <Disc radius={7} shade={middle.map(shade_of) else blank}/>
  <Disc radius={4} shade={heart.map(shade_of) else blank}/>
}

view Disc(radius: Int, shade: Shade) {
  <circle r={radius} fill="hsl({shade.hue} {shade.saturation}% {shade.lightness}%)"/>
}

// The id gives the shard its own width, as it does in the chamber.
pub view ShardIcon(glass: Glass, id: Int = 0) {
  shade = shade_of(glass.color)
  corners = Piece { id, glass, angle: -0.8 }.corners()

  <svg class="shard-icon" viewBox="-300 -300 600 600" aria-hidden="true">
    <polygon
      points={svg_points(corners, 1.0)}
      fill="hsl({shade.hue} {shade.saturation}% {shade.lightness}%)"
    />
    <polygon points={svg_points(corners, 0.56)} fill="#fff5"/>
  </svg>
}

// A wheel with a slice for each reflection.
pub view MirrorsIcon(mirrors: Mirrors) {
  <svg class="mirrors-icon" viewBox="-10 -10 20 20" aria-hidden="true">
    <circle r="10" fill="currentColor" opacity="0.25"/>
    for sector in 0..mirrors.sectors by 2 {
      edges = [sector, sector + 1].map(edge => Point.polar(10.0, F64(edge) * mirrors.radians()))
      <path
        d="M 0 0 L {edges[0].x} {edges[0].y} A 10 10 0 0 1 {edges[1].x} {edges[1].y}"
        fill="currentColor"
      />
    }
  </svg>
}

fn svg_points(corners: [Point], scale: F64) -> Text {
  corners.map(corner => "{(corner.x * scale).round()},{(corner.y * scale).round()}").join(" ")
}
