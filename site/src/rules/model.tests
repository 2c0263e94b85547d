// A slow, plain version of "How a view is paid for" in README.md. It goes spot by spot, and shares
// only the tables and the shards' outlines with the real code. Keep it that way.
import ./glass { Color }
import ./pattern { Pattern }
import ./point { Point }
import ./receipt { Line, Reason }
import ./sight { Scene }

// A spot that has glass over it, and how far it is from the middle of the picture.
pub data Covered { distance: F64, colors: List<Color>, is_mud: Bool }

pub fn survey(scene: Scene) -> List<Covered> {
  half = (180.0 / F64(scene.mirrors.sectors)).to_radians()
  outlines = scene.pieces.map(piece => (piece.glass.color, piece.corners()))
  var covered = List<Covered>()
  for y in 10..1000 by 20 {
    for x in -490..500 by 20 {
      distance = F64(x * x + y * y).sqrt()
      if distance > 1000.0 or F64(x).atan2(F64(y)).abs() > half { continue }
      over =
        outlines.filter(outline => encloses(outline.1, F64(x), F64(y))).map(outline => outline.0)
      if over.is_empty() { continue }
      is_mud = over.sum(color => color.depth) > scene.lamp.strength
      covered.push(Covered { distance, colors: Color.all.filter(color => over.has(color)), is_mud })
    }
  }

  covered
}

// A line that runs right from a point inside a polygon crosses its edges an odd number of times.
fn encloses(corners: [Point], x: F64, y: F64) -> Bool {
  var crossings = 0
  for i, from in corners {
    to = corners[(i + 1) % corners.size]
    if (from.y > y) != (to.y > y)
        and from.x + (to.x - from.x) * (y - from.y) / (to.y - from.y) > x {
      crossings += 1
    }
  }

  crossings % 2 == 1
}

pub fn pattern_for(scene: Scene, covered: [Covered]) -> Pattern {
  Pattern {
    mirrors: scene.mirrors,
    heart: leader(covered.filter(spot => spot.distance < 450.0)),
    middle: leader(covered.filter(spot => 450.0 <= spot.distance < 750.0)),
    rim: leader(covered.filter(spot => 750.0 <= spot.distance)),
  }
}

// The color that's first in the shop wins a tie.
fn leader(ring: [Covered]) -> Color? {
  var best: Color? = none, most = 0
  for color in Color.all {
    area = ring.count(spot => not spot.is_mud and spot.colors.has(color))
    if area > most { (best, most) = (color, area) }
  }

  best
}

pub fn ticket_for(scene: Scene, covered: [Covered], favorite: Color, repeats: Int) -> List<Line> {
  bright = covered.filter(spot => not spot.is_mud).map(spot => spot.colors)
  var lines = List<Line>()
  for color in Color.all {
    write(edit lines, :clear(color), scaled(color.appeal, bright.count(seen => seen == [color])))
  }

  blends = blends_for(covered)
  write(edit lines, :overlaps(blends.size), blends.sum(blend => blend.1))
  write(edit lines, :mirrors(scene.mirrors), percent_more(lines, scene.mirrors.bonus_percent))
  write(edit lines, :lamp(scene.lamp), percent_more(lines, scene.lamp.bonus_percent))
  mud = covered.count(spot => spot.is_mud) * 100 / max(covered.size, 1)
  write(edit lines, :mud(mud), -(so_far(lines) * mud / 100))
  if bright.has([favorite]) {
    write(edit lines, :favorite(favorite), percent_more(lines, 25))
  }

  if repeats == 0 {
    write(edit lines, :fresh, percent_more(lines, 25))
  } else if so_far(lines) == 0 {
    write(edit lines, :refund, -1)
  } else {
    write(edit lines, :repeat(repeats), so_far(lines) / (repeats + 1) - so_far(lines))
  }

  [Line { reason: :door, cents: 1 }] + lines
}

// The same ticket at a booth with a tip jar. A repeat has to pay less than anyone would have fresh.
pub fn jar_ticket_for(
  scene: Scene,
  covered: [Covered],
  favorite: Color,
  repeats: Int,
) -> List<Line> {
  var lines = ticket_for(scene, covered, favorite, repeats)
  paid = rounded_up(so_far(lines))
  fresh = Color.all.map(other => rounded_up(so_far(ticket_for(scene, covered, other, 0))))
  if repeats == 0 or fresh.all(cents => paid < cents) {
    write(edit lines, :change, paid - so_far(lines))
  }

  lines
}

fn rounded_up(cents: Int) -> Int { (cents + 4) / 5 * 5 }

// Each blend's colors and cents, in no particular order.
pub fn blends_for(covered: [Covered]) -> List<(List<Color>, Int)> {
  bright = covered.filter(spot => not spot.is_mud).map(spot => spot.colors)
  var blends = List<(List<Color>, Int)>()
  for blend in Set.of(bright.filter(seen => seen.size > 1)) {
    area = bright.count(seen => seen == blend)
    blends.push((blend, scaled(blend.sum(color => color.appeal) * 3 / 4, area)))
  }

  blends
}

fn write(edit lines: List<Line>, reason: Reason, cents: Int) {
  if cents != 0 { lines.push(Line { reason, cents }) }
}

fn so_far(lines: [Line]) -> Int { lines.sum(line => line.cents) }
fn percent_more(lines: [Line], percent: Int) -> Int { (so_far(lines) * percent + 99) / 100 }
fn scaled(appeal: Int, area: Int) -> Int { (appeal * area.isqrt() + 13) / 14 }

// The commissions as the owner wrote them: reflections, heart, middle and rim, and then the fee.
const commissions: List<(Text, Int)> = [
  ("6 green any amber", 30), ("6 amber green aqua", 100), ("8 lemon any aqua", 200),
  ("8 lemon amber any", 300), ("10 rose lemon green", 800), ("6 aqua rose cobalt", 1500),
  ("12 cobalt lemon cobalt", 3000), ("8 violet cobalt rose", 5000),
  ("16 opal violet cobalt", 10_000), ("24 ruby opal ruby", 25_000),
]

// The fees that each peep of a game earns, given all of its patterns from the start.
pub fn fees_for_each(patterns: [Pattern]) -> List<Int> {
  var unfilled = copy commissions, fees = List<Int>()
  for i, pattern in patterns {
    is_fresh = not patterns[max(i - 12, 0)..i].has(pattern)
    won = unfilled[..min(unfilled.size, 3)].filter(row => is_fresh and asks_for(row.0, pattern))
    unfilled.retain(row => not won.has(row))
    fees.push(won.sum(row => row.1))
  }

  fees
}

fn asks_for(row: Str, pattern: Pattern) -> Bool {
  words = row.split(' ').list()
  rings = [pattern.heart, pattern.middle, pattern.rim]
  words[0] == "{pattern.mirrors.sectors}"
    and 3.all_below(i => words[i + 1] == "any" or words[i + 1] == (rings[i]?.name else "empty"))
}
