// What the crowd remembers of a view, and so what counts as a repeat.
import json { Json }
import ./glass { Color }
import ./optics { Mirrors }
import ./sight { Ring, Sight, tint }

// How many peeps back the crowd can remember.
pub const memory_span = 12

// Two views are the same pattern if they have as many reflections, and the same color leads in each
// ring. A ring that shows only darkness or mud has no color.
pub data Pattern { mirrors: Mirrors, heart: Color?, middle: Color?, rim: Color? }
pub Pattern is Json

pub fn pattern_of(sight: Sight) -> Pattern {
  Pattern {
    mirrors: sight.mirrors,
    heart: leading_color(sight, :heart),
    middle: leading_color(sight, :middle),
    rim: leading_color(sight, :rim),
  }
}

fn leading_color(sight: Sight, ring: Ring) -> Color? {
  bright = sight.patches.filter(patch => {
    patch.ring == ring and tint(patch.layers, sight.lamp) != :mud
  })

  areas = Color.all.map(color => {
    showing = bright.filter(patch => patch.layers.any(layer => layer.color == color))
    (color, showing.sum(patch => patch.area))
  })

  (leader, area) = try areas.max_by(entry => entry.1)
  if area > 0 { leader } else { none }
}

// The latest patterns, oldest first.
pub type Memory { pub readonly patterns: List<Pattern> }
  claim @patterns.size <= memory_span

pub Memory is Json

pub fn Memory.new() -> Memory { Memory { patterns: [] } }

pub fn Memory.times_seen(self, pattern: Pattern) -> Size {
  claim (result > 0) == @patterns.has(pattern)

  @patterns.count(seen => seen == pattern)
}

pub fn Memory.remember(edit self, pattern: Pattern) {
  claim @patterns == latest(old @patterns + [pattern])

  if @patterns.size == memory_span { @patterns.remove_range(0, 1) }
  @patterns.push(pattern)
}

// As many of the newest patterns as the crowd can remember.
pub spec fn latest(patterns: [Pattern]) -> [Pattern] {
  patterns[max(patterns.size - memory_span, 0)..]
}
