// Finds the outlines of the places where shards overlap, so that they can be painted in the tints
// that they're scored as.
import ../rules/optics { Lamp }
import ../rules/point { Point }
import ../rules/sight { Layer, Pane, Tint, tint }

pub data Region { tint: Tint, corners: List<Point> }

// The blends and the mud within a convex window. Regions lie on top of one another, and are in the
// order to paint them: blends of more colors come later, and mud comes last.
pub fn overlaps(panes: [Pane], lamp: Lamp, window: [Point]) -> List<Region> {
  // With deep glass first, a stack gets to mud in fewer layers, and the search stops there.
  deepest_first = panes.sorted_by(pane => -pane.layer.color.depth)
  var found = List<Region>()
  stack_up(edit found, [], window, deepest_first, lamp)
  found.sorted_by(region => match region.tint {
    :blend(colors) => colors.size
    else => Int.max_value()
  })
}

// Tries each of `others` on top of `layers`, which all cover the polygon `shared`.
fn stack_up(
  edit found: List<Region>,
  layers: [Layer],
  shared: [Point],
  others: [Pane],
  lamp: Lamp,
) {
  below = tint(layers, lamp)
  for i, pane in others {
    corners = intersection(shared, pane.corners)
    if corners.size < 3 { continue }
    deeper = layers + [pane.layer]
    look = tint(deeper, lamp)
    if look != :mud { stack_up(edit found, deeper, corners, others[i + 1..], lamp) }
    if look != below and look is not :clear(_) { found.push(Region { tint: look, corners }) }
  }
}

// Both polygons are convex, so one can be trimmed along each edge of the other in turn.
fn intersection(polygon: [Point], other: [Point]) -> List<Point> {
  var corners: List<Point> = polygon
  for i, from in other {
    if corners.is_empty() { break }
    corners = left_part(corners, from, other[(i + 1) % other.size])
  }

  corners
}

fn left_part(polygon: [Point], from: Point, to: Point) -> List<Point> {
  var kept = List<Point>()
  for i, corner in polygon {
    next = polygon[(i + 1) % polygon.size]
    (side, next_side) = (corner.side_of(from, to), next.side_of(from, to))
    if side >= 0.0 { kept.push(corner) }
    if (side >= 0.0) != (next_side >= 0.0) {
      kept.push(corner + (next - corner) * (side / (side - next_side)))
    }
  }

  kept
}
