// Finds the outlines of the places where shards overlap, so that they can be painted in the tints
// that they're scored as.
import ../rules/optics { Lamp }
import ../rules/point { Point }
import ../rules/sight { Layer, Pane, Tint, is_mud, tint }

// A convex piece of the window that has the same glass over all of it.
data Cell { layers: List<Layer>, corners: List<Point> }

// The convex polygons that make up each blend, and the mud, within a convex window.
pub fn overlaps(panes: [Pane], lamp: Lamp, window: [Point]) -> Map<Tint, List<List<Point>>> {
  var found = Map<Tint, List<List<Point>>>()
  for cell in cut_into_cells(panes, lamp, window) {
    look = tint(cell.layers, lamp)
    if look is :blend(_) | :mud { found.get_or_insert(look, []).push(cell.corners) }
  }

  found
}

// Each shard in turn cuts the cells that it lies over. Mud stays mud however much more is piled on
// it, so it's cut no further, and that keeps a crowded chamber quick.
fn cut_into_cells(panes: [Pane], lamp: Lamp, window: [Point]) -> List<Cell> {
  var cells: List<Cell> = [Cell { layers: [], corners: window }]
  for pane in panes {
    uncut = replace(edit cells, [])
    for cell in take uncut {
      if is_mud(cell.layers, lamp) or are_apart(cell.corners, pane.corners) {
        cells.push(cell)
      } else {
        cells.append(cut(cell, pane))
      }
    }
  }

  cells
}

// Two convex polygons are apart if an edge of one has all of the other outside it.
fn are_apart(one: [Point], other: [Point]) -> Bool {
  is_beyond_an_edge(one, other) or is_beyond_an_edge(other, one)
}

fn is_beyond_an_edge(points: [Point], polygon: [Point]) -> Bool {
  polygon.size.any_below(i => {
    points.all(point => point.side_of(polygon[i], polygon[(i + 1) % polygon.size]) < 0.0)
  })
}

// Each of the pane's edges trims a piece off the cell, and what's left is under the pane.
fn cut(cell: Cell, pane: Pane) -> List<Cell> {
  var pieces = List<Cell>(), rest = cell.corners
  for i, from in pane.corners {
    to = pane.corners[(i + 1) % pane.corners.size]
    if rest.all(corner => corner.side_of(from, to) >= 0.0) { continue }
    pieces.push(Cell { layers: cell.layers, corners: left_part(rest, to, from) })
    rest = left_part(rest, from, to)
  }

  pieces.push(Cell { layers: cell.layers + [pane.layer], corners: rest })

  // Where two shards share an edge, a cut leaves scraps that have corners but no area.
  pieces.retain(piece => area(piece.corners) > 0.000_001)
  pieces
}

fn area(polygon: [Point]) -> F64 {
  var doubled = 0.0
  for i in 2..polygon.size { doubled += polygon[i].side_of(polygon[0], polygon[i - 1]) }
  doubled / 2.0
}

fn left_part(polygon: [Point], from: Point, to: Point) -> List<Point> {
  var kept = List<Point>()
  for i, corner in polygon {
    next = polygon[(i + 1) % polygon.size]
    (side, next_side) = (corner.side_of(from, to), next.side_of(from, to))
    if side >= 0.0 { kept.push(corner) }
    if (side >= 0.0) != (next_side >= 0.0) {
      kept.push(corner + (next - corner) * (side / (side - next_side)))
    }
  }

  without_doubles(kept)
}

// A cut through a corner gives that corner twice, a rounding error apart. The edge between the two
// could point anywhere, and would make the polygon seem to exclude points that are inside it.
fn without_doubles(polygon: [Point]) -> List<Point> {
  var kept = List<Point>()
  for i, corner in polygon {
    if (polygon[(i + 1) % polygon.size] - corner).length() > 0.000_001 { kept.push(corner) }
  }

  kept
}
