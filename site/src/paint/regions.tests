import ../rules/glass { Color, Glass, Piece }
import ../rules/optics { Mirrors }
import ../rules/samples { Scattered, scatter }
import ../rules/sight { pane }
import ../rules/tumble { Tumble }

const window: List<Point> = [
  Point { x: 0.0, y: -1.0 },
  Point { x: 600.0, y: 1001.0 },
  Point { x: -600.0, y: 1001.0 },
]

fn expect_paint_to_match_score(shards: [Scattered], lamp: Lamp) {
  panes = scatter(shards).map(pane)
  regions = overlaps(panes, lamp, window)
  for spot in Mirrors.twelve.spots() {
    // Right on an edge, rounding could go either way, so this looks just beside the spot.
    point = spot.point() + Point { x: 0.0137, y: 0.0291 }
    layers = panes.filter(pane => point.is_inside(pane.corners)).map(pane => pane.layer)
    painted = regions.keys().filter(look => regions[look].any(cell => point.is_inside(cell)))
    match tint(layers, lamp) {
      :dark | :clear(_) => expect painted.is_empty()
      else => expect painted == [tint(layers, lamp)]
    }
  }
}

test "what's painted at each spot is the tint that's scored there" (
  shards: List<Scattered>,
  lamp: Lamp,
) {
  expect_paint_to_match_score(shards, lamp)
}

fn amber_gems(places: [(Int, Int, Int)]) -> List<Scattered> {
  places.map(((x, y, angle)) => Scattered {
    color: :amber,
    cut: :gem,
    x: i8(x),
    y: u8(y),
    angle: u8(angle),
  })
}

test "shards that share their edges leave no stray mud" {
  gems = amber_gems([(0, 6, 0), (0, 11, 0), (0, 0, 58), (0, 0, 58)])
  expect_paint_to_match_score(gems.map(gem => Scattered { ..gem, color: :violet }), :limelight)
}

test "shards that share their corners leave no gap in the mud" {
  gems = amber_gems([
    (0, 0, 1), (0, 0, 0), (0, 83, 0), (0, 68, 0), (-32, 89, 0), (0, 0, 0), (0, 0, 0), (0, 0, 0),
    (0, 0, 0), (-32, 89, 0), (0, 0, 0), (0, 26, 0),
  ])

  expect_paint_to_match_score(gems, :limelight)
}

test "the most crowded chamber is cut into few enough cells to paint in a frame" (seed: u8) {
  panes = List.filled_by(24, id => {
    glass = Glass { color: Color.all[id % 3], cut: :slab }
    pane(Tumble { motion: :turn, seed }.land(Piece { id, glass }))
  })

  expect cut_into_cells(panes, :arc, window).size < 1500
}
