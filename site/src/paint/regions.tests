import ../rules/optics { Mirrors }
import ../rules/samples { Scattered, scatter }
import ../rules/sight { pane }

const window: List<Point> = [
  Point { x: 0.0, y: -1.0 },
  Point { x: 600.0, y: 1001.0 },
  Point { x: -600.0, y: 1001.0 },
]

test "what's painted on top at each spot is the tint that's scored there" (
  shards: List<Scattered>,
  lamp: Lamp,
) {
  panes = scatter(shards).map(pane)
  regions = overlaps(panes, lamp, window)
  for spot in Mirrors.twelve.spots() {
    // Right on an edge, rounding could go either way, so this looks just beside the spot.
    point = spot.point() + Point { x: 0.0137, y: 0.0291 }
    layers = panes.filter(pane => point.is_inside(pane.corners)).map(pane => pane.layer)
    painted = regions.last_where(region => point.is_inside(region.corners))?.tint
    match tint(layers, lamp) {
      :dark | :clear(_) => expect painted is none
      else => expect painted == tint(layers, lamp)
    }
  }
}
