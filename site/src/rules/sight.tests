import ./glass { Glass }
import ./samples { Scattered, gem, scatter, scene_of }

fn tint_of(colors: [Color], lamp: Lamp) -> Tint {
  tint(colors.map(color => Layer { id: 0, color }), lamp)
}

expect tint_of([], :candle) == :dark
expect tint_of([:ruby], :candle) == :clear(:ruby)
expect tint_of([:green, :green], :candle) == :clear(:green)
expect tint_of([:rose, :green], :candle) == :blend([:green, :rose])
expect tint_of([:green, :amber, :aqua], :candle) == :mud
expect tint_of([:green, :amber, :aqua], :oil) == :blend([:green, :amber, :aqua])
expect tint_of([:ruby, :green], :oil) == :mud
expect tint_of([:ruby, :green], :gas) == :blend([:green, :ruby])
expect tint_of([:ruby, :ruby], :limelight) == :mud
expect tint_of([:ruby, :opal, :cobalt], :arc) == :mud

fn area_of(scene: Scene, wanted: Tint) -> Int { scene.sight().areas().get(wanted) else 0 }

test "a gem's area is a hexagon's, and half of that when a mirror cuts it in two" {
  // The hexagon has 3 × 170 × 146 square units, and a spot stands for 400, which makes 186.
  expect 180 <= area_of(scene_of([gem(0, :aqua, 0.0, 700.0)]), :clear(:aqua)) <= 192
  expect 88 <= area_of(scene_of([gem(0, :aqua, 350.0, 606.0)]), :clear(:aqua)) <= 98
}

test "a gem that wide mirrors show can be hidden by narrow ones" {
  pieces: List<Piece> = [gem(0, :ruby, 330.0, 750.0)]
  expect area_of(scene_of(pieces), :clear(:ruby)) > 100
  expect scene_of(pieces, mirrors: :twenty_four).sight().areas().is_empty()
}

test "glass beyond the rim, or behind the mirrors, isn't seen" {
  pieces: List<Piece> = [gem(0, :ruby, 0.0, 1160.0), gem(1, :opal, 0.0, -160.0)]
  expect scene_of(pieces).sight().areas().is_empty()
}

test "glass that's crowded only outside the wedge makes no mud" {
  pieces: List<Piece> = [gem(0, :ruby, 380.0, 600.0), gem(1, :opal, 600.0, 520.0)]
  expect scene_of(pieces).sight().areas().keys() == [:clear(:ruby)]
}

test "leaving a shard out of a sight is the same as taking it out of the chamber" (
  shards: List<Scattered>,
  lamp: Lamp,
) {
  pieces = scatter(shards)
  rest = pieces.filter(piece => piece.id != 0)
  expect scene_of(pieces, lamp: lamp).sight().without(0).areas()
    == scene_of(rest, lamp: lamp).sight().areas()
}

test "a tap takes the shard under it whose middle is nearest, or the top one in a tie" {
  scene = scene_of([gem(1, :ruby, 0.0, 400.0), gem(2, :opal, 0.0, 500.0)])
  expect [440.0, 460.0, 450.0].map(y => scene.shard_at(Point { y })) == [some(1), some(2), some(2)]
  expect scene.shard_at(Point { y: 700.0 }) is none
}

test "a tap doesn't take a shard that it misses, however near its middle is" {
  sliver = Piece { id: 2, glass: Glass { color: :aqua, cut: :sliver }, at: Point { y: 600.0 } }
  expect scene_of([gem(1, :ruby, 0.0, 400.0), sliver]).shard_at(Point { y: 520.0 }) == 1
}
