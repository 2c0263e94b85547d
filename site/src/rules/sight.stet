// What a viewer sees through the wedge. Pay is worked out from a Sight and never from the shards
// themselves, so this is the one place that decides which glass counts.
import json { Json }
import ./glass { Color, Piece }
import ./optics { Lamp, Mirrors, Spot, wedge_length }
import ./point { Point }

// All that it takes to draw a view again.
pub data Scene { pieces: List<Piece>, mirrors: Mirrors, lamp: Lamp }
pub Scene is Json

// The picture is divided into three rings, by distance from its middle. `end_percent` is how far
// out each one goes.
pub table Ring | end_percent: Int {
  heart        | 45
  middle       | 75
  rim          | 100
}

pub data Layer { id: Int, color: Color }

// A shard's outline, worked out once for all the spots that are tested against it.
pub data Pane { layer: Layer, corners: List<Point> }

// The shards that lie over one spot.
pub data Stack { ring: Ring, layers: List<Layer> }

// All the spots of a ring that have the same shards over them. Its area is a count of spots.
pub data Patch { ring: Ring, layers: List<Layer>, area: Size }

pub data Sight { patches: List<Patch>, mirrors: Mirrors, lamp: Lamp }

// How a stack of glass looks. A blend's colors are in the order of the table of colors.
pub type Tint = dark | clear(Color) | blend(List<Color>) | mud

pub fn is_mud(layers: [Layer], lamp: Lamp) -> Bool {
  layers.sum(layer => layer.color.depth) > lamp.strength
}

pub fn tint(layers: [Layer], lamp: Lamp) -> Tint {
  claim (result == :mud) == (layers.sum(layer => layer.color.depth) > lamp.strength)

  if is_mud(layers, lamp) { return :mud }
  colors = Color.all.filter(color => layers.any(layer => layer.color == color))
  match colors {
    [] => :dark
    [color] => :clear(color)
    else => :blend(colors)
  }
}

// Even a candle shines through any one shard, so only crowding makes mud.
claim every color: Color {
  every lamp: Lamp { color.depth <= lamp.strength }
}

pub fn pane(piece: Piece) -> Pane {
  Pane { layer: Layer { id: piece.id, color: piece.glass.color }, corners: piece.corners() }
}

fn Pane.covers(self, spot: Spot) -> Bool { spot.point().is_inside(@corners) }

fn ring_of(spot: Spot) -> Ring {
  percent = (spot.x * spot.x + spot.y * spot.y).isqrt() * 100 / wedge_length
  if percent < Ring.heart.end_percent { return :heart }
  if percent < Ring.middle.end_percent { :middle } else { :rim }
}

fn layers_over(panes: [Pane], spot: Spot) -> List<Layer> {
  claim every layer in result {
    any pane in panes { pane.layer == layer and pane.covers(spot) }
  }

  claim every pane in panes {
    if pane.covers(spot) { result.has(pane.layer) }
  }

  panes.filter(pane => pane.covers(spot)).map(pane => pane.layer)
}

fn stacks_over(panes: [Pane], spots: [Spot]) -> List<Stack> {
  spots.map(spot => Stack { ring: ring_of(spot), layers: layers_over(panes, spot) })
}

fn gather(stacks: [Stack]) -> List<Patch> {
  claim result.sum(patch => patch.area) == stacks.size
  claim every patch in result { stacks.has(Stack { ring: patch.ring, layers: patch.layers }) }
  claim every stack in stacks {
    any patch in result { patch.layers == stack.layers }
  }

  var areas = Map<Stack, Size>()
  for stack in stacks { areas.get_or_insert(stack, 0) += 1 }
  areas.map((stack, area) => Patch { ring: stack.ring, layers: stack.layers, area })
}

pub fn look(panes: [Pane], mirrors: Mirrors, lamp: Lamp) -> Sight {
  Sight { patches: gather(stacks_over(panes, mirrors.spots())), mirrors, lamp }
}

pub fn Scene.sight(self) -> Sight {
  claim result.mirrors == @mirrors and result.lamp == @lamp

  // The areas add up to the wedge's.
  claim result.patches.sum(patch => patch.area) == @mirrors.spots().size

  // Each patch is the glass that lies over some spot in the wedge, and no such glass is missed.
  claim every patch in result.patches {
    any spot in @mirrors.spots() { patch.layers == layers_over(@pieces.map(pane), spot) }
  }

  claim every spot in @mirrors.spots() {
    any patch in result.patches { patch.layers == layers_over(@pieces.map(pane), spot) }
  }

  look(@pieces.map(pane), @mirrors, @lamp)
}

// The shard that a tap on this point takes. In a tie that's the later one, which is painted on top.
pub fn Scene.shard_at(self, point: Point) -> Int? {
  under = @pieces.filter(piece => point.is_inside(piece.corners())).reversed()
  under.min_by(piece => (piece.at - point).length())?.id
}

// If two chambers have the same glass at every spot in the wedge, they give the same sight,
// whatever lies outside it.
pub proof fn only_the_wedge_counts(one: [Pane], other: [Pane], mirrors: Mirrors, lamp: Lamp) {
  require every spot: Spot {
    if spot.is_in_wedge(mirrors) { layers_over(one, spot) == layers_over(other, spot) }
  }

  claim if look(one, mirrors, lamp) returns seen {
    if look(other, mirrors, lamp) returns also_seen { seen == also_seen }
  }
}

// The same goes for whole scenes, which are what the booth charges for.
pub proof fn scenes_differ_only_by_the_wedge(one: Scene, other: Scene) {
  require one.mirrors == other.mirrors and one.lamp == other.lamp
  require every spot: Spot {
    if spot.is_in_wedge(one.mirrors) {
      layers_over(one.pieces.map(pane), spot) == layers_over(other.pieces.map(pane), spot)
    }
  }

  claim if one.sight() returns seen {
    if other.sight() returns also_seen { seen == also_seen }
  }
}

// Taking a shard that's outside the wedge out of the chamber changes nothing.
pub proof fn hidden_glass_is_ignored(
  all: [Pane],
  hidden: Size,
  rest: [Pane],
  mirrors: Mirrors,
  lamp: Lamp,
) {
  require hidden < all.size and identical(rest, all[..hidden] + all[hidden + 1..])
  require every spot: Spot {
    if spot.is_in_wedge(mirrors) { not all[hidden].covers(spot) }
  }

  claim if look(all, mirrors, lamp) returns seen {
    if look(rest, mirrors, lamp) returns also_seen { seen == also_seen }
  }

  only_the_wedge_counts(all, rest, mirrors, lamp)
}

pub fn Patch.has(self, id: Int) -> Bool { @layers.any(layer => layer.id == id) }

pub fn Sight.shows(self, id: Int) -> Bool { @patches.any(patch => patch.has(id)) }

// The area of each tint that shows, apart from the dark between the shards.
pub fn Sight.areas(self) -> Map<Tint, Size> {
  var areas = Map<Tint, Size>()
  for patch in @patches {
    if not patch.layers.is_empty() {
      areas.get_or_insert(tint(patch.layers, @lamp), 0) += patch.area
    }
  }

  areas
}

// How much of the glass in view has turned to mud.
pub fn Sight.mud_percent(self) -> Int {
  claim 0 <= result <= 100

  areas = @areas()
  mud = areas.get(:mud) else return 0
  mud * 100 / max(areas.values().sum(), 1)
}

// What would have been seen if one shard hadn't been in the chamber.
pub fn Sight.without(self, id: Int) -> Sight {
  patches =
    @patches.map(patch => Patch { ..patch, layers: patch.layers.filter(layer => layer.id != id) })

  Sight { ..self, patches }
}
