// What a viewer sees through the wedge. Pay is worked out from a Sight and never from the shards
// themselves, so this is the one place that decides which glass counts.
import json { Json }
import ./glass { Color, Piece }
import ./optics { Lamp, Mirrors, Spot, wedge_length }
import ./point { Point }

// All that it takes to draw a view again.
pub data Scene { pieces: List<Piece>, mirrors: Mirrors, lamp: Lamp }
pub Scene is Json

// The picture is divided into three rings, by distance from its middle.
pub type Ring = heart | middle | rim

pub data Layer { id: Int, color: Color }

// A shard's outline, worked out once for all the spots that are tested against it.
pub data Pane { layer: Layer, corners: List<Point> }

// The shards that lie over one spot.
pub data Stack { ring: Ring, layers: List<Layer> }

// All the spots of a ring that have the same shards over them. Its area is a count of spots.
pub data Patch { ring: Ring, layers: List<Layer>, area: Size }

pub data Sight { patches: List<Patch>, mirrors: Mirrors, lamp: Lamp }

// How a stack of glass looks. A blend's colors are in the order of the table of colors.
pub type Tint = dark | clear(Color) | blend(List<Color>) | mud

pub fn is_mud(layers: [Layer], lamp: Lamp) -> Bool {
  layers.sum(layer => layer.color.depth) > lamp.strength
}

pub fn tint(layers: [Layer], lamp: Lamp) -> Tint {
  claim (result == :mud) == (layers.sum(layer => layer.color.depth) > lamp.strength)

  if is_mud(layers, lamp) { return :mud }
  colors = Color.all.filter(color => layers.any(layer => layer.color == color))
  match colors {
    [] => :dark
    [color] => :clear(color)
    else => :blend(colors)
  }
}

// Even a candle shines through any one shard, so only crowding makes mud.
claim every color: Color {
  every lamp: Lamp { color.depth <= lamp.strength }
}

pub fn pane(piece: Piece) -> Pane {
  Pane { layer: Layer { id: piece.id, color: piece.glass.color }, corners: piece.corners() }
}

fn Pane.covers(self, spot: Spot) -> Bool { spot.point().is_inside(@corners) }

fn ring_of(spot: Spot) -> Ring {
  percent = (spot.x * spot.x + spot.y * spot.y).isqrt() * 100 / wedge_length
  if percent < 45 { :heart } else if percent < 75 { :middle } else { :rim }
}

fn layers_over(panes: [Pane], spot: Spot) -> List<Layer> {
  panes.filter(pane => pane.covers(spot)).map(pane => pane.layer)
}

fn stacks_over(panes: [Pane], spots: [Spot]) -> List<Stack> {
  spots.map(spot => Stack { ring: ring_of(spot), layers: layers_over(panes, spot) })
}

fn gather(stacks: [Stack]) -> List<Patch> {
  var areas = Map<Stack, Size>()
  for stack in stacks { areas.get_or_insert(stack, 0) += 1 }
  areas.map((stack, area) => Patch { ring: stack.ring, layers: stack.layers, area })
}

pub fn look(panes: [Pane], mirrors: Mirrors, lamp: Lamp) -> Sight {
  Sight { patches: gather(stacks_over(panes, mirrors.spots())), mirrors, lamp }
}

pub fn Scene.sight(self) -> Sight { look(@pieces.map(pane), @mirrors, @lamp) }

// If two chambers have the same glass at every spot in the wedge, they give the same sight,
// whatever lies outside it.
pub proof fn only_the_wedge_counts(one: [Pane], other: [Pane], mirrors: Mirrors, lamp: Lamp) {
  require every spot: Spot {
    if spot.is_in_wedge(mirrors) { layers_over(one, spot) == layers_over(other, spot) }
  }

  claim if look(one, mirrors, lamp) returns seen {
    if look(other, mirrors, lamp) returns also_seen { seen == also_seen }
  }
}

// Taking a shard that's outside the wedge out of the chamber changes nothing.
pub proof fn hidden_glass_is_ignored(
  all: [Pane],
  hidden: Size,
  rest: [Pane],
  mirrors: Mirrors,
  lamp: Lamp,
) {
  require hidden < all.size and identical(rest, all[..hidden] + all[hidden + 1..])
  require every spot: Spot {
    if spot.is_in_wedge(mirrors) { not all[hidden].covers(spot) }
  }

  claim if look(all, mirrors, lamp) returns seen {
    if look(rest, mirrors, lamp) returns also_seen { seen == also_seen }
  }

  only_the_wedge_counts(all, rest, mirrors, lamp)
}

pub fn Patch.has(self, id: Int) -> Bool { @layers.any(layer => layer.id == id) }

pub fn Sight.shows(self, id: Int) -> Bool { @patches.any(patch => patch.has(id)) }

// The area of each tint that shows, apart from the dark between the shards.
pub fn Sight.areas(self) -> Map<Tint, Size> {
  var areas = Map<Tint, Size>()
  for patch in @patches {
    if not patch.layers.is_empty() {
      areas.get_or_insert(tint(patch.layers, @lamp), 0) += patch.area
    }
  }

  areas
}

// How much of the glass in view has turned to mud.
pub fn Sight.mud_percent(self) -> Int {
  claim 0 <= result <= 100

  areas = @areas()
  mud = areas.get(:mud) else return 0
  mud * 100 / max(areas.values().sum(), 1)
}

// What would have been seen if one shard hadn't been in the chamber.
pub fn Sight.without(self, id: Int) -> Sight {
  patches =
    @patches.map(patch => Patch { ..patch, layers: patch.layers.filter(layer => layer.id != id) })

  Sight { ..self, patches }
}
