import ./model
import ./samples { Scattered, gem, scatter, scene_of }
import ./sight { Layer, Patch }

fn patch(colors: [Color], area: Size) -> Patch {
  Patch { ring: :middle, layers: colors.map(color => Layer { id: Int(color), color }), area }
}

fn listed(receipt: Receipt) -> List<(Reason, Int)> {
  receipt.lines.map(line => (line.reason, line.cents))
}

// There are 500 spots of glass here, and 100 of them are mud.
fn busy_sight() -> Sight {
  Sight {
    patches: [
      patch([], 300), patch([:ruby], 196), patch([:cobalt], 49), patch([:green, :cobalt], 144),
      patch([:green, :rose], 11), patch([:ruby, :cobalt], 100),
    ],
    mirrors: :ten,
    lamp: :oil,
  }
}

test "a busy view is charged as it would be by hand" {
  receipt = ticket_before_change(busy_sight(), :cobalt, 0)
  expect listed(receipt) == [
    (:door, 1),
    (:clear(:cobalt), 6),      // 11 × 7/14, rounded up
    (:clear(:ruby), 45),       // 45 × 14/14
    (:overlaps(2), 10),        // 9 × 12/14 and 6 × 3/14, each rounded up
    (:mirrors(:ten), 61),      // 100% of 61
    (:lamp(:oil), 25),         // 20% of 122
    (:mud(20), -29),           // 20% of 147
    (:favorite(:cobalt), 30),  // A quarter of 118
    (:fresh, 37),              // A quarter of 148
  ]

  expect receipt.total == 186
}

test "a favorite that only shows in a blend earns no tip" {
  expect ticket_before_change(busy_sight(), :green, 0).total == 1 + 118 + 30
}

test "a repeat earns a half, and then a third" {
  expect listed(ticket_before_change(busy_sight(), :cobalt, 1)).last() == some((:repeat(1), -74))
  expect ticket_before_change(busy_sight(), :cobalt, 2).total == 1 + 49
}

test "an empty wedge earns the penny, and a second one has to give it back" {
  empty = scene_of([gem(0, :ruby, 600.0, 300.0)], mirrors: :twelve, lamp: :arc).sight()
  expect listed(ticket_before_change(empty, :ruby, 0)) == [(:door, 1)]
  expect listed(ticket_before_change(empty, :ruby, 1)) == [(:door, 1), (:refund, -1)]
}

test "ruby and opal earn nothing where they lie on one another" {
  heaped = scene_of([gem(0, :ruby, 0.0, 600.0), gem(11, :opal, 0.0, 600.0)])
  expect ticket_before_change(heaped.sight(), :ruby, 0).total == 1
}

test "a shard outside the wedge changes no line" (
  shards: List<Scattered>,
  mirrors: Mirrors,
  lamp: Lamp,
  color: Color,
) {
  pieces = scatter(shards)
  with_hidden = scene_of([gem(99, color, 500.0, 400.0)] + pieces, mirrors: mirrors, lamp: lamp)
  without = scene_of(pieces, mirrors: mirrors, lamp: lamp)
  expect ticket_before_change(with_hidden.sight(), color, 0)
    == ticket_before_change(without.sight(), color, 0)
}

test "the blends are those that a plain model finds, and add up to the line for overlaps" (
  shards: List<Scattered>,
  mirrors: Mirrors,
  lamp: Lamp,
) {
  scene = scene_of(scatter(shards), mirrors: mirrors, lamp: lamp)
  (blends, expected) = (blends_in(scene.sight()), model.blends_for(model.survey(scene)))
  expect blends.size == expected.size
  expect expected.all(((colors, cents)) => blends.has(Blend { colors, cents }))
  line = ticket_before_change(scene.sight(), :green, 0).lines
    .first_where(line => line.reason is :overlaps(_))
  expect (line?.cents else 0) == blends.sum(blend => blend.cents)
}

test "the change is a ticket's last line, and a round ticket has none" {
  expect listed(whole_ticket(busy_sight(), :cobalt, 0, true))
    == listed(ticket_before_change(busy_sight(), :cobalt, 0)) + [(Reason.change, 4)]
  expect whole_ticket(busy_sight(), :cobalt, 0, true).total == 190
  expect whole_ticket(busy_sight(), :cobalt, 2, true)
    == ticket_before_change(busy_sight(), :cobalt, 2)
  expect whole_ticket(busy_sight(), :cobalt, 0, false)
    == ticket_before_change(busy_sight(), :cobalt, 0)
}

// Green glass that's worth just this much.
fn green_worth(cents: Size) -> Sight {
  Sight { patches: [patch([:green], cents * cents * 49)], mirrors: :six, lamp: :candle }
}

test "a repeat is rounded up unless it would then pay as much as a fresh view" {
  // Each row has what the glass is worth, and then what's paid fresh and for a first repeat, by a
  // viewer who isn't fond of green and by one who is.
  (worth, paid) = each(
    (1, [5, 1, 5, 2]),
    (2, [5, 2, 5, 2]),
    (3, [5, 2, 10, 3]),
    (4, [10, 5, 10, 5]),
    (8, [15, 5, 15, 10]),
  )

  peeps = [(Color.ruby, 0), (Color.ruby, 1), (Color.green, 0), (Color.green, 1)]
  expect peeps.map(peep => whole_ticket(green_worth(worth), peep.0, peep.1, true).total) == paid
}

test "a poor view's repeat is rounded up if every viewer would have tipped for it fresh" {
  specks = Color.all.map(color => patch([color], 1))
  sight = Sight { patches: specks + [patch([:ruby, :opal], 50)], mirrors: :six, lamp: :candle }
  expect lines_for_glass(sight).total == 3
  expect whole_ticket(sight, :green, 0, true).total == 10
    and whole_ticket(sight, :green, 1, true).total == 5
}

test "an empty wedge's penny is rounded up, but a refund leaves nothing to round" {
  empty = scene_of([]).sight()
  expect listed(whole_ticket(empty, :ruby, 0, true)) == [(:door, 1), (:change, 4)]
  expect listed(whole_ticket(empty, :ruby, 1, true)) == [(:door, 1), (:refund, -1)]
}

test "with a jar, a ticket is the one that a plain model gives" (
  shards: List<Scattered>,
  mirrors: Mirrors,
  favorite: Color,
) {
  scene = scene_of(scatter(shards), mirrors: mirrors)
  (sight, covered) = (scene.sight(), model.survey(scene))
  for repeats in [0, 1, 12] {
    expect whole_ticket(sight, favorite, repeats, true).lines
      == model.jar_ticket_for(scene, covered, favorite, repeats)
  }
}
