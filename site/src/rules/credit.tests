import ./glass { Color }
import ./optics { Lamp, Mirrors }
import ./receipt { ticket_before_change }
import ./samples { Scattered, scatter, scene_of }
import ./sight { Layer, Patch }

expect divide(10, [1, 0, 1, 1]) == [4, 0, 3, 3]
expect divide(2, [1, 3]) == [0, 2] and divide(2, [3, 1]) == [2, 0]
expect divide(0, []) == []

test "a cheap shard that muddies a ruby is blamed for it, and a hidden one for nothing" {
  (ruby, green) = (Layer { id: 0, color: :ruby }, Layer { id: 1, color: :green })
  patches: List<Patch> = [
    Patch { ring: :rim, layers: [ruby], area: 100 },
    Patch { ring: :rim, layers: [ruby, green], area: 96 },
    Patch { ring: :rim, layers: [green], area: 4 },
  ]

  // Together they're worth 33 + 1, less 48% for mud, which leaves 18. Alone the ruby would be worth
  // 45, and the green 2. Their merits are 45 × 10 and 2 × 2, so their parts are 22.8 and 0.2.
  expect credit_shards(Sight { patches, mirrors: :six, lamp: :candle }, [0, 1, 2], 23) == [
    Credit { share: 23, gain: 16, bright_area: 100, mud_area: 96 },
    Credit { share: 0, gain: -27, bright_area: 4, mud_area: 96 },
    Credit { share: 0, gain: 0, bright_area: 0, mud_area: 0 },
  ]
}

test "every cent beyond the penny at the door is credited to a shard" (
  shards: List<Scattered>,
  mirrors: Mirrors,
  lamp: Lamp,
  favorite: Color,
) {
  pieces = scatter(shards)
  sight = scene_of(pieces, mirrors: mirrors, lamp: lamp).sight()
  earned_by_glass = ticket_before_change(sight, favorite, 0).total - 1
  credits = credit_shards(sight, pieces.map(piece => piece.id), earned_by_glass)
  expect credits.sum(credit => credit.share) == earned_by_glass
}

test "a record keeps all that was earned, and averages the last thirty peeps" {
  var record = Record {}
  expect (record.seen_percent(), record.mud_percent(), record.gain_tenths()) == (0, 0, 0)
  for _ in 0..30 {
    record.add(Credit { share: 5, gain: 4, bright_area: 30, mud_area: 0 })
  }

  for _ in 0..10 {
    record.add(Credit { share: 0, gain: -3, bright_area: 0, mud_area: 10 })
  }

  for _ in 0..10 {
    record.add(Credit { share: 0, gain: 0, bright_area: 0, mud_area: 0 })
  }

  expect record.earned == 150
  expect (record.seen_percent(), record.mud_percent(), record.gain_tenths()) == (66, 25, 3)
}
