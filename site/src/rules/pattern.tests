import ./glass { Piece }
import ./samples { gem, scene_of }

fn pattern_from(pieces: List<Piece>) -> Pattern { pattern_of(scene_of(pieces).sight()) }

test "each ring takes the color that covers most of it" {
  // The rose gem is mostly outside the wedge, so aqua leads in the rim.
  pieces: List<Piece> = [
    gem(0, :amber, 0.0, 250.0), gem(1, :aqua, -100.0, 900.0), gem(2, :rose, 520.0, 850.0),
  ]

  expect pattern_from(pieces) == Pattern { mirrors: :six, heart: :amber, middle: none, rim: :aqua }
}

test "a shard that shifts a little makes the same pattern" {
  expect pattern_from([gem(0, :amber, 0.0, 250.0)]) == pattern_from([gem(0, :amber, 30.0, 220.0)])
}

test "mud has no color" {
  muddy = pattern_from([gem(0, :ruby, 0.0, 250.0), gem(11, :opal, 0.0, 250.0)])
  expect muddy == pattern_from([])
}

test "a pattern is forgotten after twelve others" {
  (amber, blank) = (pattern_from([gem(0, :amber, 0.0, 250.0)]), pattern_from([]))
  var memory = Memory()
  memory.remember(amber)
  for _ in 0..11 { memory.remember(blank) }
  expect memory.times_seen(amber) == 1 and memory.times_seen(blank) == 11
  memory.remember(blank)
  expect memory.times_seen(amber) == 0 and memory.times_seen(blank) == 12
}
