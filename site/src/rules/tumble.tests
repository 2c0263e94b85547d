import ./glass { Glass }

fn resting(id: Int, cut: Cut, seed: Int) -> Piece {
  Tumble { motion: :turn, seed }.land(Piece { id, glass: Glass { color: :aqua, cut } })
}

fn is_in_chamber(piece: Piece) -> Bool {
  piece.corners().all(corner => (corner - chamber_center).length() < chamber_radius + 0.001)
}

fn is_in_same_place(one: Piece, other: Piece) -> Bool {
  (one.corners()[0] - other.corners()[0]).length() < 0.001 and (one.at - other.at).length() < 0.001
}

test "no shard ever goes through the chamber's wall" (id: u8, cut: Cut, tumbles: List<Tumble>) {
  var piece = resting(id, cut, 1)
  for tumble in tumbles {
    for step in 0..=10 {
      expect is_in_chamber(tumble.in_flight(piece, F64(step) / 10.0))
    }

    piece = tumble.land(piece)
  }
}

test "a flight starts where the shard lay, and ends where it's scored" (
  id: u8,
  cut: Cut,
  tumble: Tumble,
) {
  piece = resting(id, cut, 2)
  expect is_in_same_place(tumble.in_flight(piece, 0.0), piece)
  expect is_in_same_place(tumble.in_flight(piece, 1.0), tumble.land(piece))
}

test "a nudge moves a shard by less than a gem's reach" (id: u8, cut: Cut, seed: Int) {
  piece = resting(id, cut, 3)
  expect (Tumble { motion: :nudge, seed }.land(piece).at - piece.at).length() < Cut.gem.reach
}
