import math { pi }

expect Glass { color: :cobalt, cut: :slab }.price() == 600
expect Glass { color: :green, cut: :gem }.resale_price() == 7
expect Glass { color: :ruby, cut: :petal }.label() == "Ruby petal"

test "every shard is convex, and stays within its reach" (cut: Cut, id: u8, angle: i8) {
  at = Point { x: 40.0, y: 300.0 }
  corners = Piece { id, glass: Glass { color: :green, cut }, at, angle: F64(angle) }.corners()
  for i, corner in corners {
    next = corners[(i + 1) % corners.size]
    expect corners.all(other => other.side_of(corner, next) > -0.001)
    expect (corner - at).length() < cut.reach + 0.001
  }
}

test "a sliver covers the points along its length, whichever way it's turned" {
  lying = Piece { id: 0, glass: Glass { color: :green, cut: :sliver } }
  standing = Piece { ..lying, angle: pi / 2.0 }
  (right, above) = (Point { x: 300.0 }, Point { y: 300.0 })
  expect right.is_inside(lying.corners()) and not above.is_inside(lying.corners())
  expect above.is_inside(standing.corners()) and not right.is_inside(standing.corners())
}
