test "the wedge that's scored has the angle that's drawn" (mirrors: Mirrors) {
  half = mirrors.radians() / 2.0
  expect (half.tan() * 10_000.0).floor().to_int() == mirrors.slope
  expect mirrors.spots().all(spot => F64(spot.x).atan2(F64(spot.y)).abs() <= half)
}

test "the spots of all the sectors add up to the whole circle" (mirrors: Mirrors) {
  // A circle with a radius of 50 spots holds 7,854 of them. A mirror that runs just inside a line
  // of spots loses them all, as sixteen's does with its slope of nearly a fifth, so allow 2%.
  expect 7697 < mirrors.spots().size * mirrors.sectors < 8011
}
