test "the wedge that's scored has the angle that's drawn" (mirrors: Mirrors) {
  half = mirrors.radians() / 2.0
  expect (half.tan() * 10_000.0).floor().to_int() == mirrors.slope
  expect mirrors.spots().all(spot => F64(spot.x).atan2(F64(spot.y)).abs() <= half)
}

test "the spots of all the sectors add up to the whole circle" (mirrors: Mirrors) {
  // A circle with a radius of 50 spots holds 7,854 of them. A mirror that runs just inside a line
  // of spots loses them all, as sixteen's does with its slope of nearly a fifth, so allow 2%.
  expect 7697 < mirrors.spots().size * mirrors.sectors < 8011
}

test "a spot is scored exactly if it's in the sector that's drawn" {
  mirrors = each(Mirrors.all)
  half = (180.0 / F64(mirrors.sectors)).to_radians()
  var in_sector = List<Spot>()
  for y in -1090..1100 by 20 {
    for x in -1090..1100 by 20 {
      if F64(x).atan2(F64(y)).abs() <= half and F64(x).hypot(F64(y)) <= 1000.0 {
        in_sector.push(Spot { x, y })
      }
    }
  }

  expect mirrors.spots() == in_sector
}
