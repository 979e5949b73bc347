import ../rules/founding

test "wisps go the way of the draft, with their trails behind them, and stay out of the rock" {
  city = founding.village()
  wisps = Wisps.of(city).all

  // At dawn the air goes down the well, and east along the low street.
  in_well = wisps.filter(it => 8 < it.trail[0].x < 10 and 22 < it.trail[0].y < 26)
  in_street = wisps.filter(it => 30 < it.trail[0].x < 37 and 28 < it.trail[0].y < 30)
  expect in_well.size > 2 and in_well.all(it => it.trail[0].y >= it.trail[1].y)
  expect in_street.size > 2 and in_street.all(it => it.trail[0].x >= it.trail[1].x)
  expect in_well.any(it => it.trail[0].y > it.trail[5].y + 1)

  underground = wisps.filter(it => it.trail[0].y > 20)
  expect underground.all(it => city.terrain.is_open(places.nearest_cell(it.trail[0])))
}
