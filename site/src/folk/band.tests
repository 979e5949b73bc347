import ../rules/city_helpers { outer_doors, pass_until, roll, stronghold, town_on }

// The cell that's this far above a raider's feet.
fn cell_of(raider: Raider, up: F32) -> Cell { places.nearest_cell(raider.feet - vec2(0, up)) }

fn underground(city: City) -> List<Cell> {
  all(city, 0).map(it => cell_of(it, 0.5)).filter(cell => city.terrain.ground[cell] == :hollow)
}

test "raiders gather from the warning on, come in after dusk, and are gone when they go" {
  var city = town_on(4, "05:59")
  for (number, clock, outdoors) in [
    (4, "05:59", 0), (4, "06:00", 3), (4, "12:00", 8), (4, "18:00", 14),
  ] {
    pass_until(edit city, number, clock)
    expect all(city, 0).size == outdoors and underground(city).is_empty()
  }

  pass_until(edit city, 4, "19:00")
  expect underground(city).size >= 4
  pass_until(edit city, 5, "00:00")
  expect all(city, 0).is_empty()
}

test "raiders wait at each closed door, on the side that they hold" {
  var city = town_on(4, "18:00")
  roll(edit city, outer_doors)
  pass_until(edit city, 4, "20:00")
  for door in city.doors.filter(it => it.is_closed(city.terrain)) {
    expect underground(city).any(cell => door.is_near(cell))
  }
}

test "no raider is ever drawn in rock, in a closed door or on ground that they don't hold" {
  var city = if each(true, false) { town_on(4, "06:00") } else { stronghold() }
  while not city.raids.are_here() { city.pass_minute() }
  for k in 0..city.doors.size {
    if k % 3 == 1 { city.roll_door(copy city.doors[k]) }
  }

  while city.raids.are_here() {
    for raider in all(city, 0) + all(city, 0.99) {
      expect city.raids.hold(cell_of(raider, 0.6)) and city.terrain.is_open(cell_of(raider, 1.5))
    }

    city.pass_minute()
  }
}
