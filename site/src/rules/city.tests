import ./city_helpers { pass_hours }

// A passage from a well in the valley to a shaft on the plateau. It leads through some homes, and
// then a stable and a kitchen.
fn street(homes: Int, has_kitchen: Bool = true, has_stable: Bool = true) -> City {
  var city = City()
  city.dig(
    grid.rectangle(2, 0, 2, 24) + grid.rectangle(2, 22, 76, 2) + grid.rectangle(76, 0, 2, 24)
  )
  for k in 0..homes { city.carve(Site { kind: :home, left: 6 + k * 8, floor: 24 }) }
  if has_stable { city.carve(Site { kind: :stable, left: 56, floor: 24 }) }
  if has_kitchen { city.carve(Site { kind: :kitchen, left: 68, floor: 18 }) }
  city.dig(grid.rectangle(74, 16, 2, 2))
  city
}

test "a family comes exactly a day after a home's air turns good" {
  var city = street(1)
  while not city.chambers[0].has_good_air(city.atmosphere.air) { city.pass_minute() }
  for _ in 0..1438 { city.pass_minute() }
  expect city.family_count() == 0
  city.pass_minute()
  expect city.chambers.map(it => it.tenancy.family) == [some(0), none, none]
}

test "a family that's walled in uses up its air and goes" {
  var city = street(1)
  pass_hours(edit city, 30)
  city.fill(grid.rectangle(4, 22, 2, 2) + grid.rectangle(14, 22, 2, 2))
  pass_hours(edit city, 2)
  expect city.family_count() == 1
  pass_hours(edit city, 16)
  expect city.family_count() == 0
  expect not city.chambers[0].has_good_air(city.atmosphere.air)
}

test "a home that no passage reaches has no air, and never counts a good minute" {
  var city = street(0)
  city.carve(Site { kind: :home, left: 30, floor: 36 })
  pass_hours(edit city, 3)
  expect city.chambers[2].tenancy.good_minutes == 0
}

test "nobody comes without bread, milk and a way in" {
  var walled_in = street(1)
  pass_hours(edit walled_in, 4)
  walled_in.fill(grid.rectangle(4, 22, 2, 2) + grid.rectangle(14, 22, 2, 2))
  cities = [walled_in, street(1, has_kitchen: false), street(1, has_stable: false)]
  for k, lack in [Lack.way_in, :bread, :milk] {
    var city = copy cities[k]
    pass_hours(edit city, 30)
    expect city.chambers[0].tenancy.good_minutes > 1440
    expect (city.family_count(), city.lack(city.chambers[0])) == (0, some(lack))
  }
}

test "one kitchen feeds five families" {
  var city = street(6), most = 0
  for _ in 0..48 {
    pass_hours(edit city, 1)
    most = max(most, city.family_count())
  }

  expect most == 5
}

// A street of homes. Over it are two kitchens and a stable, which each have a shaft of their
// own with a door in it, so that they foul nobody's air.
fn long_street(homes: Int = 9) -> City {
  var city = street(0, has_kitchen: false, has_stable: false)
  city.fill(grid.rectangle(74, 16, 2, 2))
  for k in 0..homes { city.carve(Site { kind: :home, left: 4 + k * 8, floor: 24 }) }
  for (kind, left) in [(Kind.kitchen, 42), (Kind.kitchen, 52), (Kind.stable, 62)] {
    city.carve(Site { kind, left, floor: 18 })
    city.dig(grid.rectangle(left + 2, 0, 2, 14))
    city.add_door(Door { cells: grid.rectangle(left + 2, 13, 2, 1), is_upright: false })
  }

  city
}

// What the homes that have earned a family are still waiting for.
fn lacks(city: City) -> List<Lack?> {
  city.chambers
    .filter(it => it.site.kind == :home and not it.is_occupied() and it.tenancy.good_minutes > 1440)
    .map(home => city.lack(home))
}

test "one stable feeds eight families, who come one at a time" {
  var city = long_street()
  for _ in 0..28 * 60 {
    before = city.family_count()
    city.pass_minute()
    expect before <= city.family_count() <= before + 1
  }

  expect city.chambers.filter_map(it => it.tenancy.family).sorted() == [0, 1, 2, 3, 4, 5, 6, 7]
  expect lacks(city) == [some(:milk)]
}

test "a kitchen or a stable behind a closed door feeds no newcomer until it's opened" {
  var city = long_street()
  doors = copy city.doors
  for door in doors { city.roll_door(door) }
  pass_hours(edit city, 28)
  expect (city.family_count(), lacks(city)) == (0, List.filled(9, some(Lack.bread)))

  for (door, families, lack) in [(0, 0, Lack.milk), (2, 5, Lack.bread), (1, 8, Lack.milk)] {
    city.roll_door(doors[door])
    for _ in 0..10 { city.pass_minute() }
    expect (city.family_count(), lacks(city)) == (families, List.filled(9 - families, some(lack)))
  }

  // Those who are in will wait a day for the doors to open again.
  for door in doors { city.roll_door(door) }
  pass_hours(edit city, 1)
  expect (city.family_count(), lacks(city)) == (8, [some(Lack.bread)])
}

// What each family goes without, in the order that they came. It's worked out afresh from the rock:
// each in its turn takes a helping from any kitchen and any stable that it can walk to.
fn queue_for_food(city: City) -> List<List<Lack>> {
  var helpings = city.chambers.map(it => if it.site.kind == :kitchen { 5 } else { 8 })
  homes_in_order(city).map(home => {
    var reached = Set.of(home.cells), todo = copy home.cells, missing = List<Lack>()
    while todo.pop() is some(cell) {
      for next in grid.neighbors(cell) {
        if city.terrain.is_open(next) and reached.add(next) { todo.push(next) }
      }
    }

    for (kind, food) in [(Kind.kitchen, Lack.bread), (Kind.stable, Lack.milk)] {
      var is_served = false
      for k, it in city.chambers {
        if not is_served and it.site.kind == kind and helpings[k] > 0 and reached.has(it.cells[0]) {
          helpings[k] -= 1
          is_served = true
        }
      }

      if not is_served { missing.push(food) }
    }

    missing
  })
}

fn homes_in_order(city: City) -> List<Chamber> {
  city.chambers.filter(it => it.is_occupied()).sorted_by(it => it.tenancy.family else 0)
}

// Nine families, who came in no order of their homes, and a second stable.
fn crowded_street() -> City {
  var city = long_street()
  for lamp in grid.rectangle(76, 19, 2, 4) { city.light_lamp(lamp) }
  city.carve(Site { kind: :stable, left: 60, floor: 30 })
  city.dig(grid.rectangle(60, 24, 2, 2))
  while city.family_count() < 9 and city.minute < 2 * 1440 { city.pass_minute() }
  city
}

test "however doors and walls part the city, food goes to those who came first and can reach it" {
  crowded = crowded_street()
  expect crowded.family_count() == 9

  // The street's two mouths, the way to the low stable, a home in the middle and a kitchen's floor.
  walls = [(2, 20), (76, 16), (60, 24), (30, 22), (44, 16)].map(
    ((column, row)) => grid.rectangle(column, row, 2, 2)
  )
  var seen = Set<List<Lack>>()
  for choice in 0..256 {
    var city = copy crowded
    for k, wall in walls {
      if ((choice >> k) & 1) == 1 { city.fill(wall) }
    }

    // A way from the street to the second kitchen and the high stable, which needs no sky.
    city.dig(grid.rectangle(58, 18, 2, 2) + grid.rectangle(60, 16, 2, 2))
    for k, door in crowded.doors {
      if ((choice >> (5 + k)) & 1) == 1 { city.roll_door(door) }
    }

    missing = homes_in_order(city).map(home => city.missing_food(home))
    expect missing == queue_for_food(city)
    for it in missing { seen.add(it) }
  }

  expect seen.size == 4
}

test "of six families with one kitchen the last to come leaves, and a new kitchen fills its home" {
  // The lamps keep a draft going at all hours. Raiders drive out the first six families, and the
  // next six then have two days of peace.
  var city = long_street(homes: 6)
  for lamp in grid.rectangle(76, 19, 2, 4) { city.light_lamp(lamp) }
  pass_hours(edit city, 76)
  last = city.chambers.find_where(it => it.tenancy.family == 11) else panic("six have come")
  city.fill([city.chambers[7].cells[0]])
  for _ in 0..1439 { city.pass_minute() }
  expect city.family_count() == 6
  city.pass_minute()
  expect city.chambers.filter_map(it => it.tenancy.family).sorted() == [6, 7, 8, 9, 10]

  pass_hours(edit city, 2)
  expect city.family_count() == 5 and city.chambers[last].tenancy.good_minutes > 2 * 1440
  city.carve(Site { kind: :kitchen, left: 52, floor: 18 })
  city.pass_minute()
  expect city.chambers[last].tenancy.family == 12
}

test "filling part of a chamber does away with it" {
  var city = street(2)
  city.fill(grid.rectangle(8, 20, 2, 2))
  expect city.chambers.map(it => it.site.left) == [14, 56, 68]
}

test "a hill that's dug out whole and full of lamps stays calm enough to count" {
  var city = City()
  city.dig(grid.rectangle(0, 0, grid.columns, grid.rows))
  for k, cell in copy city.survey.hollows {
    if k % 17 == 0 { city.light_lamp(cell) }
  }

  pass_hours(edit city, 24)
  for cell in city.survey.hollows {
    expect 0.0 <= city.atmosphere.warmth[cell] < 200.0
    expect 70_000 < city.atmosphere.air.amount(cell) < 130_000
  }
}

test "a family warms its home, and uses its air from the minute that it's admitted" {
  var city = street(1)
  while city.family_count() == 0 { city.pass_minute() }

  // With the stable and the kitchen gone and the home walled up, only the family is left.
  city.fill(city.survey.hollows.filter(cell => not city.chambers[0].cells.has(cell)))
  spoiled = city.atmosphere.air.spoiled
  pass_hours(edit city, 8)
  expect (city.chambers.size, city.family_count()) == (1, 1)
  expect city.atmosphere.air.spoiled - spoiled == 8 * 60 * 840
  expect city.chambers[0].cells.all(cell => city.atmosphere.warmth[cell] > day.rock_warmth + 2.0)
  expect city.atmosphere.smoke[city.chambers[0].site.hearth()] > 0.05
}
