import ../rules/founding

fn live_for(edit people: People, edit city: City, minutes: Int) {
  for _ in 0..minutes {
    city.pass_minute()
    people.live(city, 1)
    expect people.all.all(person => city.terrain.is_open(person.cell))
  }
}

fn is_at_home(person: Person, city: City) -> Bool {
  city.chamber_at(person.cell)?.tenancy.family == person.family
}

test "people go out by day, never through rock, and are all home in the small hours" {
  var city = founding.village(), people = People.of(city)
  expect people.all.size == 12
  live_for(edit people, edit city, 7 * 60)
  expect not people.all.all(person => is_at_home(person, city))
  live_for(edit people, edit city, 15 * 60)
  expect people.all.all(person => is_at_home(person, city))
}

test "a family that loses its home walks out of the hill" {
  var city = founding.village(), people = People.of(city)
  home = copy city.chambers[0]
  city.fill([home.cells[0]])
  var has_reached_sky = false
  for _ in 0..900 {
    live_for(edit people, edit city, 1)
    has_reached_sky = has_reached_sky
      or people.all.any(it => it.is_leaving and city.terrain.ground[it.cell] == :sky)
  }

  expect has_reached_sky
  expect not people.all.any(person => home.tenancy.family == person.family)
}
