import ../rules/founding
import ../rules/game { Game }

fn live_for(edit people: People, edit city: City, minutes: Int) {
  for _ in 0..minutes {
    city.pass_minute()
    people.live(city, 1)
    expect people.all.all(person => city.terrain.is_open(person.cell))
  }
}

fn is_at_home(person: Person, city: City) -> Bool {
  city.chamber_at(person.cell)?.tenancy.family == person.family
}

test "people go out by day, never through rock, and are all home in the small hours" {
  var city = founding.village(), people = People.of(city)
  expect people.all.size == 12
  live_for(edit people, edit city, 7 * 60)
  expect not people.all.all(person => is_at_home(person, city))
  live_for(edit people, edit city, 15 * 60)
  expect people.all.all(person => is_at_home(person, city))
}

test "a family that loses its home walks out of the hill" {
  var city = founding.village(), people = People.of(city)
  home = copy city.chambers[0]
  city.fill([home.cells[0]])
  var has_reached_sky = false
  for _ in 0..900 {
    live_for(edit people, edit city, 1)
    has_reached_sky = has_reached_sky
      or people.all.any(it => it.is_leaving and city.terrain.ground[it.cell] == :sky)
  }

  expect has_reached_sky
  expect not people.all.any(person => home.tenancy.family == person.family)
}

test "a family that Undo brings back all comes home, however many of it had gone" {
  var game = Game(founding.village()), people = People.of(game.city)
  game.press(:fill, game.city.chambers[0].cells[0])
  still_here = each(3, 2, 1, 0)
  people.live(game.city, 1)
  while people.all.count(it => it.is_leaving) > still_here { people.live(game.city, 1) }

  game.undo()
  var city = copy game.city
  live_for(edit people, edit city, 22 * 60)
  expect people.all.size == 12
  expect people.all.all(person => is_at_home(person, city) and not person.is_leaving)
}
