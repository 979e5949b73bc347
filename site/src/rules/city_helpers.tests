// The helpers that all tests share for playing a city, and the cities that they play in. Those for
// the page are in page_helpers.tests.
import ./chambers { Kind, Site }
import ./city { City, Lack }
import ./day
import ./doors { Door }
import ./founding
import ./grid { Cell }
import ./tenancy { Family }
import ./works { Tool }

// ## Places and times

pub fn cell(column: Int, row: Int) -> Cell { grid.at(column, row) else panic("off the grid") }

pub fn minute_of(number: Int, clock: Str) -> Int {
  [hours, minutes] = clock.split(':').list().filter_map(it => it.to_int()) else panic("no time")
  (number - 1) * 1440 + hours * 60 + minutes
}

pub fn time_of(minute: Size) -> Text { "{day.number(minute)} {day.clock(minute)}" }

// ## Playing

pub fn press(edit city: City, tool: Tool, column: Int, row: Int) {
  press_at(edit city, tool, cell(column, row))
}

pub fn press_at(edit city: City, tool: Tool, at: Cell) {
  works.carry_out(edit city, works.plan(city, tool, at))
}

pub fn roll(edit city: City, doors: [(Int, Int)]) {
  for (column, row) in doors { press(edit city, :look, column, row) }
}

pub fn pass_minutes(edit city: City, minutes: Int) {
  for _ in 0..minutes { city.pass_minute() }
}

pub fn pass_hours(edit city: City, hours: Int) { pass_minutes(edit city, hours * 60) }

pub fn pass_until(edit city: City, number: Int, clock: Str) {
  while city.minute < minute_of(number, clock) { city.pass_minute() }
}

// ## Reading a city

pub fn families(city: City) -> List<Family> { city.chambers.filter_map(it => it.tenancy.family) }

// The food that each family goes without.
pub fn missing(city: City) -> List<List<Lack>> {
  city.chambers.filter(it => it.is_occupied()).map(home => city.missing_food(home))
}

// ## Cities of six families, which raiders come to

// The doors in the town's four ways in.
pub const outer_doors: List<(Int, Int)> = [(8, 24), (24, 16), (52, 12), (66, 12)]

// The town is built from the village on day 2 at 06:00, and then left alone until this time.
pub fn town_on(number: Int, clock: Str) -> City {
  var city = founding.village()
  works.drag(edit city, :dig, cell(40, 34), cell(52, 34))
  works.drag(edit city, :dig, cell(52, 34), cell(52, 28))
  press(edit city, :home, 46, 34)
  press(edit city, :kitchen, 70, 28)
  for (column, row) in [(24, 16), (52, 12), (66, 12), (56, 28)] {
    press(edit city, :door, column, row)
  }

  pass_until(edit city, number, clock)
  city
}

// Six homes in a great hall of stored air. Its doors are in its two shafts, in the kitchens' flue,
// and last in the passage to the kitchens and the stable.
pub fn stronghold() -> City {
  var city = City()
  for k in 0..6 { city.carve(Site { kind: :home, left: 6 + k * 8, floor: 42 }) }
  for (kind, floor) in [(Kind.kitchen, 30), (Kind.kitchen, 36), (Kind.stable, 42)] {
    city.carve(Site { kind, left: 66, floor })
  }

  city.dig_blocks(grid.rectangle(4, 24, 54, 24).map(it => [it]))
  city.dig(grid.rectangle(4, 0, 2, 24) + grid.rectangle(56, 0, 2, 24))
  city.dig(grid.rectangle(58, 40, 8, 2) + grid.rectangle(64, 0, 2, 40))
  for left in [4, 56, 64] {
    city.add_door(Door { cells: grid.rectangle(left, 22, 2, 1), is_upright: false })
  }

  city.add_door(Door { cells: grid.rectangle(60, 40, 1, 2), is_upright: true })
  city
}
