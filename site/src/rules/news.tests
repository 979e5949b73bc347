import ./city_helpers { press, town_on }
import ./day
import ./founding
import ./grid
import ./works { Tool }

fn news_of_press(edit city: City, tool: Tool, column: Int, row: Int) -> List<Event> {
  before = copy city.chambers
  press(edit city, tool, column, row)
  since(before, city)
}

fn news_of_minutes(edit city: City, minutes: Int) -> List<Event> {
  var events = List<Event>()
  for _ in 0..minutes {
    before = copy city.chambers
    city.pass_minute()
    events += since(before, city)
  }

  events
}

test "a family whose home is filled is in the news at once" {
  var city = founding.village()
  expect news_of_press(edit city, :fill, 36, 16) == [:departure(0, :filled_home)]
  expect news_of_press(edit city, :fill, 34, 34).is_empty()
}

test "without its lamp the stuffy home gets a family, which leaves for stale air" {
  var city = founding.village()
  press(edit city, :lamp, 36, 33)
  expect news_of_minutes(edit city, 2 * 1440 + 104) == [:arrival(4)]
  expect news_of_minutes(edit city, 1) == [:departure(4, :stale_air)]
  expect (day.number(city.minute), day.clock(city.minute)) == (4, "07:45")
}

test "thin air comes before stale air" {
  // The home on the low street is walled up until it's stale, and then a hall drains it.
  var city = founding.village()
  for column in [12, 22] { press(edit city, :fill, column, 28) }
  home = copy city.chambers[3]
  while city.chambers[3].is_occupied() { city.pass_minute() }
  expect since([home], city)[0] == :departure(3, :stale_air)

  city.dig(grid.rectangle(14, 30, 8, 12))
  for _ in 0..60 { city.pass_minute() }
  blend = city.atmosphere.air.within(home.cells)
  expect blend.stale * 3 > blend.fresh
  expect since([home], city)[0] == :departure(3, :thin_air)
}

test "hunger is the reason only if the air is still good in the last minute" {
  var city = founding.village()
  press(edit city, :fill, 58, 27)
  expect news_of_minutes(edit city, 1400).is_empty()

  // A hall under the low street's home drains it. It's dug so late that both troubles come at once.
  var drained = copy city
  for _ in 0..39 {
    city.pass_minute()
    drained = copy city
    drained.dig(grid.rectangle(4, 30, 20, 12))
    if news_of_minutes(edit drained, 2 * 1440 + 359 - drained.minute).is_empty() { break }
  }

  latest = news_of_minutes(edit drained, 1)
  expect latest.has(:departure(3, :thin_air)) and latest.has(:departure(0, :hunger))
  expect news_of_minutes(edit city, 60).has(:departure(3, :hunger))
}

test "raiders are blamed before any other cause, but only by a family that they've reached" {
  var city = town_on(4, "18:00"), smoky = copy city
  expect news_of_minutes(edit city, 50) == [:departure(1, :raiders)]

  // The same home is filled with lamps, so that its air is bad too when they come to it.
  home = copy smoky.chambers[1]
  for cell in home.cells { smoky.light_lamp(cell) }
  expect news_of_minutes(edit smoky, 49).has(:departure(1, :stale_air))
  smoky.pass_minute()
  expect not home.has_good_air(smoky.atmosphere.air)
  expect since([home], smoky)[0] == :departure(1, :raiders)
}
