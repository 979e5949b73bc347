// The town of six families that the tests of raids are played in, and helpers to play it.
import ./city { City }
import ./day
import ./founding
import ./grid { Cell }
import ./works { Tool }

pub const outer_doors: List<(Int, Int)> = [(8, 24), (24, 16), (52, 12), (66, 12)]

pub fn cell(column: Int, row: Int) -> Cell { grid.at(column, row) else panic("off the grid") }

pub fn minute_of(number: Int, clock: Str) -> Int {
  [hours, minutes] = clock.split(':').list().filter_map(it => it.to_int()) else panic("no time")
  (number - 1) * 1440 + hours * 60 + minutes
}

pub fn time_of(minute: Size) -> Text { "{day.number(minute)} {day.clock(minute)}" }

pub fn press(edit city: City, tool: Tool, column: Int, row: Int) {
  works.carry_out(edit city, works.plan(city, tool, cell(column, row)))
}

pub fn roll(edit city: City, doors: [(Int, Int)]) {
  for (column, row) in doors { press(edit city, :look, column, row) }
}

pub fn pass_until(edit city: City, number: Int, clock: Str) {
  while city.minute < minute_of(number, clock) { city.pass_minute() }
}

// It's built on day 2 at 06:00, and then left alone until this time.
pub fn town_on(number: Int, clock: Str) -> City {
  var city = founding.village()
  works.drag(edit city, :dig, cell(40, 34), cell(52, 34))
  works.drag(edit city, :dig, cell(52, 34), cell(52, 28))
  press(edit city, :home, 46, 34)
  press(edit city, :kitchen, 70, 28)
  for (column, row) in [(24, 16), (52, 12), (66, 12), (56, 28)] {
    press(edit city, :door, column, row)
  }

  pass_until(edit city, number, clock)
  city
}
