// Doors that are rolled while the city lives, by the player's own tools.
import ./city { City }
import ./city_helpers { cell, pass_hours, press, press_at }
import ./day
import ./works { Tool }

const near_shaft = 50
const far_shaft = 70
const near_door = cell(near_shaft, 20)
const far_door = cell(60, 28)

// A street runs from a well in the valley, past a lamp, to two shafts. Each has a door on its way.
fn fork() -> City {
  var city = City()
  works.drag(edit city, :dig, cell(8, 16), cell(8, 28))
  works.drag(edit city, :dig, cell(8, 28), cell(far_shaft, 28))
  for shaft in [near_shaft, far_shaft] {
    works.drag(edit city, :dig, cell(shaft, 28), cell(shaft, 5))
  }

  press(edit city, :lamp, 30, 29)
  for doorway in [near_door, far_door] { press_at(edit city, :door, doorway) }
  city
}

// How fast the air is rising near the top of a shaft.
fn draft(city: City, shaft: Int) -> F64 {
  [shaft, shaft + 1].sum(column => -city.atmosphere.wind.at(cell(column, 16)).1) / 2.0
}

test "doors stop a draft, send it another way and let it come back" {
  // The drafts are read at four each morning, so that the weather is the same.
  var city = fork()
  pass_hours(edit city, 28)
  (near, far) = (draft(city, near_shaft), draft(city, far_shaft))
  expect near > 0.08 and far > 0.2

  press_at(edit city, :look, far_door)
  pass_hours(edit city, 24)
  expect draft(city, far_shaft).abs() < 0.01 and draft(city, near_shaft) > near * 2.0

  press_at(edit city, :look, near_door)
  pass_hours(edit city, 24)
  expect draft(city, far_shaft).abs() < 0.01 and draft(city, near_shaft).abs() < 0.01

  press_at(edit city, :look, far_door)
  pass_hours(edit city, 24)
  expect draft(city, far_shaft) > far * 1.2 and draft(city, near_shaft).abs() < 0.01

  // Taking a closed door out is as good as opening it.
  press_at(edit city, :fill, near_door)
  pass_hours(edit city, 24)
  expect city.doors.size == 1
  expect (draft(city, near_shaft) - near).abs() < 0.01
  expect (draft(city, far_shaft) - far).abs() < 0.01
}

// A kitchen on a shaft, and beyond it a door into a dead end.
const cellar_door = cell(66, 28)
const cellar = grid.rectangle(67, 28, 3, 2)

fn kitchen_and_cellar() -> City {
  var city = City()
  works.drag(edit city, :dig, cell(54, 5), cell(54, 28))
  works.drag(edit city, :dig, cell(54, 28), cell(68, 28))
  press(edit city, :kitchen, 60, 28)
  press_at(edit city, :door, cellar_door)
  city
}

test "warmth, smoke, soot and people's way in all wait for a door to be opened or taken out" {
  var city = kitchen_and_cellar()
  expect city.survey.has_way_to(cellar[0])
  press_at(edit city, :look, cellar_door)
  pass_hours(edit city, 7)
  expect not city.survey.has_way_to(cellar[0])
  shut = copy city.atmosphere
  expect shut.smoke[cellar_door - 1] > 0.1 and shut.warmth[cellar_door - 1] > day.rock_warmth + 5.0
  for it in cellar {
    expect (shut.warmth[it], shut.smoke[it], shut.soot[it]) == (day.rock_warmth, 0.0, 0.0)
  }

  press_at(edit city, each(Tool.look, Tool.fill), cellar_door)
  expect city.survey.has_way_to(cellar[0])
  pass_hours(edit city, 1)
  opened = city.atmosphere
  expect opened.warmth[cellar[0]] > day.rock_warmth + 1.0
  expect opened.smoke[cellar[0]] > 0.01 and opened.soot[cellar[0]] > 0.0
}

test "a door that's rolled shut in a draft stills the wind in its doorway at once" {
  var city = fork()
  pass_hours(edit city, 28)
  expect city.atmosphere.wind.at(far_door).0 > 0.1
  press_at(edit city, :look, far_door)
  city.pass_minute()
  expect city.atmosphere.wind.at(far_door) == (0.0, 0.0)
}

test "a draft that's shut in between two doors dies away, and its air evens out" {
  var city = fork()
  press(edit city, :door, 54, 28)
  pass_hours(edit city, 28)
  for doorway in [cell(54, 28), far_door] { press_at(edit city, :look, doorway) }
  pass_hours(edit city, 4)

  (air, wind) = (city.atmosphere.air, city.atmosphere.wind)
  for it in grid.rectangle(55, 28, 5, 2) {
    // Cool air lies a little thicker by the floor, so each cell is compared with its own row.
    expect (air.amount(it) - air.amount(cell(57, grid.row_of(it)))).abs() < 20
    expect wind.at(it).0.abs() < 0.005
  }
}

test "a street between two closed doors keeps its air, while its lamp turns it stale" {
  var city = fork()
  press(edit city, :door, 20, 28)
  press(edit city, :door, 40, 28)
  pass_hours(edit city, 6)
  for column in [20, 40] { press(edit city, :look, column, 28) }

  street = grid.rectangle(21, 28, 19, 2)
  before = city.atmosphere.air.within(street)
  pass_hours(edit city, 2)
  after = city.atmosphere.air.within(street)
  expect (after.fresh - before.fresh, after.stale - before.stale) == (-120_000, 120_000)
}
