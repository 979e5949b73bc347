import ./air { cellful }
import ./city_helpers { cell, press, press_at }
import ./founding

// Two shafts on the plateau, with a passage between them along rows 22 and 23.
fn loop_of_shafts() -> City {
  var city = City(minute: 8 * 60)
  drag(edit city, :dig, cell(50, 5), cell(50, 22))
  drag(edit city, :dig, cell(50, 22), cell(70, 22))
  drag(edit city, :dig, cell(70, 22), cell(70, 5))
  city
}

test "a stroke ends where the pointer does, and has no gaps" (from: Cell, to: Cell) {
  cells = [from] + stroke(from, to)
  expect cells.last() == to
  for k in 1..cells.size { expect grid.touch(cells[k - 1], cells[k]) }
}

test "a chamber snaps to the story that's pointed at" {
  for row in 19..=24 {
    expect plan(City(), :home, cell(60, row)) == :carve(Site { kind: :home, left: 56, floor: 24 })
  }

  expect site_at(:stable, cell(79, 49)) == Site { kind: :stable, left: 68, floor: 48 }
}

test "a chamber is refused in the open, and over another" {
  var city = City()
  expect plan(city, :home, cell(6, 16)) == :refuse(:no_roof)
  press(edit city, :home, 60, 22)
  expect plan(city, :kitchen, cell(66, 22)) == :refuse(:overlaps)
  expect plan(city, :kitchen, cell(68, 22)) is :carve(_)
}

test "a door is put in, rolled shut, rolled open and taken out" {
  var city = loop_of_shafts()
  doorway = cell(60, 22)
  for (tool, is_open) in [
    (Tool.door, true),
    (Tool.door, false),
    (Tool.look, true),
    (Tool.look, false),
  ] {
    press_at(edit city, tool, doorway)
    expect city.terrain.is_open(doorway) == is_open
  }

  press_at(edit city, :fill, doorway)
  expect city.doors.is_empty() and city.terrain.ground[doorway] == :hollow
}

test "a press on an open door's stone rolls it, but a drag digs past it" {
  var city = loop_of_shafts()
  press(edit city, :door, 60, 22)
  expect plan(city, :dig, cell(61, 20)) == :roll_door(city.doors[0])
  drag(edit city, :dig, cell(58, 20), cell(62, 20))
  expect city.terrain.is_open(cell(60, 22)) and city.terrain.is_open(cell(61, 20))
}

test "of two doors at the foot of a shaft, the one that's pressed is the one that rolls" {
  var city = loop_of_shafts()
  press(edit city, :door, 68, 22)
  press(edit city, :door, 71, 20)
  press(edit city, :look, 70, 20)
  expect city.doors.map(door => door.is_closed(city.terrain)) == [false, true]

  // With both shut, the edge of the shaft's stone is in front of the other door's empty slot.
  press(edit city, :look, 68, 22)
  press(edit city, :look, 70, 21)
  expect city.doors.map(door => door.is_closed(city.terrain)) == [true, false]
}

test "Fill in a doorway takes out the door, and not the lamp beside it" {
  var city = loop_of_shafts()
  press(edit city, :lamp, 59, 22)
  press(edit city, :door, 60, 22)
  press(edit city, :fill, 60, 22)
  expect (city.doors.size, city.lamps.size) == (0, 1)
}

test "a drag that fills in a closed door leaves plain rock, which can be dug again" {
  var city = loop_of_shafts()
  for column in [56, 56, 64, 64] { press(edit city, :door, column, 22) }
  drag(edit city, :fill, cell(54, 22), cell(58, 22))
  expect city.terrain.ground[cell(56, 22)] == :rock
  expect city.doors.map(door => (door.cells[0], door.is_closed(city.terrain)))
    == [(cell(64, 22), true)]

  drag(edit city, :dig, cell(54, 22), cell(66, 22))
  expect city.survey.has_way_to(cell(56, 22)) and not city.terrain.is_open(cell(64, 22))
}

test "a lamp is lit in a hollow but not in rock, and a second press takes it away" {
  var city = loop_of_shafts()
  expect plan(city, :lamp, cell(60, 30)) == :refuse(:lamp_needs_room)
  press(edit city, :lamp, 60, 22)
  expect city.lamps == [cell(60, 22)]
  press(edit city, :lamp, 61, 22)
  expect city.lamps.is_empty()
}

test "only the lamp that's pressed or buried goes out" {
  var city = loop_of_shafts()
  for column in [54, 60, 66] { press(edit city, :lamp, column, 22) }
  press(edit city, :lamp, 54, 22)
  drag(edit city, :fill, cell(66, 22), cell(66, 22))
  expect city.lamps == [cell(60, 22)]
}

test "a lamp is lit in an empty home, which has no flame, and where a stable's flame once was" {
  var city = founding.village()
  press(edit city, :lamp, 36, 33)
  expect city.lamps == [cell(53, 19)]
  press(edit city, :lamp, 37, 33)
  expect plan(city, :lamp, cell(43, 27)) == :refuse(:rooms_flame)
  press(edit city, :fill, 40, 28)
  expect city.chambers.all(it => it.site.kind != :stable)
  press(edit city, :lamp, 43, 27)
  expect city.lamps == [cell(53, 19), cell(37, 33), cell(43, 27)]
}

test "a door, a lamp and a chamber keep out of each other's way" {
  var city = loop_of_shafts()
  press(edit city, :lamp, 54, 23)
  press(edit city, :door, 64, 22)
  expect plan(city, :door, cell(54, 22)) == :refuse(:door_needs_gap)
  expect plan(city, :lamp, cell(64, 23)) == :refuse(:lamp_needs_room)
  expect plan(city, :home, cell(64, 22)) == :refuse(:overlaps)
}

test "every chamber that can be carved has rock over all of it" {
  hill = City()
  for kind in Kind.all {
    for at in 0..grid.cell_count {
      :carve(site) = plan_chamber(hill, kind, at) else continue
      with_roof = grid.rectangle(site.left, site.top() - 1, kind.width, chambers.height + 1)
      expect with_roof.all(it => hill.terrain.ground[it] == :rock and is_within_rim(it))
    }
  }
}

// Which of the columns from 30 to 43 have rock in a row.
fn rock_in_row(city: City, row: Int) -> List<Int> {
  grid.rectangle(30, row, 14, 1).filter(it => city.terrain.ground[it] == :rock).map(grid.column_of)
}

test "a drag over a home leaves the half of its roof that it comes to last" {
  for (from, to, left) in [(30, 42, [36, 37, 38, 39]), (42, 30, [32, 33, 34, 35])] {
    var city = founding.freshly_dug()
    expect drag(edit city, :dig, cell(from, 12), cell(to, 12)) == :holds_roof
    expect rock_in_row(city, 12) == left and rock_in_row(city, 13) == left
    expect plan(city, :dig, cell(left[0], 12)) == :refuse(:holds_roof)
  }
}

test "a home is refused in an open pit until half of its roof has been filled in" {
  var city = founding.bare_hill()
  city.dig(grid.rectangle(20, 0, 40, 40))
  for column in [36, 38] {
    expect plan(city, :home, cell(40, 28)) == :refuse(:open_roof)
    press(edit city, :fill, column, 24)
  }

  press(edit city, :home, 40, 28)
  expect city.chambers.map(it => it.site) == [Site { kind: :home, left: 36, floor: 30 }]
}

// Around a home, a stable and a kitchen that are close together, two of them on one story.
type Spot = (Column, Row)
type Strokes = List<(Spot, Spot)> where it.size <= 8

test "a drag digs just the blocks that the outline offers along it, and they leave half a roof" (
  strokes: Strokes,
) {
  var city = City()
  for (tool, column, row) in [(Tool.home, 54, 22), (Tool.stable, 63, 22), (Tool.kitchen, 58, 28)] {
    press(edit city, tool, column, row)
  }

  for (start, end) in strokes + [((50, 19), (70, 19)), ((64, 24), (50, 25))] {
    (from, to) = (cell(start.0, start.1), cell(end.0, end.1))
    var pressed = copy city, refusal: Refusal? = none
    for at in [from] + stroke(from, to) {
      work = plan(pressed, :dig, at)
      expect (work == :refuse(:holds_roof)) == would_bare_a_roof(pressed, block_at(at))
      if work is :refuse(why) { refusal = why }
      carry_out(edit pressed, work)
    }

    expect drag(edit city, :dig, from, to) == refusal and city.terrain == pressed.terrain
  }

  expect city.chambers.size == 3
}

fn would_bare_a_roof(city: City, block: [Cell]) -> Bool {
  city.chambers.any(chamber => {
    roof = grid.rectangle(chamber.site.left, chamber.site.floor - 5, chamber.site.kind.width, 1)
    roof.count(it => block.has(it) or city.terrain.ground[it] != :rock) * 2 > roof.size
  })
}

test "only digging and filling work by a drag" {
  var city = loop_of_shafts()
  drag(
    edit city,
    each(Tool.look, Tool.home, Tool.kitchen, Tool.stable, Tool.lamp, Tool.door),
    cell(60, 18),
    cell(60, 30),
  )
  expect city.terrain == loop_of_shafts().terrain
}

test "lamps in one shaft draw fresh air down the other" {
  var city = loop_of_shafts()
  for row in [18, 21] { press(edit city, :lamp, 70, row) }
  for _ in 0..1440 { city.pass_minute() }
  expect city.atmosphere.wind.at(cell(60, 22)).0 > 0.05
}

// Presses are kept to the ground around the shafts, where they get in each other's way.
type Column = Int where 48 <= it < 80
type Row = Int where 8 <= it < 32

test "any presses leave a city that makes sense" (presses: List<(Tool, Column, Row)>) {
  var city = loop_of_shafts()
  for (tool, column, row) in presses {
    press(edit city, tool, column, row)
    for _ in 0..3 { city.pass_minute() }
  }

  expect_sense(city)
}

type Deed = press(Tool, Column, Row) | dig(Column, Row, Column) | fill(Column, Row, Column)
type Deeds = List<Deed> where it.size <= 12

test "any presses and drags in a furnished city leave its air and its rooms' counts alone" (
  deeds: Deeds,
) {
  var city = loop_of_shafts()
  for (tool, column, row) in [
    (Tool.home, 56, 22),
    (Tool.lamp, 70, 18),
    (Tool.door, 64, 22),
    (Tool.door, 50, 16),
  ] {
    press(edit city, tool, column, row)
  }

  for _ in 0..60 { city.pass_minute() }
  for deed in deeds {
    before = copy city
    match deed {
      :press(tool, column, row) => press(edit city, tool, column, row)
      :dig(from, row, to) => drag(edit city, :dig, cell(from, row), cell(to, row))
      :fill(from, row, to) => drag(edit city, :fill, cell(from, row), cell(to, row))
    }

    expect city.atmosphere.air == before.atmosphere.air
    expect city.chambers.all(it => before.chambers.has(it) or it.tenancy.good_minutes == 0)
    city.pass_minute()
  }

  expect_sense(city)
}

fn expect_sense(city: City) {
  ground = city.terrain.ground
  closed = city.doors.filter(door => door.is_closed(city.terrain)).flat_map(door => door.cells)
  expect closed.all(it => ground[it] == :stone) and closed.size == ground.count(it => it == :stone)
  expect city.lamps.all(lamp => ground[lamp] == :hollow)
  expect city.chambers.all(chamber => chamber.cells.all(it => ground[it] == :hollow))
  expect city.survey.hollows.all(it => city.atmosphere.air.amount(it) < 3 * cellful)
}

test "air that's buried by a fill is still there when it's dug out again" {
  var city = loop_of_shafts()
  press(edit city, :lamp, 70, 18)
  for _ in 0..300 { city.pass_minute() }
  (air, rubble) = (copy city.atmosphere.air, block_at(cell(60, 22)))
  press(edit city, :fill, 60, 22)
  expect city.lamps.size == 1 and rubble.all(it => city.terrain.ground[it] == :rock)
  expect city.atmosphere.air == air

  for _ in 0..300 { city.pass_minute() }
  press(edit city, :dig, 60, 22)
  expect rubble.all(it => city.terrain.ground[it] == :hollow and air.amount(it) > cellful / 2)
  expect city.atmosphere.air.within(rubble) == air.within(rubble)
}
