import ./founding
import ./works { Tool }

type Deed = press(Tool, Cell) | drag(Tool, Cell, Cell) | wait(u8)
type Deeds = List<Deed> where it.size <= 16

fn act(edit city: City, deed: Deed) {
  match deed {
    :press(tool, cell) => {
      // Every other press is moved into a cave, where a lamp or a door can go.
      hollows = city.survey.hollows
      at = if cell % 2 == 0 { cell } else { hollows[cell / 2 % hollows.size] }
      works.carry_out(edit city, works.plan(city, tool, at))
    }
    :drag(tool, from, to) => works.drag(edit city, tool, from, to)
    :wait(minutes) => for _ in 0..minutes { city.pass_minute() }
  }
}

test "whatever has been built is built again from its save" (deeds: Deeds) {
  var city = founding.freshly_dug()
  for deed in deeds {
    if deed is not :wait(_) { act(edit city, deed) }
  }

  expect_rebuilt(city)
}

fn reloaded(city: City) -> City {
  founding.settled(json.decode<Layout>(json.encode(Layout.of(city))).build())
}

fn expect_alike(city: City, other: City) {
  expect city.minute == other.minute and city.terrain == other.terrain
  expect city.chambers == other.chambers and city.doors == other.doors and city.lamps == other.lamps
  (ours, theirs) = (city.atmosphere, other.atmosphere)
  expect ours.air == theirs.air
  expect ours.wind.east == theirs.wind.east and ours.wind.south == theirs.wind.south
  expect ours.warmth == theirs.warmth and ours.smoke == theirs.smoke and ours.soot == theirs.soot
}

test "a city that's reloaded after every deed stays just like one that never is" (deeds: Deeds) {
  set_time_limit(5m)
  var city = founding.village(), twin = copy city
  for deed in deeds + [:wait(5)] {
    twin = reloaded(twin)
    expect_alike(twin, city)
    act(edit city, deed)
    act(edit twin, deed)
  }

  expect_alike(twin, city)
}

test "a closed door is kept, though the rock around it has been dug away" {
  var city = founding.freshly_dug()
  works.carry_out(edit city, works.plan(city, :look, city.doors[0].cells[0]))
  city.dig_blocks(grid.rectangle(0, 0, grid.columns, grid.rows).map(cell => [cell]))
  expect Door.across(city.terrain, city.doors[1].cells[0]) is none
  expect city.doors[0].is_closed(city.terrain)
  expect_rebuilt(city)
}

fn expect_rebuilt(city: City) {
  again = json.decode<Layout>(json.encode(Layout.of(city))).build()
  expect again.terrain == city.terrain and again.chambers == city.chambers
  expect again.doors == city.doors and again.lamps == city.lamps
}

test "any save at all gives a city that makes sense, and can live" (layout: Layout, is_dug: Bool) {
  caves = if is_dug { grid.rectangle(0, 0, 40, grid.rows) } else { layout.caves }
  var city = Layout { ..layout, caves }.build()
  city.pass_minute()
  in_use = city.chambers.flat_map(it => it.cells) + city.lamps
  expect in_use.all(cell => city.terrain.ground[cell] == :hollow)
  expect in_use.all(cell => not city.doors.any(door => door.cells.has(cell)))
}

test "a save that a browser already has can be read" {
  text = `{"caves":[2420,2421,2500,2501],"rooms":[{"kind":"home","middle":3340}],`
    + `"doorways":[{"door":{"cells":[2420,2500],"is_upright":true},"is_closed":true}],"lamps":[2501]}`
  city = json.decode<Layout>(text).build()
  expect city.chambers.map(it => it.site) == [chambers.Site { kind: :home, left: 56, floor: 42 }]
  expect city.terrain.ground[2500] == :stone and city.lamps == [2501]
}

test "a saved room with less than half of its roof opens as a plain cave" {
  site = chambers.Site { kind: :home, left: 56, floor: 42 }
  for (dug, rooms) in [(4, 1), (5, 0)] {
    caves = site.cells() + grid.rectangle(56, 37, dug, 1)
    city = Layout {
      caves,
      rooms: [Room { kind: :home, middle: site.middle() }],
      doorways: [],
      lamps: [],
    }.build()

    expect city.chambers.size == rooms and city.survey.hollows == caves.sorted()
  }
}
