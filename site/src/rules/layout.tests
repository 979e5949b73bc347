import ./city_helpers { minute_of, outer_doors, pass_until, press, press_at, roll, town_on }
import ./raids
import ./tenancy { Tenancy }
import ./works { Tool }

type Deed = press(Tool, Cell) | drag(Tool, Cell, Cell) | wait(u8)
type Deeds = List<Deed> where it.size <= 16

fn act(edit city: City, deed: Deed) {
  match deed {
    :press(tool, cell) => {
      // Every other press is moved into a cave, where a lamp or a door can go.
      hollows = city.survey.hollows
      at = if cell % 2 == 0 { cell } else { hollows[cell / 2 % hollows.size] }
      press_at(edit city, tool, at)
    }
    :drag(tool, from, to) => works.drag(edit city, tool, from, to)
    :wait(minutes) => for _ in 0..minutes { city.pass_minute() }
  }
}

test "whatever has been built is built again from its save" (deeds: Deeds) {
  var city = founding.freshly_dug()
  for deed in deeds {
    if deed is not :wait(_) { act(edit city, deed) }
  }

  expect_rebuilt(city)
}

fn opened(text: Str) -> City { (from_text(text) else panic("it's damaged")).open() }
fn reloaded(city: City) -> City { opened(json.encode(Layout.of(city))) }

fn expect_alike(city: City, other: City) {
  expect city.minute == other.minute and city.terrain == other.terrain
  expect city.chambers == other.chambers and city.doors == other.doors and city.lamps == other.lamps
  expect city.raids == other.raids
  (ours, theirs) = (city.atmosphere, other.atmosphere)
  expect ours.air == theirs.air
  expect ours.wind.east == theirs.wind.east and ours.wind.south == theirs.wind.south
  expect ours.warmth == theirs.warmth and ours.smoke == theirs.smoke and ours.soot == theirs.soot
}

test "a city that's reloaded after every deed stays just like one that never is" (deeds: Deeds) {
  set_time_limit(10m)
  var city = founding.village(), twin = copy city
  for deed in deeds + [:wait(5)] {
    twin = reloaded(twin)
    expect_alike(twin, city)
    act(edit city, deed)
    act(edit twin, deed)
  }

  expect_alike(twin, city)
}

fn village_after(tool: Tool, column: Int, row: Int, minutes: Int) -> City {
  var city = founding.village()
  press(edit city, tool, column, row)
  for _ in 0..minutes { city.pass_minute() }
  city
}

test "a walled-off home keeps its air through a reload, and a day later nothing differs" {
  var city = village_after(:fill, 26, 32, 60), twin = reloaded(city)
  blend = twin.atmosphere.air.within(twin.chambers[4].cells)
  expect twin.minute == 1440 + 7 * 60
  expect (blend.stale * 100).ceil_div(blend.fresh + blend.stale) == 31
  for _ in 0..1440 {
    city.pass_minute()
    twin.pass_minute()
  }

  expect_alike(twin, city)
}

test "a home that was just left is still empty after a reload, and the next family is a new one" {
  city = reloaded(village_after(:lamp, 36, 33, 2 * 1440 + 105))
  expect (city.family_count(), city.next_family) == (4, 5)
  expect city.chambers[4].tenancy == Tenancy()
}

test "a reload doesn't put off the minute that hungry families leave" {
  var city = reloaded(village_after(:fill, 58, 27, 1000))
  for _ in 0..439 { city.pass_minute() }
  expect city.family_count() == 4
  city.pass_minute()
  expect city.family_count() == 0
}

// Changes the first number that's saved under a name.
fn forged(text: Str, name: Str, change: fn(Int) -> Int) -> Text {
  (head, some(tail)) = text.cut_text(name) else panic("nothing has that name")
  digits = tail.bytes.skip(0, ascii_set("0123456789"))
  "{head}{name}{change(tail[..digits].to_int() else panic("no number"))}{tail[digits..]}"
}

test "a save is damaged if its books don't balance by one unit" {
  text = json.encode(Layout.of(founding.village()))
  expect from_text(forged(text, `"drawn_in":`, units => units)) is not none
  for name in ["drawn_in", "spoiled", "fresh_let_out", "stale_let_out"] {
    expect from_text(forged(text, "\"{name}\":", units => units + 1)) is none
  }

  for layer in [`"fresh":[`, `"stale":[`] {
    expect from_text(forged(text, layer, units => units + 1)) is none
  }
}

test "a save's word is taken for its hours and families, unless they couldn't be so" {
  text = json.encode(Layout.of(founding.village()))
  stuffy = `"left":32,"floor":36},"tenancy":{"good_minutes":`
  for (name, figure, is_sound) in [
    (`"good_minutes":`, 1440, true),
    (`"good_minutes":`, 1439, false),
    (`"good_minutes":`, 1800, true),
    (`"good_minutes":`, 1801, false),
    (stuffy, 0, true),
    (stuffy, 1, false),
    (`"hungry_minutes":`, 1439, true),
    (`"hungry_minutes":`, 1440, false),
    (`"family":`, 1, false),
    (`"next_family":`, 3, false),
    (`"next_family":`, 1 << 56, false),
    (`"minute":`, 1 << 56, false),
  ] {
    expect (from_text(forged(text, name, _ => figure)) is not none) == is_sound
  }
}

test "a save with more air than can be counted is damaged, though its books balance" {
  text = json.encode(Layout.of(City()))
  for (units, is_sound) in [(1 << 44, true), (1 << 50, false)] {
    expect (from_text(forged(forged(text, `"fresh":[`, _ => units), `"drawn_in":`, _ => units))
        is not none)
      == is_sound
  }
}

test "a family's home that's saved with too little roof opens as a cave, with its air" {
  city = founding.village()
  layout = Layout.of(city)
  again = Layout { ..layout, caves: layout.caves + grid.rectangle(32, 13, 5, 1) }.open()
  expect again.chambers == city.chambers[1..] and again.atmosphere.air == city.atmosphere.air
}

test "a closed door is kept, though the rock around it has been dug away" {
  var city = founding.freshly_dug()
  press_at(edit city, :look, city.doors[0].cells[0])
  city.dig_blocks(grid.rectangle(0, 0, grid.columns, grid.rows).map(cell => [cell]))
  expect Door.across(city.terrain, city.doors[1].cells[0]) is none
  expect city.doors[0].is_closed(city.terrain)
  expect_rebuilt(city)
}

fn expect_rebuilt(city: City) {
  again = json.decode<Layout>(json.encode(Layout.of(city))).build()
  expect again.terrain == city.terrain and again.chambers == city.chambers
  expect again.doors == city.doors and again.lamps == city.lamps
}

test "any save at all gives a city that makes sense, and can live" (
  dug: List<Cell>,
  rooms: List<Room>,
  doorways: List<Doorway>,
  lamps: List<Cell>,
  is_dug: Bool,
) {
  caves = if is_dug { grid.rectangle(0, 0, 40, grid.rows) } else { dug }
  var city = Layout { caves, rooms, doorways, lamps, life: Life.of(City()) }.open()
  city.pass_minute()
  in_use = city.chambers.flat_map(it => it.cells) + city.lamps
  expect in_use.all(cell => city.terrain.ground[cell] == :hollow)
  expect in_use.all(cell => not city.doors.any(door => door.cells.has(cell)))
}

test "a save that a browser already has can be read" {
  text = `{"caves":[2420,2421,2500,2501],"rooms":[{"kind":"home","middle":3340}],`
    + `"doorways":[{"door":{"cells":[2420,2500],"is_upright":true},"is_closed":true}],"lamps":[2501]}`
  city = json.decode<Layout>(text).build()
  expect city.chambers.map(it => it.site) == [chambers.Site { kind: :home, left: 56, floor: 42 }]
  expect city.terrain.ground[2500] == :stone and city.lamps == [2501]
  expect_alike(opened(text), founding.settled(city))
}

test "a saved room with less than half of its roof opens as a plain cave" {
  site = chambers.Site { kind: :home, left: 56, floor: 42 }
  for (dug, rooms) in [(4, 1), (5, 0)] {
    caves = site.cells() + grid.rectangle(56, 37, dug, 1)
    city = Layout {
      caves,
      rooms: [Room { kind: :home, middle: site.middle() }],
      doorways: [],
      lamps: [],
    }.build()

    expect city.chambers.size == rooms and city.survey.hollows == caves.sorted()
  }
}

test "a raid goes just the same with reloads before it, in the middle of it and after it" {
  var city = town_on(4, "06:00"), twin = copy city
  reloads = [minute_of(4, "12:00"), minute_of(4, "19:02"), minute_of(6, "12:00")]
  while city.minute < minute_of(8, "06:00") {
    if reloads.has(twin.minute) { twin = reloaded(twin) }
    city.pass_minute()
    twin.pass_minute()
    expect twin.chambers == city.chambers and twin.raids == city.raids
  }

  expect_alike(twin, city)
  expect twin.raids.current?.warned_at == twin.minute
}

test "a reload at any turn of a raid keeps it, with the raiders at the doors and then the record" {
  var city = town_on(4, "06:00")
  expect_alike(reloaded(city), city)
  pass_until(edit city, 4, "18:00")
  roll(edit city, outer_doors)
  for minutes in [0, 4, 1, 354, 1] {
    for _ in 0..minutes { city.pass_minute() }
    expect_alike(reloaded(city), city)
  }

  expect reloaded(city).raids.record?.families == 6
}

test "a save from before there were raids opens as never raided, and is warned at the next dawn" {
  (head, some(_)) = json.encode(Layout.of(town_on(4, "19:00"))).cut_text(`,"raids":`)
    else panic("they aren't saved")
  expect opened(head + "}}").raids == raids.Raids()

  // This one is from before lives were kept too, and has its six families by the first dawn.
  var city = Layout { ..Layout.of(city_helpers.stronghold()), life: none }.open()
  expect city.family_count() == 6 and city.raids == raids.Raids()
  pass_until(edit city, 3, "06:00")
  expect city.raids.current?.warned_at == city.minute
}

test "a save is damaged if its raid doesn't suit its clock, or its record isn't a raid's length" {
  var city = town_on(4, "18:00")
  roll(edit city, outer_doors)
  pass_until(edit city, 5, "00:00")
  roll(edit city, outer_doors)
  pass_until(edit city, 8, "18:30")
  (text, dawn) = (json.encode(Layout.of(city)), minute_of(8, "06:00"))
  for (name, figure, is_sound) in [
    (`"warned_at":`, dawn, true),
    (`"warned_at":`, dawn - 1, false),
    (`"warned_at":`, dawn - 1440, false),
    (`"warned_at":`, dawn + 1440, false),
    (`"warned_at":`, 1 << 56, false),
    (`"minute":`, city.minute - 31, false),
    (`"last":{"minute":`, city.minute + 1, false),
    (`"hours":`, 48, true),
    (`"hours":`, 7, false),
  ] {
    expect (from_text(forged(text, name, _ => figure)) is not none) == is_sound
  }
}

fn with_raiders_in(city: City, cell: Cell) -> Text {
  held = city.raids.current?.raiders?.held else panic("they aren't here")
  more = List.filled_by(grid.cell_count, it => held[it] or it == cell)
  json.encode(Layout.of(city)).replace(json.encode(held), json.encode(more))
}

test "a save's raiders are left out of rock and closed doors, and can't share a family's home" {
  var city = town_on(4, "18:00")
  roll(edit city, outer_doors)
  for it in [city_helpers.cell(70, 40), city_helpers.cell(8, 24)] {
    expect_alike(opened(with_raiders_in(city, it)), city)
  }

  expect from_text(with_raiders_in(city, city_helpers.cell(36, 16))) is none
}
