// Whole raids on the town. Its families are the Demirs (0), the Petrous (1), the Kayas (2), the
// Aslans (3), the Sarkises (4) and the Topraks (5).
import ./chambers { Kind }
import ./city { City, Lack }
import ./city_helpers {
  cell, families, minute_of, missing, outer_doors, pass_until, press, roll, stronghold, time_of,
  town_on,
}
import ./day
import ./founding
import ./grid
import ./raids { Outcome, Record }
import ./tenancy { Family }
import ./terrain
import ./works { Tool }

// Who leaves until then, and when.
fn leavers(edit city: City, number: Int, clock: Str) -> List<(Family, Text)> {
  var gone = List<(Family, Text)>()
  while city.minute < minute_of(number, clock) {
    before = families(city)
    city.pass_minute()
    gone += before.filter(it => not families(city).has(it)).map(it => (it, time_of(city.minute)))
  }

  gone
}

fn reached(city: City) -> List<Kind> {
  city.chambers.filter(it => city.raids.reach(it.cells)).map(it => it.site.kind)
}

fn next_warning(edit city: City) -> (Text, Int) {
  while city.raids.current is none { city.pass_minute() }
  (time_of(city.minute), city.raids.hours())
}

test "the village is never warned, and the town is at the first dawn that it has six families" {
  var village = founding.village()
  for _ in 0..10 * 1440 {
    village.pass_minute()
    expect village.raids.current is none
  }

  var city = town_on(3, "06:18")
  expect city.family_count() == 5
  city.pass_minute()
  expect city.family_count() == 6 and next_warning(edit city) == ("4 06:00", 6)
}

test "with every door open, each family flees as it's reached, and its home needs a whole new day" {
  var city = town_on(4, "18:00")
  expect leavers(edit city, 4, "20:10")
    == [(1, "4 18:50"), (0, "4 18:55"), (3, "4 19:15"), (2, "4 19:35")]
  expect missing(city) == [[:bread, :milk], [:bread, :milk]]
  expect leavers(edit city, 5, "00:00") == [(4, "4 20:20"), (5, "4 20:25")]
  expect city.raids.last == Outcome { minute: minute_of(5, "00:00"), families_left: 6 }
  expect city.raids.record is none

  while city.family_count() == 0 { city.pass_minute() }
  expect time_of(city.minute) == "6 00:00"
  expect next_warning(edit city) == ("8 06:00", 6)
}

test "the town outlasts six hours with its kitchens lost, but not the stale air of twelve" {
  var city = town_on(4, "18:00")
  doors = [(8, 24), (24, 16), (52, 12), (56, 28)]
  roll(edit city, doors)
  for (clock, kitchens) in [("19:44", 0), ("19:45", 1), ("20:04", 1), ("20:05", 2), ("23:59", 2)] {
    pass_until(edit city, 4, clock)
    expect reached(city) == List.filled(kitchens, Kind.kitchen)
  }

  city.pass_minute()
  expect city.chambers.count(it => it.tenancy.hungry_minutes == 6 * 60) == 6
  expect city.raids.record == Record { hours: 6, families: 6 }

  roll(edit city, doors)
  expect next_warning(edit city) == ("8 06:00", 12)
  pass_until(edit city, 8, "18:00")
  roll(edit city, doors)
  expect leavers(edit city, 9, "06:00").first() == (5, "9 02:13")
  expect city.raids.current is none and city.raids.record == Record { hours: 6, families: 6 }
  expect city.raids.hours() == 12
}

test "the fires and the animals of a city that raiders hold use air just as they would without" {
  var city = town_on(4, "21:00"), unraided = City.never_raided(city)
  expect reached(city).size == city.chambers.size
  pass_until(edit city, 5, "01:00")
  pass_until(edit unraided, 5, "01:00")
  expect city.atmosphere.air == unraided.atmosphere.air
  expect city.atmosphere.warmth == unraided.atmosphere.warmth
  expect city.atmosphere.smoke == unraided.atmosphere.smoke
}

test "a door can be shut until raiders hold its doorway" {
  var city = town_on(4, "18:00")
  roll(edit city, outer_doors[1..])
  pass_until(edit city, 4, "18:29")
  var in_time = copy city
  roll(edit in_time, [(8, 24)])
  expect leavers(edit in_time, 4, "23:59").is_empty() and reached(in_time).is_empty()
  in_time.pass_minute()
  expect in_time.raids.record == Record { hours: 6, families: 6 }

  city.pass_minute()
  for tool in [Tool.look, :dig, :door] {
    expect works.plan(city, tool, cell(8, 24)) == :refuse(:doorway_held)
  }

  roll(edit city, [(8, 24)])
  expect leavers(edit city, 4, "19:15") == [(3, "4 19:15")]
}

// Which of some presses and drags would change the city.
fn what_works(city: City) -> List<Bool> {
  var results = List<Bool>()
  for (tool, column, row) in [
    (Tool.fill, 52, 20),
    (Tool.dig, 70, 40),
    (Tool.home, 20, 40),
    (Tool.kitchen, 20, 40),
    (Tool.stable, 20, 40),
    (Tool.door, 26, 20),
    (Tool.fill, 47, 22),
  ] {
    work = works.plan(city, tool, cell(column, row))
    expect work is not :refuse(_) or work == :refuse(:raiders_here)
    results.push(work is not :refuse(_))
  }

  for tool in [Tool.dig, :fill] {
    var dragged = copy city
    refusal = works.drag(edit dragged, tool, cell(26, 20), cell(30, 20))
    expect (refusal == :raiders_here) == (dragged.terrain == city.terrain)
    results.push(refusal is none)
  }

  results
}

test "while raiders are here only doors roll and lamps change, and before and after all tools work" {
  var city = town_on(4, "17:59")
  expect what_works(city).all(it => it)
  city.pass_minute()
  expect what_works(city).all(it => not it)
  expect works.plan(city, :dig, cell(47, 22)) == :roll_door(city.doors[1])
  expect works.plan(city, :lamp, cell(26, 20)) == :light_lamp(cell(26, 20))
  for tool in [Tool.lamp, :fill] {
    expect works.plan(city, tool, cell(53, 19)) == :remove_lamp(cell(53, 19))
  }

  // No advice is given that couldn't be followed.
  expect works.plan(city, :home, cell(5, 10)) == :refuse(:raiders_here)
  expect works.plan(city, :lamp, cell(70, 40)) == :refuse(:lamp_needs_room)

  pass_until(edit city, 4, "23:59")
  expect what_works(city).all(it => not it)
  city.pass_minute()
  expect what_works(city).all(it => it)
}

test "a door that's opened late lets raiders as far as their steps take them, and no further" {
  var city = town_on(4, "18:00")
  roll(edit city, outer_doors)
  pass_until(edit city, 4, "23:00")
  var later = copy city
  roll(edit city, [(52, 12)])
  expect leavers(edit city, 4, "23:59") == [(1, "4 23:40")] and reached(city) == [:home]

  pass_until(edit later, 4, "23:20")
  roll(edit later, [(52, 12)])
  expect leavers(edit later, 4, "23:59").is_empty() and reached(later).is_empty()
  expect later.chambers[1].cells.any(it => later.raids.reach(grid.neighbors(it)))
  expect leavers(edit later, 5, "00:01").is_empty()
}

test "nobody moves in from the minute that raiders come to the minute that they go" {
  // The new home is at the foot of a way that's too long for them, and earns its day in the raid.
  var city = town_on(3, "18:00")
  works.drag(edit city, :dig, cell(52, 34), cell(66, 34))
  press(edit city, :home, 60, 34)
  pass_until(edit city, 4, "18:00")
  roll(edit city, outer_doors)
  pass_until(edit city, 4, "23:50")
  roll(edit city, outer_doors)
  home = city.chambers.size - 1
  expect city.chambers[home].tenancy.good_minutes > 1440 and city.lack(city.chambers[home]) is none
  pass_until(edit city, 5, "00:00")
  expect not city.chambers[home].is_occupied()
  city.pass_minute()
  expect city.chambers[home].is_occupied()
}

fn roll_doors(edit city: City, from: Int, to: Int) {
  for k in from..to { city.roll_door(copy city.doors[k]) }
}

test "one fed minute takes a city with air to spare through a raid of 36 hours" {
  set_time_limit(5m)
  var city = stronghold()
  for hours in [6, 12, 24, 36] {
    while not city.raids.are_here() { city.pass_minute() }
    expect city.raids.hours() == hours and city.family_count() == 6
    roll_doors(edit city, 0, 4)
    for _ in 0..min(hours, 18) * 60 { city.pass_minute() }
    if hours == 36 {
      var unfed = copy city
      today = day.number(city.minute)
      expect leavers(edit unfed, today, "18:00").map(it => it.1) == List.filled(6, "{today} 18:00")
    }

    roll_doors(edit city, 3, 4)
    city.pass_minute()
    roll_doors(edit city, 3, 4)
    while city.raids.are_here() { city.pass_minute() }
    expect city.raids.record == Record { hours, families: 6 }
    roll_doors(edit city, 0, 4)
  }
}

test "a home that's filled in after the warning loses the raid, though nobody leaves in it" {
  var city = stronghold()
  _ = next_warning(edit city)
  press(edit city, :fill, 8, 40)
  while not city.raids.are_here() { city.pass_minute() }
  roll_doors(edit city, 0, 4)
  expect leavers(edit city, day.number(city.minute) + 1, "00:00").is_empty()
  expect city.raids.last?.families_left == 1 and city.raids.record is none
}

// A step of the raiders, worked out afresh from the rule.
fn step_by_hand(city: City, held: [Bool]) -> List<Bool> {
  List.filled_by(4000, it => {
    is_cave = city.terrain.ground[it] == :hollow
    held[it] or (is_cave and (held[it - 1] or held[it + 1] or held[it - 80] or held[it + 80]))
  })
}

type DoorNumber = Int where 0 <= it < 7
type Minutes = Int where 0 <= it <= 29
type Turns = List<(Tool, DoorNumber, Minutes)> where it.size <= 12

test "whatever is done to the doors in a raid, it goes as a plain model says" (turns: Turns) {
  set_time_limit(5m)
  var city = town_on(4, "18:00")
  var held = List.filled_by(4000, it => it / 80 < terrain.top_row(it % 80))
  for (tool, k, minutes) in turns {
    door = copy city.doors[k]
    was_closed = door.is_closed(city.terrain)
    press(edit city, tool, door.cells[0] % 80, door.cells[0] / 80)
    rolls = tool is :look | :dig | :door and not door.cells.any(it => held[it])
    expect city.doors.size == 7 and door.is_closed(city.terrain) == (was_closed != rolls)

    for _ in 0..minutes {
      (before, exposed) = (copy city.chambers, city.exposed_homes())
      city.pass_minute()
      if city.minute % 5 == 0 { held = step_by_hand(city, held) }
      expect city.raids.current?.raiders?.held == held
      for n, room in city.chambers {
        is_reached = room.cells.any(it => held[it])
        stays = not is_reached and room.has_good_air(city.atmosphere.air)
        expect room.tenancy.family == if stays { before[n].tenancy.family } else { none }
        expect (room.tenancy.good_minutes > 0) == stays
        if is_reached and before[n].is_occupied() { expect exposed.has(before[n]) }
      }
    }
  }
}

test "Lamp on a room's own flame lights nothing, so the raid is withstood" {
  var city = town_on(4, "18:00")
  roll(edit city, outer_doors)
  lamps = copy city.lamps
  for (column, row) in [(36, 15), (35, 15), (43, 27), (63, 29)] {
    expect works.plan(city, :lamp, cell(column, row)) is :refuse(why)
      and why.reason == "That flame belongs to the room, and can't be put out."
    press(edit city, :lamp, column, row)
  }

  expect city.lamps == lamps
  pass_until(edit city, 5, "00:00")
  expect city.raids.record?.families == 6

  // The village began with a lamp just where the Topraks have since lit theirs.
  press(edit city, :lamp, 36, 33)
  expect city.lamps == [cell(53, 19)]
  expect works.plan(city, :lamp, cell(36, 33)) == works.plan(city, :lamp, cell(36, 15))
  press(edit city, :lamp, 34, 16)
  expect city.lamps == [cell(53, 19), cell(34, 16)]
}
