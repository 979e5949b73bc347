import json
import random { Rng }
import ./city_helpers { cell, minute_of, outer_doors, time_of, town_on }
import ./founding
import ./layout { Layout }
import ./news { Event }
import ./tenancy { Family }
import ./terrain { Ground }

fn village() -> Game { Game(founding.village()) }

fn press(edit game: Game, tool: Tool, column: Int, row: Int) -> ignorable Refusal? {
  game.press(tool, cell(column, row))
}

// A drag through these places. No other has its number, unless it starts at the same one.
fn drag(edit game: Game, tool: Tool, path: [(Int, Int)]) {
  cells = path.map(((column, row)) => cell(column, row))
  for k in 1..cells.size { game.drag(tool, cells[k - 1], cells[k], cells[0]) }
}

fn pass_until(edit game: Game, number: Int, clock: Str) {
  while game.city.minute < minute_of(number, clock) { game.pass_minute() }
}

fn ground(game: Game, column: Int, row: Int) -> Ground {
  game.city.terrain.ground[cell(column, row)]
}

fn family_at(game: Game, column: Int, row: Int) -> Family? {
  game.city.chamber_at(cell(column, row))?.tenancy.family
}

fn news_of_undo(edit game: Game) -> List<Event> {
  (before, turned_out) = (copy game.city.chambers, game.turned_out())
  game.undo()
  news.of_undo(before, turned_out, game.city)
}

fn saved(city: City) -> Text { json.encode(Layout.of(city)) }

// The town, with each of its eight pieces still to be taken back.
fn new_town() -> Game {
  var game = village()
  drag(edit game, :dig, [(40, 34), (52, 34)])
  drag(edit game, :dig, [(52, 34), (52, 28)])
  press(edit game, :home, 46, 34)
  press(edit game, :kitchen, 70, 28)
  for (column, row) in [(24, 16), (52, 12), (66, 12), (56, 28)] {
    press(edit game, :door, column, row)
  }

  game
}

test "a slip of Fill through two homes is taken back, and a day later has left no trace" {
  var game = village(), left_alone = village()
  expect not game.can_undo()
  drag(edit game, :fill, [(36, 16), (39, 16), (43, 16), (46, 16)])
  expect game.city.family_count() == 2
  expect news_of_undo(edit game) == [:back(0), :back(1)]
  expect (family_at(game, 36, 16), family_at(game, 46, 16)) == (some(0), some(1))
  expect ground(game, 41, 16) == :hollow and not game.can_undo()

  pass_until(edit game, 3, "06:00")
  pass_until(edit left_alone, 3, "06:00")
  expect saved(game.city) == saved(left_alone.city)
}

test "a whole drag is one piece, and each keystroke is one of its own" {
  var game = village()
  drag(edit game, :dig, [(60, 40), (70, 40), (70, 44)])
  game.undo()
  expect game.city.terrain == village().city.terrain and not game.can_undo()

  for column in [61, 63] {
    game.drag(:dig, cell(column, 40), cell(column + 1, 40), none)
  }

  game.undo()
  expect (ground(game, 62, 40), ground(game, 64, 40)) == (:hollow, :rock)
}

test "a door comes back shut, and rolling, a refusal and digging nothing aren't work" {
  var game = village()
  press(edit game, :look, 47, 22)
  press(edit game, :fill, 47, 22)
  press(edit game, :look, 29, 16)
  expect press(edit game, :home, 36, 16) == :overlaps
  press(edit game, :dig, 26, 20)
  drag(edit game, :fill, [(60, 40), (70, 40)])
  game.undo()
  expect game.city.doors == village().city.doors and not game.can_undo()
  expect (ground(game, 47, 22), ground(game, 29, 16)) == (:stone, :stone)
}

test "a door that's been shut since it was fitted leaves an open passage" {
  var game = village()
  for _ in 0..2 { press(edit game, :door, 24, 16) }
  expect ground(game, 24, 16) == :stone
  game.undo()
  expect Fabric.of(game.city) == Fabric.of(village().city)
}

test "a lamp is lit again an hour later, and the clock and the air stay as they are" {
  var game = village()
  press(edit game, :lamp, 53, 19)
  pass_until(edit game, 2, "07:00")
  air = copy game.city.atmosphere.air
  game.undo()
  expect game.city.lamps == village().city.lamps
  expect time_of(game.city.minute) == "2 07:00" and game.city.atmosphere.air == air
}

test "a home that's undone leaves the passage that it was carved on" {
  var game = village()
  drag(edit game, :dig, [(40, 34), (52, 34)])
  press(edit game, :home, 46, 34)
  game.undo()
  expect game.city.chamber_at(cell(46, 34)) is none
  expect (ground(game, 46, 32), ground(game, 46, 34)) == (:rock, :hollow)
  game.undo()
  expect ground(game, 46, 34) == :rock
}

test "only the last 20 pieces are taken back" {
  var game = village()
  for column in 20..=60 by 2 { press(edit game, :dig, column, 44) }
  for _ in 0..20 {
    expect game.can_undo()
    game.undo()
  }

  expect not game.can_undo() and game.undo() is none
  expect grid.rectangle(0, 44, 80, 1).filter(it => game.city.terrain.is_open(it))
    == [cell(20, 44), cell(21, 44)]
}

test "the town is taken apart a day later, last piece first" {
  var game = new_town()
  pass_until(edit game, 3, "12:00")
  for (column, row) in [(56, 28), (66, 12), (52, 12), (24, 16)] {
    expect game.city.doors.any(door => door.cells.has(cell(column, row)))
    game.undo()
    expect not game.city.doors.any(door => door.cells.has(cell(column, row)))
  }

  expect news_of_undo(edit game).is_empty()
  expect game.city.chamber_at(cell(70, 28)) is none and family_at(game, 46, 34) == 4
  expect news_of_undo(edit game) == [:departure(4, :undone_home)]
  expect game.city.chamber_at(cell(46, 34)) is none and game.city.family_count() == 5
}

fn roll(edit game: Game, doors: [(Int, Int)]) {
  for (column, row) in doors { press(edit game, :look, column, row) }
}

test "a day later, rooms come back with the hours and the hunger that they had" {
  var game = village()
  press(edit game, :fill, 58, 27)
  pass_until(edit game, 2, "08:00")
  drag(edit game, :fill, [(36, 16), (36, 17)])
  pass_until(edit game, 2, "09:00")

  // The same drag goes on to a family that's been hungry for an hour longer.
  petrous = copy game.city.chambers[0]
  drag(edit game, :fill, [(36, 16), (46, 16)])
  pass_until(edit game, 3, "09:00")
  game.undo()
  expect game.city.chambers[..2].map(it => it.tenancy.hungry_minutes) == [120, 180]
  expect game.city.chambers[1] == petrous
}

// The Demirs' home loses a corner, and lamps make the rest of it stale until they're undone.
fn smoked_out() -> Game {
  var game = village()
  press(edit game, :fill, 32, 14)
  for column in [34, 36, 38] {
    for row in [14, 17] { press(edit game, :lamp, column, row) }
  }

  press(edit game, :look, 29, 16)
  home = copy game.pieces[0].ruins[0].was
  while home.has_good_air(game.city.atmosphere.air) { game.pass_minute() }
  press(edit game, :look, 29, 16)
  for _ in 0..6 { game.undo() }
  while not home.has_good_air(game.city.atmosphere.air) { game.pass_minute() }
  game
}

test "a family only comes back once its home's air has been good for a day and a night again" {
  var game = smoked_out()
  for _ in 0..1438 { game.pass_minute() }
  var too_soon = copy game
  expect news_of_undo(edit too_soon) == [:kept_away(0)]
  expect family_at(too_soon, 36, 16) is none
  expect too_soon.city.chambers[0].tenancy.good_minutes == 1439

  game.pass_minute()
  game.undo()
  expect family_at(game, 36, 16) == 0 and game.city.chambers[0].tenancy.good_minutes == 1440
}

test "a family comes back to its own home, though another has lived on the same site since" {
  var game = village()
  press(edit game, :fill, 32, 14)
  press(edit game, :home, 36, 16)
  pass_until(edit game, 3, "07:00")
  expect family_at(game, 36, 16) == 4
  game.undo()
  expect game.city.family_count() == 3
  game.undo()
  expect family_at(game, 36, 16) == 0
}

test "while raiders are here only a lamp is undone, and the rest waits until they've gone" {
  var game = new_town()
  pass_until(edit game, 4, "18:00")
  press(edit game, :lamp, 53, 19)
  roll(edit game, outer_doors)
  expect game.undo() is none and game.city.lamps == village().city.lamps

  before = saved(game.city)
  expect game.undo() == :raiders_here and saved(game.city) == before
  pass_until(edit game, 5, "00:00")
  expect game.undo() is none and game.city.doors.size == 6
}

test "a home that raiders got into while it was filled comes back with no family and no hours" {
  var game = new_town()
  pass_until(edit game, 4, "17:00")
  press(edit game, :fill, 32, 14)
  pass_until(edit game, 5, each("00:00", "00:01"))
  game.undo()
  expect family_at(game, 36, 16) is none
  expect game.city.chambers[0].tenancy.good_minutes == game.city.minute - minute_of(5, "00:00")
}

// How many families are missed when the town has sat out its first raid.
fn missed_after_raid(take game: Game) -> Size? {
  pass_until(edit game, 4, "18:00")
  roll(edit game, outer_doors)
  pass_until(edit game, 5, "00:00")
  game.city.raids.last?.families_left
}

test "a slip after the warning doesn't lose the raid if it's taken back in time" {
  var game = Game(town_on(4, "06:00"))
  press(edit game, :fill, 32, 14)
  pass_until(edit game, 4, each("06:00", "17:00"))
  expect missed_after_raid(game) == 1
  game.undo()
  expect missed_after_raid(game) == 0
}

test "a family that's back after the warning loses the raid if it leaves again, even at once" {
  var game = Game(town_on(2, "06:00"))
  press(edit game, :home, 17, 22)
  drag(edit game, :dig, [(8, 22), (26, 22)])
  pass_until(edit game, 4, "05:00")
  expect game.city.family_count() == 7
  press(edit game, :fill, 32, 14)
  pass_until(edit game, 4, "06:00")
  game.undo()
  expect game.city.raids.current?.roll.has(0) == true
  press(edit game, :fill, 32, 14)
  pass_until(edit game, 5, "00:00")
  expect game.city.raids.last?.families_left == 7
}

// A place in or around the village, where pieces of work get in each other's way.
fn some_cell(edit dice: Rng) -> Cell { cell(24 + dice.below(32), 12 + dice.below(24)) }

// A press of any tool, or a drag whose tool may be changed by a key on the way.
fn work_at_random(edit game: Game, edit dice: Rng, number: Drag) {
  var at = some_cell(edit dice)
  if dice.below(3) > 0 {
    game.press(Tool.all[dice.below(Tool.all.size)], at)
    return
  }

  for _ in 0..=dice.below(3) {
    from = replace(edit at, some_cell(edit dice))
    game.drag(if dice.below(2) == 0 { :dig } else { :fill }, from, at, number)
  }
}

// All that's built, whichever way the doors are rolled.
fn built(city: City) -> (List<Cell>, List<Cell>, List<Cell>, List<Site>) {
  (
    Layout.of(city).caves,
    city.doors.flat_map(door => door.cells),
    city.lamps,
    city.chambers.map(it => it.site),
  )
}

// The model keeps the whole city from before each piece. A village is too slow to make for each of
// many generated runs, so dice choose the turns.
test "any work, rolling and waiting is undone as a pile of whole cities says" {
  set_time_limit(5m)
  dawn = village()
  for seed in 0..20 {
    var game = copy dawn, pile = List<City>(), dice = random.new(seed)
    for number in 0..100 {
      before = copy game.city
      turn = if number < 75 { dice.below(8) } else { 0 }
      match turn {
        0 => {
          game.undo()
          expect_undone(game.city, before, pile.pop() else before)
        }
        1 => for _ in 0..3 { game.pass_minute() }
        2 => for door in before.doors.filter(_ => dice.below(2) == 0) {
          game.press(:look, door.cells[0])
        }
        else => work_at_random(edit game, edit dice, number)
      }

      if turn > 2 and built(game.city) != built(before) {
        expect_undone_exactly(game, before)
        pile.push(before)
        if pile.size > 20 { _ = pile.remove(0) }
      }

      expect game.can_undo() == (pile.size > 0)
    }
  }
}

fn expect_undone_exactly(take game: Game, then: City) {
  game.undo()
  expect Fabric.of(game.city) == Fabric.of(then)
  expect game.city.chambers == then.chambers and game.city.survey == then.survey
}

// `then` is the city before the piece, and `latest` the city before Undo.
fn expect_undone(city: City, latest: City, then: City) {
  expect built(city) == built(then)
  expect city.minute == latest.minute and city.atmosphere.air == latest.atmosphere.air
  for door in city.doors {
    source = if latest.doors.has(door) { latest } else { then }
    expect door.is_closed(city.terrain) == door.is_closed(source.terrain)
  }

  for k, room in city.chambers {
    if latest.chambers.first_where(it => it.site == room.site) is some(standing) {
      expect room == standing
    } else {
      is_spoiled = room.tenancy.good_minutes < city.minute - then.minute
      expect room == then.chambers[k] or (is_spoiled and not room.is_occupied())
    }
  }
}

test "a lamp that's already on a room's flame is kept by a save, and put back by Undo" {
  var city = founding.village()
  city.light_lamp(cell(36, 15))
  var game = Game(Layout.of(city).open())
  expect game.city.lamps == city.lamps
  expect press(edit game, :lamp, 36, 15) is none and not game.city.lamps.has(cell(36, 15))
  expect press(edit game, :lamp, 36, 15) == :rooms_flame
  game.undo()
  expect game.city.lamps == city.lamps
}
