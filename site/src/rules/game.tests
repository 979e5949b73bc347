import json
import ./founding
import ./layout { Layout }
import ./tenancy { Family }
import ./terrain { Ground }
import ./town { cell, minute_of, outer_doors, time_of, town_on }

fn village() -> Game { Game(founding.village()) }

fn press(edit game: Game, tool: Tool, column: Int, row: Int) -> ignorable Refusal? {
  game.press(tool, cell(column, row))
}

// A drag through these places. No other has its number, unless it starts at the same one.
fn drag(edit game: Game, tool: Tool, path: [(Int, Int)]) {
  cells = path.map(((column, row)) => cell(column, row))
  for k in 1..cells.size { game.drag(tool, cells[k - 1], cells[k], cells[0]) }
}

fn pass_until(edit game: Game, number: Int, clock: Str) {
  while game.city.minute < minute_of(number, clock) { game.pass_minute() }
}

fn ground(game: Game, column: Int, row: Int) -> Ground {
  game.city.terrain.ground[cell(column, row)]
}

fn family_at(game: Game, column: Int, row: Int) -> Family? {
  game.city.chamber_at(cell(column, row))?.tenancy.family
}

fn saved(city: City) -> Text { json.encode(Layout.of(city)) }

// The town, with each of its eight pieces still to be taken back.
fn new_town() -> Game {
  var game = village()
  drag(edit game, :dig, [(40, 34), (52, 34)])
  drag(edit game, :dig, [(52, 34), (52, 28)])
  press(edit game, :home, 46, 34)
  press(edit game, :kitchen, 70, 28)
  for (column, row) in [(24, 16), (52, 12), (66, 12), (56, 28)] {
    press(edit game, :door, column, row)
  }

  game
}

test "a slip of Fill through two homes is taken back, and a day later has left no trace" {
  var game = village(), left_alone = village()
  expect not game.can_undo()
  drag(edit game, :fill, [(36, 16), (39, 16), (43, 16), (46, 16)])
  expect game.city.family_count() == 2
  game.undo()
  expect (family_at(game, 36, 16), family_at(game, 46, 16)) == (some(0), some(1))
  expect ground(game, 41, 16) == :hollow and not game.can_undo()

  pass_until(edit game, 3, "06:00")
  pass_until(edit left_alone, 3, "06:00")
  expect saved(game.city) == saved(left_alone.city)
}

test "a whole drag is one piece, and each keystroke is one of its own" {
  var game = village()
  drag(edit game, :dig, [(60, 40), (70, 40), (70, 44)])
  game.undo()
  expect game.city.terrain == village().city.terrain and not game.can_undo()

  for column in [61, 63] {
    game.drag(:dig, cell(column, 40), cell(column + 1, 40), none)
  }

  game.undo()
  expect (ground(game, 62, 40), ground(game, 64, 40)) == (:hollow, :rock)
}

test "a door comes back shut, and rolling, a refusal and digging nothing aren't work" {
  var game = village()
  press(edit game, :look, 47, 22)
  press(edit game, :fill, 47, 22)
  press(edit game, :look, 29, 16)
  expect press(edit game, :home, 36, 16) == :overlaps
  press(edit game, :dig, 26, 20)
  drag(edit game, :fill, [(60, 40), (70, 40)])
  game.undo()
  expect game.city.doors == village().city.doors and not game.can_undo()
  expect (ground(game, 47, 22), ground(game, 29, 16)) == (:stone, :stone)
}

test "a door that's been shut since it was fitted leaves an open passage" {
  var game = village()
  for _ in 0..2 { press(edit game, :door, 24, 16) }
  expect ground(game, 24, 16) == :stone
  game.undo()
  expect Fabric.of(game.city) == Fabric.of(village().city)
}

test "a lamp is lit again an hour later, and the clock and the air stay as they are" {
  var game = village()
  press(edit game, :lamp, 53, 19)
  pass_until(edit game, 2, "07:00")
  air = copy game.city.atmosphere.air
  game.undo()
  expect game.city.lamps == village().city.lamps
  expect time_of(game.city.minute) == "2 07:00" and game.city.atmosphere.air == air
}

test "a home that's undone leaves the passage that it was carved on" {
  var game = village()
  drag(edit game, :dig, [(40, 34), (52, 34)])
  press(edit game, :home, 46, 34)
  game.undo()
  expect game.city.chamber_at(cell(46, 34)) is none
  expect (ground(game, 46, 32), ground(game, 46, 34)) == (:rock, :hollow)
  game.undo()
  expect ground(game, 46, 34) == :rock
}

test "only the last 20 pieces are taken back" {
  var game = village()
  for column in 20..=60 by 2 { press(edit game, :dig, column, 44) }
  for _ in 0..20 {
    expect game.can_undo()
    game.undo()
  }

  expect not game.can_undo() and game.undo() is none
  expect grid.rectangle(0, 44, 80, 1).filter(it => game.city.terrain.is_open(it))
    == [cell(20, 44), cell(21, 44)]
}

test "the town is taken apart a day later, last piece first" {
  var game = new_town()
  pass_until(edit game, 3, "12:00")
  for (column, row) in [(56, 28), (66, 12), (52, 12), (24, 16)] {
    expect game.city.doors.any(door => door.cells.has(cell(column, row)))
    game.undo()
    expect not game.city.doors.any(door => door.cells.has(cell(column, row)))
  }

  game.undo()
  expect game.city.chamber_at(cell(70, 28)) is none and family_at(game, 46, 34) == 4
  game.undo()
  expect game.city.chamber_at(cell(46, 34)) is none and game.city.family_count() == 5
}
