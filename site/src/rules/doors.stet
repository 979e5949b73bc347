// Round stone doors. A door has no flag for being closed: it's closed when the terrain has stone in
// its cells, so what's drawn and what stops the air can't disagree.
import json { Json }
import ./grid { Cell }
import ./terrain { Ground, Terrain }

// A door covers a gap of up to this many cells.
const widest_gap = 2

// An upright door closes a passage, and the other kind closes a shaft.
pub data Door { cells: List<Cell>, is_upright: Bool } where cells.size > 0
Door is Json

pub spec fn Door.is_all(self, terrain: Terrain, ground: Ground) -> Bool {
  every cell in @cells { terrain.ground[cell] == ground }
}

pub spec fn Door.is_apart_from(self, other: Door) -> Bool {
  every cell in @cells { not other.cells.has(cell) }
}

// Whether each door is either shut all across its doorway or wide open, and there's no other stone.
pub spec fn are_fitted(doors: [Door], terrain: Terrain) -> Bool {
  (every door in doors {
    door.is_all(terrain, :stone) or door.is_all(terrain, :hollow)
  })
    and (every cell: Cell {
      if terrain.ground[cell] == :stone {
        any door in doors { door.cells.has(cell) }
      }
    })
    and (every door in doors {
      every other in doors { door == other or door.is_apart_from(other) }
    })
}

// The door that would fit across the passage or shaft at this cell, if it's narrow enough.
pub fn Door.across(terrain: Terrain, cell: Cell) -> Door? {
  claim if result is some(door) { door.is_all(terrain, :hollow) }

  if gap(terrain, cell, 0, 1) is some(cells) { return Door { cells, is_upright: true } }
  Door { cells: try gap(terrain, cell, 1, 0), is_upright: false }
}

// The line of hollows through a cell, if it's short and has rock at both ends.
fn gap(terrain: Terrain, cell: Cell, right: Int, down: Int) -> List<Cell>? {
  claim if result is some(found) {
    every it in found { terrain.ground[it] == :hollow }
  }

  var first = cell
  while terrain.ground[first] == :hollow { first = try grid.beside(first, -right, -down) }

  var cells = List<Cell>(), next = try grid.beside(first, right, down)
  while terrain.ground[next] == :hollow {
    cells.push(next)
    next = try grid.beside(next, right, down)
  }

  is_walled = terrain.ground[first] == :rock and terrain.ground[next] == :rock
  if is_walled and cells.has(cell) and cells.size <= widest_gap { cells } else { none }
}

pub fn Door.is_closed(self, terrain: Terrain) -> Bool { terrain.ground[@cells[0]] == :stone }

// Whether a cell is in the doorway, or next to it.
pub fn Door.is_near(self, cell: Cell) -> Bool { @cells.any(it => grid.is_near(it, cell)) }

// Whether a cell is in the slot that the stone is rolled into. That's above an upright door, and to
// the right of the other kind.
fn Door.has_slot_at(self, cell: Cell) -> Bool {
  (column, row) = (grid.column_of(@cells[0]), grid.row_of(@cells[0]))
  slot = if @is_upright {
    grid.rectangle(column, row - 2, 3, 2)
  } else {
    grid.rectangle(column + 2, row - 1, 3, 3)
  }

  slot.has(cell)
}

fn Door.has_stone_at(self, terrain: Terrain, cell: Cell) -> Bool {
  if @is_closed(terrain) { @is_near(cell) } else { @has_slot_at(cell) }
}

// The door that a press on this cell means. Where doors crowd together, a doorway comes first, then
// a stone, and last the place that a stone would roll to.
pub fn Door.at(doors: [Door], terrain: Terrain, cell: Cell) -> Door? {
  if doors.first_where(it => it.cells.has(cell)) is some(door) { return door }
  if doors.first_where(it => it.has_stone_at(terrain, cell)) is some(door) { return door }
  doors.first_where(it => it.is_near(cell) or it.has_slot_at(cell))
}

test "a door fits across a passage or a shaft, but not a hall, a junction or solid rock" {
  var terrain = Terrain()
  passage = grid.rectangle(10, 30, 12, 2)
  shaft = grid.rectangle(14, 24, 2, 6)
  hall = grid.rectangle(30, 30, 3, 3)
  terrain.dig(passage + shaft + hall)
  expect Door.across(terrain, passage[1])
    == Door { cells: [passage[1], passage[13]], is_upright: true }
  expect Door.across(terrain, shaft[3]) == Door { cells: [shaft[2], shaft[3]], is_upright: false }
  for cell in [hall[4], passage[4], passage[0] - 1, 0] { expect Door.across(terrain, cell) is none }
}
