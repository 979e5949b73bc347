// What each cell is made of. This is all that decides where air may go.
import ./grid { Cell, Layer }

// A `stone` is a door that's closed. An open door's cells are hollow, like any other passage's.
pub type Ground = sky | rock | hollow | stone

pub type Terrain { pub readonly ground: Layer<Ground> }
  claim every cell: Cell { @ground[cell] is :sky | :rock or is_within_rim(cell) }

// The height of the land, as a row. It climbs from a valley on the left to a plateau on the right,
// so that two shafts can open at different heights.
pub fn surface(x: F32) -> F32 {
  rise = ((x - 9.0) / 34.0).clamp(0.0, 1.0)
  19.0 - 9.5 * rise * rise * (3.0 - 2.0 * rise) + (x * 0.16).sin() * 0.7 * rise
}

// The highest row of a column that isn't sky.
pub fn top_row(column: Int) -> Int { surface(F32(column) + 0.5).round().to_int_clamped() }

// A hill that nobody has dug yet.
pub fn Terrain.new() -> Terrain {
  Terrain {
    ground: List.filled_by(
      grid.cell_count,
      cell => if grid.row_of(cell) < top_row(grid.column_of(cell)) { :sky } else { :rock },
    ),
  }
}

pub fn Terrain.is_open(self, cell: Cell) -> Bool {
  claim result == (@ground[cell] != :rock and @ground[cell] != :stone)

  @ground[cell] is :sky | :hollow
}

// Whether air can go straight from one cell to the other.
pub fn Terrain.joins(self, a: Cell, b: Cell) -> Bool {
  @is_open(a) and @is_open(b) and grid.touch(a, b)
}

// This many cells can't be dug at the sides and the bottom, so every hollow has four neighbors.
pub const rim = 2

pub fn is_within_rim(cell: Cell) -> Bool {
  rim <= grid.column_of(cell) < grid.columns - rim and rim <= grid.row_of(cell) < grid.rows - rim
}

// Turns those of the cells that are `from` into `to`. Returns whether there were any.
fn Terrain.turn(edit self, cells: [Cell], from: Ground, to: Ground) -> Bool {
  claim every cell: Cell {
    @ground[cell]
      == if cells.has(cell) and (old @ground)[cell] == from and is_within_rim(cell) {
        to
      } else {
        (old @ground)[cell]
      }
  }

  claim result or identical(self, old self)

  var has_changed = false
  for cell in cells {
    if @ground[cell] == from and is_within_rim(cell) {
      @ground[cell] = to
      has_changed = true
    }
  }

  has_changed
}

pub fn Terrain.dig(edit self, cells: [Cell]) -> ignorable Bool { @turn(cells, :rock, :hollow) }
pub fn Terrain.fill(edit self, cells: [Cell]) -> ignorable Bool { @turn(cells, :hollow, :rock) }
pub fn Terrain.block(edit self, cells: [Cell]) -> ignorable Bool { @turn(cells, :hollow, :stone) }
pub fn Terrain.unblock(edit self, cells: [Cell]) -> ignorable Bool { @turn(cells, :stone, :hollow) }

test "digging everywhere leaves the sky and the rim" {
  var terrain = Terrain()
  everywhere = grid.rectangle(0, 0, grid.columns, grid.rows)
  expect terrain.dig(everywhere)
  expect not terrain.dig(everywhere)
  expect terrain.ground.count(it => it == :sky) == Terrain().ground.count(it => it == :sky)
  expect grid.rectangle(0, 30, grid.columns, 1).count(cell => terrain.ground[cell] == :rock) == 4
}
