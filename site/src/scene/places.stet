// Between the rules' cells and the picture's places, in which a cell is a square of side 1.0.
import shading { Vec2, floor, vec2 }
import ../rules/chambers { Site }
import ../rules/grid { Cell }

pub const hill_size = vec2(F32(grid.columns), F32(grid.rows))

pub fn center(cell: Cell) -> Vec2 {
  vec2(F32(grid.column_of(cell)) + 0.5, F32(grid.row_of(cell)) + 0.5)
}

// The middle of a chamber's floor.
pub fn floor_of(site: Site) -> Vec2 { vec2(F32(site.left + site.right()) / 2, F32(site.floor)) }

pub fn cell_at(at: Vec2) -> Cell? {
  grid.at(floor(at.x).to_int_clamped(-1, grid.columns), floor(at.y).to_int_clamped(-1, grid.rows))
}

pub fn nearest_cell(at: Vec2) -> Cell {
  at.y.to_int_clamped(0, grid.rows - 1) * grid.columns + at.x.to_int_clamped(0, grid.columns - 1)
}

expect (cell_at(center(1234)), cell_at(vec2(-0.2, 3))) == (some(1234), none)
