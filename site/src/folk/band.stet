// Where the raiders that are drawn stand. It follows from the ground that they hold and the clock
// alone, so it's the same after a reload.
import shading { Vec2, vec2 }
import ../rules/city { City }
import ../rules/grid { Cell }
import ../rules/raids { Raid, minutes_of_warning, minutes_per_step }
import ../rules/terrain { Terrain, surface, top_row }
import ../scene/places { center }
import ./ways { has_floor }

const first_scouts = 3
const whole_camp = 14

pub data Raider { feet: Vec2, facing: F32, is_walking: Bool = false }

// `part_minute` is how far the picture is ahead of the city's clock.
pub fn all(city: City, part_minute: F32) -> List<Raider> {
  raid = city.raids.current else return []
  into_step = (F32(city.minute % minutes_per_step) + part_minute) / F32(minutes_per_step)
  outside(city, raid) + city.survey.hollows.filter_map(cell => inside(city, cell, into_step))
}

// From the warning on, more and more of them gather around the ways in.
fn outside(city: City, raid: Raid) -> List<Raider> {
  columns = List.filled_by(grid.columns, column => column)
  entrances = columns.filter(column => is_entrance(city.terrain, column))
  waited = min(city.minute - raid.warned_at, minutes_of_warning)
  to_entrance = columns.map(
    column => (entrances.min_by(it => (it - column).abs()) else grid.columns / 2) - column
  )
  var posts = columns.filter(it => it % 2 == 0 and to_entrance[it] != 0)
  posts.sort_by(column => to_entrance[column].abs())
  posts.truncate(first_scouts + (whole_camp - first_scouts) * waited / minutes_of_warning)
  posts.map(column => {
    x = F32(column) + 0.5
    Raider { feet: vec2(x, surface(x)), facing: if to_entrance[column] < 0 { -1 } else { 1 } }
  })
}

// Whether the top of the ground has been dug away there, even if a door has been put in.
fn is_entrance(terrain: Terrain, column: Int) -> Bool {
  grid.at(column, top_row(column)) is some(top) and terrain.ground[top] != :rock
}

// There's one wherever they're pressing on or a door stops them, and a guard here and there behind.
fn inside(city: City, cell: Cell, into_step: F32) -> Raider? {
  terrain = city.terrain
  if not city.raids.hold(cell) or not has_foothold(terrain, cell) { return none }

  feet = center(cell) + vec2(0, 0.5)
  sides = grid.neighbors(cell)
  if sides.first_where(it => terrain.is_open(it) and not city.raids.hold(it)) is some(next) {
    // They're drawn walking up from the cell behind, unless they've come round a corner.
    behind = 2 * cell - next
    is_walking = city.raids.hold(behind) and terrain.is_open(behind - grid.columns)
    to_go = if is_walking { 1 - into_step } else { 0 }
    return Raider {
      feet: feet + (center(behind) - center(cell)) * to_go,
      facing: facing(cell, next),
      is_walking,
    }
  }

  if door_ahead(terrain, cell) is some(door) { return Raider { feet, facing: facing(cell, door) } }
  if cell % 7 == 0 {
    Raider { feet, facing: if cell % 2 == 0 { -1 } else { 1 } }
  } else {
    none
  }
}

// They stand on floors and climb the left wall of a shaft, where there's room for their heads.
fn has_foothold(terrain: Terrain, cell: Cell) -> Bool {
  terrain.is_open(cell - grid.columns)
    and (has_floor(terrain, cell) or terrain.ground[cell - 1] == :rock)
}

// A closed door that's straight ahead, and near enough to wait at.
fn door_ahead(terrain: Terrain, cell: Cell) -> Cell? {
  for (right, down, reach) in [(-1, 0, 3), (1, 0, 3), (0, 1, 2), (0, -1, 3)] {
    for far in 1..=reach {
      next = grid.beside(cell, right * far, down * far) else break
      if terrain.ground[next] == :stone { return next }
      if terrain.ground[next] == :rock { break }
    }
  }

  none
}

fn facing(from: Cell, to: Cell) -> F32 {
  if grid.column_of(to) < grid.column_of(from) { -1 } else { 1 }
}
