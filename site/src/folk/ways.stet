// How people find their way. They keep to floors where they can, and where they can't, they put up
// a ladder or lay a plank, which the next person then prefers. Neither hinders the air.
import ../rules/grid { Cell }
import ../rules/terrain { Terrain }

pub type Ways { pub readonly ladders: Set<Cell> = Set(), pub readonly planks: Set<Cell> = Set() }

pub fn Ways.new() -> Ways { Ways {} }

pub fn has_floor(terrain: Terrain, cell: Cell) -> Bool {
  grid.beside(cell, 0, 1) is some(below) and not terrain.is_open(below)
}

// The easiest way to any of the goals, with both of its ends.
pub fn Ways.find(self, terrain: Terrain, from: Cell, is_goal: fn(Cell) -> Bool) -> List<Cell>? {
  var came_from = Map<Cell, Cell>(), frontier = Heap<(Int, Cell, Cell)>()
  frontier.push((0, from, from), (a, b) => a < b)
  while frontier.pop((a, b) => a < b) is some((effort, cell, previous)) {
    if came_from.has(cell) { continue }
    came_from[cell] = previous
    if is_goal(cell) { return trace_back(came_from, cell) }

    for next in grid.neighbors(cell) {
      if came_from.has(next) { continue }
      step = @effort(terrain, cell, next) else continue
      frontier.push((effort + step, next, cell), (a, b) => a < b)
    }
  }

  none
}

fn trace_back(came_from: Map<Cell, Cell>, end: Cell) -> List<Cell> {
  var route: List<Cell> = [end], cell = end
  while came_from.get(cell) is some(previous) and previous != cell {
    route.push(previous)
    cell = previous
  }

  route.reversed()
}

// It's none for a step that can't be taken.
fn Ways.effort(self, terrain: Terrain, from: Cell, to: Cell) -> Int? {
  if not terrain.is_open(to) { return none }
  if terrain.ground[to] == :sky {
    return if is_near_ground(terrain, to) { 3 } else { none }
  }

  if grid.row_of(from) != grid.row_of(to) {
    return if @ladders.has(max(from, to)) { 3 } else { 9 }
  }

  if has_floor(terrain, from) and not has_floor(terrain, to) { return 3 }
  if has_floor(terrain, to) {
    2
  } else if @planks.has(to) or @ladders.has(to + grid.columns) {
    3
  } else {
    9
  }
}

fn is_near_ground(terrain: Terrain, cell: Cell) -> Bool {
  [-1, 0, 1].any(
    right => grid.beside(cell, right, 1) is some(below) and terrain.ground[below] != :sky
  )
}

// Puts up whatever a step needs.
pub fn Ways.equip(edit self, terrain: Terrain, from: Cell, to: Cell) {
  if grid.row_of(from) != grid.row_of(to) {
    lower = max(from, to)
    if terrain.ground[lower] == :hollow { @ladders.add(lower) }
  } else if grid.beside(to, 0, 1) is some(below) and terrain.ground[below] == :hollow {
    @planks.add(to)
  }
}

test "a route goes round by the floor, stops at a closed door, and leaves a ladder where it climbs" {
  var terrain = Terrain(), ways = Ways()
  (well, hall) = (grid.rectangle(4, 19, 1, 6), grid.rectangle(5, 22, 6, 3))
  terrain.dig(well + hall)
  route = ways.find(terrain, hall[17], cell => terrain.ground[cell] == :sky) else []
  expect route == hall[12..].reversed() + well.reversed() + [well[0] - grid.columns]

  for k in 1..route.size { ways.equip(terrain, route[k - 1], route[k]) }
  expect (ways.ladders, ways.planks.size) == (Set.of(well), 0)

  terrain.block([well[1]])
  expect ways.find(terrain, hall[17], cell => terrain.ground[cell] == :sky) is none
}
