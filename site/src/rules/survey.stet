// What follows from the terrain, worked out once each time that it changes. Most of the hill is
// rock, so the wind goes through these lists and not through every cell.
import ./grid { Cell, Layer }
import ./terrain { Terrain }

// Where a passage meets the sky.
pub data Mouth { inside: Cell, outside: Cell }

// `open_east` and `open_south` list the cells whose side in that direction lets air through, apart
// from those that have sky on both sides. `steps_in` is how far each cell is from the sky, by open
// ways, or none if there's no way.
pub type Survey {
  pub readonly hollows: List<Cell>,
  pub readonly open_east: List<Cell>,
  pub readonly open_south: List<Cell>,
  pub readonly mouths: List<Mouth>,
  pub readonly steps_in: Layer<Int?>,
}

pub fn Survey.of(terrain: Terrain) -> Survey {
  cells = grid.rectangle(0, 0, grid.columns, grid.rows)
  hollows = cells.filter(cell => terrain.ground[cell] == :hollow)
  mouths = hollows.flat_map(
    inside => grid.neighbors(inside)
      .filter(next => terrain.ground[next] == :sky)
      .map(outside => Mouth { inside, outside })
  )

  Survey {
    hollows,
    open_east: cells.filter(cell => is_passage(terrain, cell, grid.beside(cell, 1, 0))),
    open_south: cells.filter(cell => is_passage(terrain, cell, grid.beside(cell, 0, 1))),
    mouths,
    steps_in: count_steps(terrain, mouths),
  }
}

fn is_passage(terrain: Terrain, cell: Cell, next: Cell?) -> Bool {
  other = next else return false
  terrain.joins(cell, other) and (terrain.ground[cell] != :sky or terrain.ground[other] != :sky)
}

fn count_steps(terrain: Terrain, mouths: [Mouth]) -> Layer<Int?> {
  var steps: Layer<Int?> = terrain.ground.map(it => if it == :sky { some(0) } else { none })
  var frontier = Deque<(Cell, Int)>()
  for mouth in mouths { frontier.push_back((mouth.inside, 1)) }

  while frontier.pop_front() is some((cell, count)) {
    if steps[cell] is not none or not terrain.is_open(cell) { continue }
    steps[cell] = count
    for next in grid.neighbors(cell) { frontier.push_back((next, count + 1)) }
  }

  steps
}

pub fn Survey.has_way_to(self, cell: Cell) -> Bool { @steps_in[cell] is not none }

test "a well is open to the sky as far down as its door" {
  var terrain = Terrain()
  well = grid.rectangle(4, 19, 1, 4)
  terrain.dig(well)
  terrain.block([well[2]])
  survey = Survey.of(terrain)
  expect well.map(cell => survey.steps_in[cell]) == [some(1), some(2), none, none]
  expect survey.mouths == [Mouth { inside: well[0], outside: well[0] - grid.columns }]
  expect (survey.open_east.size, survey.open_south.size) == (0, 2)
}
