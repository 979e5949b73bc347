// What follows from the terrain, worked out once each time that it changes. Most of the hill is
// rock, so the wind goes through these lists and not through every cell.
import ./grid { Cell, Layer }
import ./sealed { are_parted, is_gap, is_walled_off }
import ./terrain { Terrain }

// Where a passage meets the sky.
pub data Mouth { inside: Cell, outside: Cell }

// `open_east` and `open_south` list the cells whose side in that direction lets air through, apart
// from those that have sky on both sides. `steps_in` is how far each cell is from the sky, by open
// ways, or none if there's no way. A cave with no way in is a pocket, and `pockets` gives each of
// its cells the first of them, as a name for it.
pub type Survey {
  pub readonly hollows: List<Cell>,
  pub readonly open_east: List<Cell>,
  pub readonly open_south: List<Cell>,
  pub readonly mouths: List<Mouth>,
  pub readonly steps_in: Layer<Int?>,
  pub readonly pockets: Layer<Cell?>,
}

pub fn Survey.of(terrain: Terrain) -> Survey {
  // The wind is given every cave and every open side of one, and nothing else.
  claim every cell: Cell {
    result.hollows.has(cell) == (terrain.ground[cell] == :hollow)
  }

  claim every cell: Cell {
    result.open_east.has(cell) == is_cave_side(terrain, cell, cell + 1)
  }

  claim every cell: Cell {
    result.open_south.has(cell) == is_cave_side(terrain, cell, cell + grid.columns)
  }

  claim are_the_mouths(terrain, result.mouths)
  claim shows_ways_in(terrain, result.steps_in)
  claim shows_pockets(terrain, result.steps_in, result.pockets)

  cells = grid.rectangle(0, 0, grid.columns, grid.rows)
  hollows = cells.filter(cell => terrain.ground[cell] == :hollow)
  mouths = hollows.flat_map(inside => mouths_of(terrain, inside))
  prove every cell: Cell { hollows.has(cell) == (terrain.ground[cell] == :hollow) }
  prove every mouth: Mouth {
    if hollows.has(mouth.inside) and mouths_of(terrain, mouth.inside).has(mouth) {
      mouths.has(mouth)
    }
  }

  steps_in = count_steps(terrain, mouths)
  Survey {
    hollows,
    open_east: cells.filter(cell => is_passage(terrain, cell, grid.beside(cell, 1, 0))),
    open_south: cells.filter(cell => is_passage(terrain, cell, grid.beside(cell, 0, 1))),
    mouths,
    steps_in,
    pockets: find_pockets(terrain, hollows.filter(cell => steps_in[cell] is none)),
  }
}

spec fn is_cave_side(terrain: Terrain, cell: Cell, next: Int) -> Bool {
  0 <= next < grid.cell_count
    and is_gap(terrain, cell, next)
    and (terrain.ground[cell] == :hollow or terrain.ground[next] == :hollow)
}

// There's a way in to the sky, and through every gap from a cell that has one. There's none to
// anywhere that's walled off.
pub spec fn shows_ways_in(terrain: Terrain, steps: Layer<Int?>) -> Bool {
  (every cell: Cell {
    if terrain.ground[cell] == :sky { steps[cell] is not none }
  })
    and (every from: Cell {
      every to: Cell {
        if is_gap(terrain, from, to) and steps[from] is not none { steps[to] is not none }
      }
    })
    and (every cell: Cell {
      if is_walled_off(terrain, cell) { steps[cell] is none }
    })
}

fn is_passage(terrain: Terrain, cell: Cell, next: Cell?) -> Bool {
  other = next else return false
  terrain.joins(cell, other) and (terrain.ground[cell] != :sky or terrain.ground[other] != :sky)
}

fn mouths_of(terrain: Terrain, inside: Cell) -> List<Mouth> {
  claim every mouth: Mouth {
    result.has(mouth)
      == (mouth.inside == inside
        and terrain.ground[mouth.outside] == :sky
        and grid.touch(inside, mouth.outside))
  }

  grid.neighbors(inside)
    .filter(next => terrain.ground[next] == :sky)
    .map(outside => Mouth { inside, outside })
}

fn count_steps(terrain: Terrain, mouths: [Mouth]) -> Layer<Int?> {
  proved require are_the_mouths(terrain, mouths)
  claim shows_ways_in(terrain, result)

  var steps: Layer<Int?> = terrain.ground.map(it => if it == :sky { some(0) } else { none })
  var frontier = Deque<(Cell, Int)>()
  for k, mouth in mouths {
    invariant frontier.items() == mouths[..k].map(it => (it.inside, 1))

    frontier.push_back((mouth.inside, 1))
  }

  // Every way in from the sky is by a mouth.
  prove every from: Cell {
    every to: Cell {
      if is_gap(terrain, from, to) and terrain.ground[from] == :sky and terrain.ground[to] != :sky {
        mouths.has(Mouth { inside: to, outside: from })
      }
    }
  }

  while frontier.pop_front() is some((cell, count)) {
    invariant is_on_course(terrain, steps, frontier.items())

    if steps[cell] is not none or not terrain.is_open(cell) { continue }
    steps[cell] = count
    spec waiting = frontier.items()
    neighbors = grid.neighbors(cell)
    for k, next in neighbors {
      invariant frontier.items() == waiting + neighbors[..k].map(it => (it, count + 1))

      frontier.push_back((next, count + 1))
    }
  }

  steps
}

// What shows_ways_in says, partway through the search: a cell may still be waiting in the frontier.
spec fn is_on_course(terrain: Terrain, steps: Layer<Int?>, frontier: [(Cell, Int)]) -> Bool {
  (every cell: Cell {
    if terrain.ground[cell] == :sky { steps[cell] is not none }
  })
    and (every from: Cell {
      every to: Cell {
        if is_gap(terrain, from, to) and steps[from] is not none {
          steps[to] is not none or any item in frontier { item.0 == to }
        }
      }
    })
    and (every cell: Cell {
      if is_walled_off(terrain, cell) { steps[cell] is none }
    })
    and (every item in frontier {
      not (terrain.is_open(item.0) and is_walled_off(terrain, item.0))
    })
}

spec fn are_the_mouths(terrain: Terrain, mouths: [Mouth]) -> Bool {
  every mouth: Mouth {
    mouths.has(mouth)
      == (terrain.ground[mouth.inside] == :hollow
        and terrain.ground[mouth.outside] == :sky
        and is_gap(terrain, mouth.inside, mouth.outside))
  }
}

// Every cave with no way in is in a pocket, along with all that it has a gap to. Nothing parts a
// cell from the one that its pocket is named for.
spec fn shows_pockets(terrain: Terrain, steps: Layer<Int?>, pockets: Layer<Cell?>) -> Bool {
  (every cell: Cell {
    if terrain.ground[cell] == :hollow and steps[cell] is none { pockets[cell] is not none }
  })
    and are_whole(terrain, pockets)
    and are_unparted(terrain, pockets)
}

spec fn are_whole(terrain: Terrain, pockets: Layer<Cell?>) -> Bool {
  every from: Cell {
    every to: Cell {
      if is_gap(terrain, from, to) { pockets[from] == pockets[to] }
    }
  }
}

spec fn are_unparted(terrain: Terrain, pockets: Layer<Cell?>) -> Bool {
  every cell: Cell {
    if pockets[cell] is some(first) { not are_parted(terrain, cell, first) }
  }
}

fn find_pockets(terrain: Terrain, shut_in: [Cell]) -> Layer<Cell?> {
  claim every cell in shut_in {
    if terrain.is_open(cell) { result[cell] is not none }
  }

  claim are_whole(terrain, result) and are_unparted(terrain, result)

  var pockets: Layer<Cell?> = List.filled(grid.cell_count, none)
  for first in shut_in {
    if pockets[first] is none and terrain.is_open(first) { flood(terrain, edit pockets, first) }
  }

  pockets
}

// Names all that can be reached from `first` for it.
fn flood(terrain: Terrain, edit pockets: Layer<Cell?>, first: Cell) {
  proved require are_whole(terrain, pockets), are_unparted(terrain, pockets)
  proved require pockets[first] is none, terrain.is_open(first)
  claim are_whole(terrain, pockets) and are_unparted(terrain, pockets)
  claim pockets[first] == first
  claim every cell: Cell {
    (old pockets)[cell] is none or pockets[cell] == (old pockets)[cell]
  }

  var frontier: List<Cell> = [first]
  while frontier.pop() is some(cell) {
    invariant pockets[first] == first or frontier.has(first)
    invariant every it in frontier {
      terrain.is_open(it) and (old pockets)[it] is none and not are_parted(terrain, it, first)
    }

    invariant every it: Cell {
      pockets[it] == (old pockets)[it] or ((old pockets)[it] is none and pockets[it] == first)
    }

    invariant every from: Cell {
      every to: Cell {
        if is_gap(terrain, from, to) and pockets[from] != (old pockets)[from] {
          pockets[to] == first or frontier.has(to)
        }
      }
    }

    if pockets[cell] is not none { continue }
    pockets[cell] = first
    frontier.extend(grid.neighbors(cell).filter(next => terrain.is_open(next)))
  }
}

pub fn Survey.has_way_to(self, cell: Cell) -> Bool { @steps_in[cell] is not none }

// Whether open ways lead from one cell to the other, above or below the ground.
pub fn Survey.joins(self, a: Cell, b: Cell) -> Bool {
  if @has_way_to(a) or @has_way_to(b) { return @has_way_to(a) and @has_way_to(b) }
  @pockets[a] is not none and @pockets[a] == @pockets[b]
}

// What's joined goes on through every gap, and never includes what rock and closed doors part.
pub proof fn joins_follows_the_gaps(
  terrain: Terrain,
  survey: Survey,
  a: Cell,
  b: Cell,
  next: Cell,
) {
  require survey == Survey.of(terrain)
  claim if terrain.is_open(a) { survey.joins(a, a) }
  claim if terrain.ground[a] == :sky and terrain.ground[b] == :sky { survey.joins(a, b) }
  claim if survey.joins(a, b) and is_gap(terrain, b, next) { survey.joins(a, next) }
  claim if survey.joins(a, b) { not are_parted(terrain, a, b) }
}

test "a well is open to the sky as far down as its door" {
  var terrain = Terrain()
  well = grid.rectangle(4, 19, 1, 4)
  terrain.dig(well)
  terrain.block([well[2]])
  survey = Survey.of(terrain)
  expect well.map(cell => survey.steps_in[cell]) == [some(1), some(2), none, none]
  expect survey.mouths == [Mouth { inside: well[0], outside: well[0] - grid.columns }]
  expect (survey.open_east.size, survey.open_south.size) == (0, 2)
}

test "two wells are joined by the open air, and the halves of a pocket by its open door" {
  var terrain = Terrain()
  (well, other_well, pocket) =
    (grid.rectangle(4, 19, 1, 4), grid.rectangle(7, 19, 1, 4), grid.rectangle(10, 30, 5, 1))
  terrain.dig(well + other_well + pocket)
  open = Survey.of(terrain)
  expect open.joins(well[3], other_well[3]) and open.joins(pocket[4], pocket[0])
  expect not open.joins(well[3], pocket[0])

  terrain.block([well[1], pocket[2]])
  shut = Survey.of(terrain)
  expect shut.joins(well[2], well[3]) and shut.joins(pocket[3], pocket[4])
  expect not shut.joins(well[3], other_well[3]) and not shut.joins(pocket[4], pocket[0])
}
