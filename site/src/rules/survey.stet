// What follows from the terrain, worked out once each time that it changes. Most of the hill is
// rock, so the wind goes through these lists and not through every cell.
import ./grid { Cell, Layer }
import ./sealed { is_gap, is_walled_off }
import ./terrain { Terrain }

// Where a passage meets the sky.
pub data Mouth { inside: Cell, outside: Cell }

// `open_east` and `open_south` list the cells whose side in that direction lets air through, apart
// from those that have sky on both sides. `steps_in` is how far each cell is from the sky, by open
// ways, or none if there's no way.
pub type Survey {
  pub readonly hollows: List<Cell>,
  pub readonly open_east: List<Cell>,
  pub readonly open_south: List<Cell>,
  pub readonly mouths: List<Mouth>,
  pub readonly steps_in: Layer<Int?>,
}

pub fn Survey.of(terrain: Terrain) -> Survey {
  // The wind is given every cave and every open side of one, and nothing else.
  claim every cell: Cell {
    result.hollows.has(cell) == (terrain.ground[cell] == :hollow)
  }

  claim every cell: Cell {
    result.open_east.has(cell) == is_cave_side(terrain, cell, cell + 1)
  }

  claim every cell: Cell {
    result.open_south.has(cell) == is_cave_side(terrain, cell, cell + grid.columns)
  }

  claim are_the_mouths(terrain, result.mouths)
  claim shows_ways_in(terrain, result.steps_in)

  cells = grid.rectangle(0, 0, grid.columns, grid.rows)
  hollows = cells.filter(cell => terrain.ground[cell] == :hollow)
  mouths = hollows.flat_map(inside => mouths_of(terrain, inside))
  prove every cell: Cell { hollows.has(cell) == (terrain.ground[cell] == :hollow) }
  prove every mouth: Mouth {
    if hollows.has(mouth.inside) and mouths_of(terrain, mouth.inside).has(mouth) {
      mouths.has(mouth)
    }
  }

  Survey {
    hollows,
    open_east: cells.filter(cell => is_passage(terrain, cell, grid.beside(cell, 1, 0))),
    open_south: cells.filter(cell => is_passage(terrain, cell, grid.beside(cell, 0, 1))),
    mouths,
    steps_in: count_steps(terrain, mouths),
  }
}

spec fn is_cave_side(terrain: Terrain, cell: Cell, next: Int) -> Bool {
  0 <= next < grid.cell_count
    and is_gap(terrain, cell, next)
    and (terrain.ground[cell] == :hollow or terrain.ground[next] == :hollow)
}

// There's a way in to the sky, and through every gap from a cell that has one. There's none to
// anywhere that's walled off.
pub spec fn shows_ways_in(terrain: Terrain, steps: Layer<Int?>) -> Bool {
  (every cell: Cell {
    if terrain.ground[cell] == :sky { steps[cell] is not none }
  })
    and (every from: Cell {
      every to: Cell {
        if is_gap(terrain, from, to) and steps[from] is not none { steps[to] is not none }
      }
    })
    and (every cell: Cell {
      if is_walled_off(terrain, cell) { steps[cell] is none }
    })
}

fn is_passage(terrain: Terrain, cell: Cell, next: Cell?) -> Bool {
  other = next else return false
  terrain.joins(cell, other) and (terrain.ground[cell] != :sky or terrain.ground[other] != :sky)
}

fn mouths_of(terrain: Terrain, inside: Cell) -> List<Mouth> {
  claim every mouth: Mouth {
    result.has(mouth)
      == (mouth.inside == inside
        and terrain.ground[mouth.outside] == :sky
        and grid.touch(inside, mouth.outside))
  }

  grid.neighbors(inside)
    .filter(next => terrain.ground[next] == :sky)
    .map(outside => Mouth { inside, outside })
}

fn count_steps(terrain: Terrain, mouths: [Mouth]) -> Layer<Int?> {
  proved require are_the_mouths(terrain, mouths)
  claim shows_ways_in(terrain, result)

  var steps: Layer<Int?> = terrain.ground.map(it => if it == :sky { some(0) } else { none })
  var frontier = Deque<(Cell, Int)>()
  for k, mouth in mouths {
    invariant frontier.items() == mouths[..k].map(it => (it.inside, 1))

    frontier.push_back((mouth.inside, 1))
  }

  // Every way in from the sky is by a mouth.
  prove every from: Cell {
    every to: Cell {
      if is_gap(terrain, from, to) and terrain.ground[from] == :sky and terrain.ground[to] != :sky {
        mouths.has(Mouth { inside: to, outside: from })
      }
    }
  }

  while frontier.pop_front() is some((cell, count)) {
    invariant is_on_course(terrain, steps, frontier.items())

    if steps[cell] is not none or not terrain.is_open(cell) { continue }
    steps[cell] = count
    spec waiting = frontier.items()
    neighbors = grid.neighbors(cell)
    for k, next in neighbors {
      invariant frontier.items() == waiting + neighbors[..k].map(it => (it, count + 1))

      frontier.push_back((next, count + 1))
    }
  }

  steps
}

// What shows_ways_in says, partway through the search: a cell may still be waiting in the frontier.
spec fn is_on_course(terrain: Terrain, steps: Layer<Int?>, frontier: [(Cell, Int)]) -> Bool {
  (every cell: Cell {
    if terrain.ground[cell] == :sky { steps[cell] is not none }
  })
    and (every from: Cell {
      every to: Cell {
        if is_gap(terrain, from, to) and steps[from] is not none {
          steps[to] is not none or any item in frontier { item.0 == to }
        }
      }
    })
    and (every cell: Cell {
      if is_walled_off(terrain, cell) { steps[cell] is none }
    })
    and (every item in frontier {
      not (terrain.is_open(item.0) and is_walled_off(terrain, item.0))
    })
}

spec fn are_the_mouths(terrain: Terrain, mouths: [Mouth]) -> Bool {
  every mouth: Mouth {
    mouths.has(mouth)
      == (terrain.ground[mouth.inside] == :hollow
        and terrain.ground[mouth.outside] == :sky
        and is_gap(terrain, mouth.inside, mouth.outside))
  }
}

pub fn Survey.has_way_to(self, cell: Cell) -> Bool { @steps_in[cell] is not none }

test "a well is open to the sky as far down as its door" {
  var terrain = Terrain()
  well = grid.rectangle(4, 19, 1, 4)
  terrain.dig(well)
  terrain.block([well[2]])
  survey = Survey.of(terrain)
  expect well.map(cell => survey.steps_in[cell]) == [some(1), some(2), none, none]
  expect survey.mouths == [Mouth { inside: well[0], outside: well[0] - grid.columns }]
  expect (survey.open_east.size, survey.open_south.size) == (0, 2)
}
