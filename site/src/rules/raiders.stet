// The ground that raiders hold. No other module can write it, so they only ever get anywhere by the
// steps here. They know the terrain, and nothing of the air.
import json { Json }
import ./grid { Cell, Layer }
import ./sealed { is_gap }
import ./terrain { Terrain }

pub type Raiders { pub readonly held: Layer<Bool> }

pub Raiders is Json

// On arriving they hold all that's above the hill's first surface.
pub fn Raiders.arriving(terrain: Terrain) -> Raiders {
  claim result.hold_just_the_sky(terrain)

  Raiders { held: terrain.ground.map(it => it == :sky) }
}

pub spec fn Raiders.hold_just_the_sky(self, terrain: Terrain) -> Bool {
  every cell: Cell { @held[cell] == (terrain.ground[cell] == :sky) }
}

// Whether none of them is in rock or a closed door.
pub spec fn Raiders.fit(self, terrain: Terrain) -> Bool {
  every cell: Cell {
    if @held[cell] { terrain.ground[cell] is not :rock | :stone }
  }
}

// A save may have been changed by hand, so any that it has in rock or a closed door are left out.
pub fn Raiders.keep_to(edit self, terrain: Terrain) {
  claim @fit(terrain)
  claim if (old self).fit(terrain) { identical(self, old self) }

  @held = List.filled_by(grid.cell_count, cell => @held[cell] and terrain.is_open(cell))
}

pub fn Raiders.step(edit self, terrain: Terrain) {
  claim if (old self).fit(terrain) { @are_a_step_on_from(old self, terrain) }

  @held = List.filled_by(
    grid.cell_count,
    cell => @held[cell]
      or (terrain.is_open(cell) and grid.neighbors(cell).any(next => @held[next])),
  )
}

// Whether they have all that they had, each cell that one gap leads to from there, and no other.
pub spec fn Raiders.are_a_step_on_from(self, before: Raiders, terrain: Terrain) -> Bool {
  every cell: Cell {
    @held[cell]
      == (before.held[cell] or any from: Cell { before.held[from] and is_gap(terrain, from, cell) })
  }
}

test "raiders go down a well a cell at a time, wait at its door, and never cut a corner" {
  var terrain = Terrain(), raiders = Raiders.arriving(terrain)
  (well, cellar) = (grid.rectangle(4, 19, 1, 5), grid.rectangle(5, 24, 2, 1))
  terrain.dig(well + cellar)
  terrain.block([well[2]])
  for depth in [0, 1, 2, 2, 2] {
    expect well.filter(cell => raiders.held[cell]) == well[..depth]
    raiders.step(terrain)
  }

  terrain.unblock([well[2]])
  for depth in [3, 4, 5, 5, 5] {
    raiders.step(terrain)
    expect well.filter(cell => raiders.held[cell]) == well[..depth]
  }

  expect raiders.held.count(it => it) == terrain.ground.count(it => it == :sky) + well.size
}

test "raiders keep what they've taken, and spread on, when the way behind them is shut" {
  var terrain = Terrain(), raiders = Raiders.arriving(terrain)
  well = grid.rectangle(4, 19, 1, 5)
  terrain.dig(well)
  for _ in 0..3 { raiders.step(terrain) }
  terrain.block([well[0]])
  raiders.step(terrain)
  expect well[1..].map(cell => raiders.held[cell]) == [true, true, true, false]
}
