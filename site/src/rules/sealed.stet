// What it means that nothing passes through rock or a closed door. None of this runs: other
// modules' claims are stated with it.
import ./grid { Cell, Layer }
import ./terrain { Terrain }

spec fn has_no_repeats(region: [Cell]) -> Bool {
  every later in 0..region.size { not region[..later].has(region[later]) }
}

// This says the same as Terrain.joins in other words, so that a slip there can't weaken the claims.
pub spec fn is_gap(terrain: Terrain, a: Cell, b: Cell) -> Bool {
  (a % grid.columns - b % grid.columns).abs() + (a / grid.columns - b / grid.columns).abs() == 1
    and terrain.ground[a] is not :rock | :stone
    and terrain.ground[b] is not :rock | :stone
}

// Whether a region is shut off: none of it is sky, and it has no open side toward any other cell.
pub spec fn is_sealed(terrain: Terrain, region: [Cell]) -> Bool {
  has_no_repeats(region) and every inside in region {
    terrain.ground[inside] != :sky and every other: Cell {
      if is_gap(terrain, inside, other) { region.has(other) }
    }
  }
}

// Whether rock and closed doors cut a cell off from the sky.
pub spec fn is_walled_off(terrain: Terrain, cell: Cell) -> Bool {
  any region: List<Cell> { is_sealed(terrain, region) and region.has(cell) }
}

// Whether rock and closed doors shut one of two cells in, away from the other.
pub spec fn are_parted(terrain: Terrain, a: Cell, b: Cell) -> Bool {
  any region: List<Cell> {
    is_sealed(terrain, region) and region.has(a) != region.has(b)
  }
}

pub spec fn total(layer: Layer<Size>, region: [Cell]) -> Int { region.sum(cell => layer[cell]) }

// Whether every sealed region, whatever its shape, holds as much afterward as it did before.
pub spec fn keep_their_air(terrain: Terrain, before: Layer<Size>, after: Layer<Size>) -> Bool {
  every region: List<Cell> {
    if is_sealed(terrain, region) { total(after, region) == total(before, region) }
  }
}

// Whether the only change is that `from` lost an amount and `to` gained it. The sky isn't counted.
spec fn is_move(
  terrain: Terrain,
  before: Layer<Size>,
  after: Layer<Size>,
  from: Cell,
  to: Cell,
  amount: Int,
) -> Bool {
  every cell: Cell {
    terrain.ground[cell] == :sky
      or after[cell] - before[cell] == share(cell == to, amount) - share(cell == from, amount)
  }
}

spec fn share(is_due: Bool, amount: Int) -> Int {
  if is_due { amount } else { 0 }
}

// A sealed region has both ends of a move or neither, so it neither gains nor loses.
pub proof fn one_move(
  terrain: Terrain,
  before: Layer<Size>,
  after: Layer<Size>,
  from: Cell,
  to: Cell,
  amount: Int,
) {
  require terrain.joins(from, to), is_move(terrain, before, after, from, to, amount)
  claim keep_their_air(terrain, before, after)

  prove is_gap(terrain, from, to) and is_gap(terrain, to, from)
}
