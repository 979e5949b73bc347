// The air together with what it carries: its motion, its warmth and its smoke.
import json { Json }
import ./air { Air, Gust, cellful }
import ./day
import ./grid { Cell, Layer }
import ./sealed { is_sealed, total }
import ./survey { Survey }
import ./terrain { Terrain }
import ./wind { Wind }

// The share of its difference from the rock's warmth that air loses each minute.
const cooling = 0.0055

// The share of the smoke that sticks to a ceiling as it passes one cell of it.
const sticking = 0.02

// Something that uses air. Each minute it adds `warmth` degrees and some smoke to its cell, and
// turns `spoils` units of air stale.
pub data Source { cell: Cell, warmth: F64, smoke: F64, spoils: Size }

pub spec fn Source.warms_and_spoils(self) -> Bool { @warmth > 0.0 and @spoils > 0 }

// What the sources in a cell spoil in a minute: all that they ask for, if there's that much.
pub spec fn used_up(air: Air, sources: [Source], cell: Cell) -> Int {
  claim result >= 0

  min(sources.sum(source => if source.cell == cell { source.spoils } else { 0 }), air.fresh[cell])
}

// Whether each sealed region has as much air as it had, and no more of it is fresh.
pub spec fn sealed_air_stays(terrain: Terrain, before: Air, after: Air) -> Bool {
  every region: List<Cell> {
    if is_sealed(terrain, region) {
      total(after.fresh, region) + total(after.stale, region)
          == total(before.fresh, region) + total(before.stale, region)
        and total(after.fresh, region) <= total(before.fresh, region)
    }
  }
}

// Whether the only change in each sealed region is that its own sources turned fresh air stale.
pub spec fn sealed_air_only_spoils(
  terrain: Terrain,
  sources: [Source],
  before: Air,
  after: Air,
) -> Bool {
  every region: List<Cell> {
    if is_sealed(terrain, region) {
      used = region.sum(cell => used_up(before, sources, cell))
      total(after.fresh, region) == total(before.fresh, region) - used
        and total(after.stale, region) == total(before.stale, region) + used
    }
  }
}

// Whether the books have gained just what these sources spoiled, all through the hill.
pub spec fn spoiling_is_booked(sources: [Source], before: Air, after: Air) -> Bool {
  after.spoiled - before.spoiled
    == range_list(0, grid.cell_count).sum(cell => used_up(before, sources, cell))
}

// `soot` is on the ceiling over a cell, or the wall beside it.
pub type Atmosphere {
  pub readonly air: Air,
  pub readonly wind: Wind,
  pub readonly warmth: Layer<F64>,
  pub readonly smoke: Layer<F64>,
  pub readonly soot: Layer<F64>,
}

pub Atmosphere is Json

pub fn Atmosphere.new() -> Atmosphere {
  Atmosphere {
    air: Air(),
    wind: Wind(),
    warmth: List.filled(grid.cell_count, day.rock_warmth),
    smoke: List.filled(grid.cell_count, 0.0),
    soot: List.filled(grid.cell_count, 0.0),
  }
}

pub fn Atmosphere.pass_minute(
  edit self,
  terrain: Terrain,
  survey: Survey,
  sources: [Source],
  outdoors: F64,
) {
  claim every cell: Cell {
    terrain.is_open(cell) or @air.amount(cell) == (old @air).amount(cell)
  }

  claim sealed_air_stays(terrain, old @air, @air)
  claim sealed_air_only_spoils(terrain, sources, old @air, @air)
  claim spoiling_is_booked(sources, old @air, @air)

  @burn_all(sources)
  prove every region: List<Cell> {
    used = region.sum(cell => used_up(old @air, sources, cell))
    total(@air.fresh, region) == total((old @air).fresh, region) - used
      and total(@air.stale, region) == total((old @air).stale, region) + used
  }

  for mouth in survey.mouths { @warmth[mouth.outside] = outdoors }

  gusts = @wind.step(survey, @air, @warmth, outdoors)
  @air.blow(terrain, gusts)
  for gust in gusts {
    if terrain.ground[gust.to] == :hollow { @waft(gust) }
  }

  for cell in survey.hollows {
    @warmth[cell] += (day.rock_warmth - @warmth[cell]) * cooling
    (east, south) = @wind.at(cell)
    stuck = @smoke[cell] * sticking * exposure(terrain, cell) * (0.02 + east.abs() + south.abs())
    @smoke[cell] -= stuck
    @soot[cell] += stuck
  }
}

// Smoke presses against a ceiling, and only brushes the side of a shaft.
fn exposure(terrain: Terrain, cell: Cell) -> F64 {
  if terrain.ground[cell - grid.columns] == :rock { return 1.0 }
  is_by_wall = terrain.ground[cell - 1] == :rock or terrain.ground[cell + 1] == :rock
  if is_by_wall and terrain.ground[cell + grid.columns] != :rock { 0.3 } else { 0.0 }
}

// How well a flame burns in this cell, from 0.0 to 1.0. It gutters as the fresh air runs out.
pub fn Atmosphere.vigor(self, cell: Cell) -> F64 {
  (F64(@air.fresh[cell]) / F64(cellful) * 3.0).clamp(0.0, 1.0)
}

fn Atmosphere.burn_all(edit self, sources: [Source]) {
  claim every cell: Cell {
    @air.fresh[cell] == (old @air).fresh[cell] - used_up(old @air, sources, cell)
      and @air.stale[cell] == (old @air).stale[cell] + used_up(old @air, sources, cell)
  }

  claim spoiling_is_booked(sources, old @air, @air)

  for k, source in sources {
    invariant every cell: Cell {
      @air.fresh[cell] == (old @air).fresh[cell] - used_up(old @air, sources[..k], cell)
        and @air.stale[cell] == (old @air).stale[cell] + used_up(old @air, sources[..k], cell)
    }

    invariant spoiling_is_booked(sources[..k], old @air, @air)

    @burn(source)
  }
}

fn Atmosphere.burn(edit self, source: Source) {
  vigor = @vigor(source.cell)
  @air.spoil(source.cell, source.spoils)
  @warmth[source.cell] += source.warmth * vigor
  @smoke[source.cell] += source.smoke * vigor
}

// A cell becomes more like the one that its air is coming from.
fn Atmosphere.waft(edit self, gust: Gust) {
  share = F64(gust.amount) / F64(cellful)
  @warmth[gust.to] += (@warmth[gust.from] - @warmth[gust.to]) * share
  @smoke[gust.to] += (@smoke[gust.from] - @smoke[gust.to]) * share
}
