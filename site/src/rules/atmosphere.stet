// The air together with what it carries: its motion, its warmth and its smoke.
import ./air { Air, Gust, cellful }
import ./day
import ./grid { Cell, Layer }
import ./survey { Survey }
import ./terrain { Terrain }
import ./wind { Wind }

// The share of its difference from the rock's warmth that air loses each minute.
const cooling = 0.0055

// The share of the smoke that sticks to a ceiling as it passes one cell of it.
const sticking = 0.02

// Something that uses air. Each minute it adds `warmth` degrees and some smoke to its cell, and
// turns `spoils` units of air stale.
pub data Source { cell: Cell, warmth: F64, smoke: F64, spoils: Size }

pub spec fn Source.warms_and_spoils(self) -> Bool { @warmth > 0.0 and @spoils > 0 }

// `soot` is on the ceiling over a cell, or the wall beside it.
pub type Atmosphere {
  pub readonly air: Air,
  pub readonly wind: Wind,
  pub readonly warmth: Layer<F64>,
  pub readonly smoke: Layer<F64>,
  pub readonly soot: Layer<F64>,
}

pub fn Atmosphere.new() -> Atmosphere {
  Atmosphere {
    air: Air(),
    wind: Wind(),
    warmth: List.filled(grid.cell_count, day.rock_warmth),
    smoke: List.filled(grid.cell_count, 0.0),
    soot: List.filled(grid.cell_count, 0.0),
  }
}

pub fn Atmosphere.pass_minute(
  edit self,
  terrain: Terrain,
  survey: Survey,
  sources: [Source],
  outdoors: F64,
) {
  claim every cell: Cell {
    terrain.is_open(cell) or @air.amount(cell) == (old @air).amount(cell)
  }

  for source in sources { @burn(source) }

  for mouth in survey.mouths { @warmth[mouth.outside] = outdoors }

  gusts = @wind.step(survey, @air, @warmth, outdoors)
  @air.blow(terrain, gusts)
  for gust in gusts {
    if terrain.ground[gust.to] == :hollow { @waft(gust) }
  }

  for cell in survey.hollows {
    @warmth[cell] += (day.rock_warmth - @warmth[cell]) * cooling
    (east, south) = @wind.at(cell)
    stuck = @smoke[cell] * sticking * exposure(terrain, cell) * (0.02 + east.abs() + south.abs())
    @smoke[cell] -= stuck
    @soot[cell] += stuck
  }
}

// Smoke presses against a ceiling, and only brushes the side of a shaft.
fn exposure(terrain: Terrain, cell: Cell) -> F64 {
  if terrain.ground[cell - grid.columns] == :rock { return 1.0 }
  is_by_wall = terrain.ground[cell - 1] == :rock or terrain.ground[cell + 1] == :rock
  if is_by_wall and terrain.ground[cell + grid.columns] != :rock { 0.3 } else { 0.0 }
}

// How well a flame burns in this cell, from 0.0 to 1.0. It gutters as the fresh air runs out.
pub fn Atmosphere.vigor(self, cell: Cell) -> F64 {
  (F64(@air.fresh[cell]) / F64(cellful) * 3.0).clamp(0.0, 1.0)
}

fn Atmosphere.burn(edit self, source: Source) {
  vigor = @vigor(source.cell)
  @air.spoil(source.cell, source.spoils)
  @warmth[source.cell] += source.warmth * vigor
  @smoke[source.cell] += source.smoke * vigor
}

// A cell becomes more like the one that its air is coming from.
fn Atmosphere.waft(edit self, gust: Gust) {
  share = F64(gust.amount) / F64(cellful)
  @warmth[gust.to] += (@warmth[gust.from] - @warmth[gust.to]) * share
  @smoke[gust.to] += (@smoke[gust.from] - @smoke[gust.to]) * share
}
