// How the air is moving. Air that's warmer than the outdoors rises, crowded air spreads out, and
// walls slow it down. Nothing here knows about chimneys or drafts, which follow from those three.
// Speeds are in cells a minute.
import json { Json }
import ./air { Air, Gust, cellful }
import ./grid { Cell, Layer, columns }
import ./survey { Mouth, Survey }

// How fast air gains speed upward, for each degree that it's warmer than the outdoors.
const lift = 0.004
const drag = 0.002
const viscosity = 0.007
const top_speed = 0.48

// Pressure spreads as sound does, and may cross less than a cell in a step. So a minute is cut into
// several steps, which lets it outrun the wind. The damping keeps the caves from ringing.
const pressure_steps = 8
const stiffness = 21.0
const damping = 0.55

// Past this limit the steps overshoot, and the air in a hall shivers in place of flowing.
expect stiffness / F64(pressure_steps).powi(2) + 2.0 * damping / F64(pressure_steps) < 0.5

// Even in still air, neighbors trade this share of a cellful each minute.
const mixing = 0.012

// A speed and a flow for one side of every cell. The flow is the average speed over the last
// minute, and is zero where the side is shut.
pub type Sides { speed: Layer<F64>, pub readonly flow: Layer<F64> }

pub Sides is Json

// `pressure` and `pushing` are only used within a step, and are kept to save making them again.
pub type Wind {
  pub readonly east: Sides,
  pub readonly south: Sides,
  pressure: Layer<F64> = zeros(),
  pushing: Layer<F64> = zeros(),
}

pub Wind is Json {
  skip pressure
  skip pushing
}

fn zeros() -> Layer<F64> { List.filled(grid.cell_count, 0.0) }

pub fn Wind.new() -> Wind {
  still = Sides { speed: zeros(), flow: zeros() }
  Wind { east: still, south: still }
}

// Moves the wind on by a minute, and returns the gusts that would carry the air along with it.
pub fn Wind.step(
  edit self,
  survey: Survey,
  air: Air,
  warmth: Layer<F64>,
  outdoors: F64,
) -> List<Gust> {
  east = survey.open_east.map(cell => coast(@east.speed, @south.speed, cell, 1, columns))
  south = survey.open_south.map(cell => coast(@south.speed, @east.speed, cell, columns, 1))
  @east.begin(survey.open_east, east)
  @south.begin(survey.open_south, south)
  for cell in survey.hollows {
    @pressure[cell] = stiffness * (F64(air.amount(cell)) / F64(cellful) - 1.0)
    @pushing[cell] = @pressure[cell] + damping * @inflow(cell)
  }

  for _ in 0..pressure_steps { @press(survey, warmth, outdoors) }

  var gusts = List<Gust>()
  for cell in survey.open_east { add_gusts(edit gusts, cell, cell + 1, @east.flow[cell]) }
  for cell in survey.open_south {
    add_gusts(edit gusts, cell, cell + columns, @south.flow[cell])
  }

  gusts
}

// A side's speed after a minute with nothing pushing. Moving air carries its speed with it, which
// makes jets and eddies. `ahead` and `aside` are the steps to the next cell along it and across it.
fn coast(speed: Layer<F64>, cross: Layer<F64>, cell: Cell, ahead: Int, aside: Int) -> F64 {
  (here, far) = (speed[cell], cell + ahead)
  sideways = (cross[cell] + cross[far] + cross[cell - aside] + cross[far - aside]) / 4.0
  (behind, before) = (speed[cell - ahead], speed[far])
  (near_side, far_side) = (speed[cell - aside], speed[cell + aside])
  carried = here.abs() * ((if here > 0.0 { behind } else { before }) - here)
    + sideways.abs() * ((if sideways > 0.0 { near_side } else { far_side }) - here)
  friction = viscosity * (behind + before + near_side + far_side - 4.0 * here) - drag * here
  here + carried + friction
}

// Begins a minute with these speeds at the open sides, and none at any that have been shut.
fn Sides.begin(edit self, open: [Cell], speeds: [F64]) {
  @speed.fill(0.0)
  @flow.fill(0.0)
  for k, cell in open { @speed[cell] = speeds[k] }
}

// One of a minute's pressure steps. The sky's pressure is always zero.
fn Wind.press(edit self, survey: Survey, warmth: Layer<F64>, outdoors: F64) {
  for cell in survey.open_east { @east.push(cell, @pushing[cell] - @pushing[cell + 1]) }
  for cell in survey.open_south {
    rise = lift * ((warmth[cell] + warmth[cell + columns]) / 2.0 - outdoors)
    @south.push(cell, @pushing[cell] - @pushing[cell + columns] - rise)
  }

  for cell in survey.hollows {
    inflow = @inflow(cell)
    @pressure[cell] += stiffness * inflow / F64(pressure_steps)
    @pushing[cell] = @pressure[cell] + damping * inflow
  }
}

fn Wind.inflow(self, cell: Cell) -> F64 {
  @east.speed[cell - 1] - @east.speed[cell] + @south.speed[cell - columns] - @south.speed[cell]
}

fn Sides.push(edit self, cell: Cell, force: F64) {
  speed = (@speed[cell] + force / F64(pressure_steps)).clamp(-top_speed, top_speed)
  @speed[cell] = speed
  @flow[cell] += speed / F64(pressure_steps)
}

fn add_gusts(edit gusts: List<Gust>, first: Cell, second: Cell, flow: F64) {
  gusts.push(Gust { from: first, to: second, amount: units(max(flow, 0.0) + mixing) })
  gusts.push(Gust { from: second, to: first, amount: units(max(-flow, 0.0) + mixing) })
}

fn units(cellfuls: F64) -> Size { (cellfuls * F64(cellful)).to_int_clamped(0, cellful) }

// The flow at the middle of a hollow cell, to the right and downward.
pub fn Wind.at(self, cell: Cell) -> (F64, F64) {
  (
    (@east.flow[cell - 1] + @east.flow[cell]) / 2.0,
    (@south.flow[cell - columns] + @south.flow[cell]) / 2.0,
  )
}

// How fast air is leaving by a mouth. It's negative where air is coming in.
pub fn Wind.out_of(self, mouth: Mouth) -> F64 {
  (inside, outside) = (mouth.inside, mouth.outside)
  sides = if (inside - outside).abs() == 1 { @east } else { @south }
  if inside < outside { sides.flow[inside] } else { -sides.flow[outside] }
}
