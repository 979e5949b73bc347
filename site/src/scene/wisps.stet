// Specks of dust that ride the wind and trail a thread behind them. They're how a draft is seen.
import gpu
import graphics { RenderPass }
import random { Rng }
import shading { Rgba, Vec2, abs, fract, mix, noise, rgb, saturate, smoothstep, vec2 }
import ../rules/air { cellful }
import ../rules/city { City }
import ./haze
import ./places { cell_at, center }
import ./stage { Stage }
import ../rules/grid { Cell }

const per_hollow = 0.8
const lifetime: F32 = 70
const joints = 6

// Each joint of a trail follows the one before it, this many minutes behind.
const lag: F32 = 1.7

// `age` is in minutes. The first joint of the trail is the speck.
data Wisp { trail: [Vec2; joints], age: F32 }

pub type Wisps { all: List<Wisp> = [], dice: Rng }

pub fn Wisps.of(city: City) -> Wisps {
  var wisps = Wisps { dice: random.new(1) }
  for _ in 0..50 { wisps.drift(city, 1) }
  wisps
}

pub fn Wisps.drift(edit self, city: City, minutes: F32) {
  for edit wisp in @all { wisp.drift(city, minutes) }
  @all.retain(wisp => wisp.age < lifetime)

  // New wisps come in with the air, and rise from the floors to make up the number.
  for mouth in city.survey.mouths {
    inflow = -city.atmosphere.wind.out_of(mouth) * F64(minutes)
    if @dice.float() < inflow * per_hollow { @add(mouth.inside) }
  }

  hollows = city.survey.hollows
  while F64(@all.size) < F64(hollows.size) * per_hollow { @add(hollows[@dice.below(hollows.size)]) }
}

fn Wisps.add(edit self, cell: Cell) {
  at = center(cell) + (vec2(F32(@dice.float()), F32(@dice.float())) - 0.5) * 0.95
  @all.push(Wisp { trail: [at; joints], age: F32(@dice.float()) * lifetime / 2 })
}

fn Wisp.drift(edit self, city: City, minutes: F32) {
  // Out in the open, a wisp coasts on and soon fades.
  coasting = (@trail[0] - @trail[1]) / lag
  wind = wind_at(city, @trail[0])
  @age += if wind is none { minutes * 7 } else { minutes }
  for k in reverse 1..joints {
    @trail[k] = @trail[k].mix(@trail[k - 1], min(minutes / lag, 1))
  }

  @trail[0] += (wind else coasting) * minutes
}

// It's blended between the cell's opposite sides, so it falls to nothing at a wall, and no wisp is
// blown into rock. It's none where there's no air of the city's.
fn wind_at(city: City, at: Vec2) -> Vec2? {
  cell = try cell_at(at)
  if city.terrain.ground[cell] != :hollow or city.atmosphere.air.amount(cell) < cellful / 10 {
    return none
  }

  (east, south) = (city.atmosphere.wind.east.flow, city.atmosphere.wind.south.flow)
  vec2(
    mix(F32(east[cell - 1]), F32(east[cell]), fract(at.x)),
    mix(F32(south[cell - grid.columns]), F32(south[cell]), fract(at.y)),
  )
}

// What's blended along a trail. `across` runs from -1.0 to 1.0.
data Thread { at: Vec2, across: F32, opacity: F32 }

pub fn Wisps.draw(self, edit pass: RenderPass, stage: Stage) {
  (wisps, camera) = (gpu.Buffer.of(@all), pass.camera)
  pass.draw(
    :triangle_strip,
    joints * 2,
    @all.size,
    :alpha,
    (corner, k) => {
      thread = wisps.items()[k].corner(corner, stage)
      (camera.project(thread.at), thread)
    },
    (_, thread, _) => thread.color(stage),
  )
}

// Corners come in pairs, one on each side of a joint. A wisp in still air is too short to see.
fn Wisp.corner(self, corner: Size, stage: Stage) -> Thread {
  (joint, across) = (corner / 2, F32(corner % 2) * 2 - 1)
  heading = @trail[max(joint - 1, 0)] - @trail[min(joint + 1, joints - 1)]
  aside = heading.normalize_or_zero().perpendicular() * (0.035 + stage.blur * 0.6)
  waver = vec2(noise(@trail[joint] * 0.7), noise(@trail[joint] * 0.7 + 5)) - 0.5
  speed = (@trail[0] - @trail[2]).length() / (2 * lag)
  opacity = smoothstep(lifetime, lifetime * 0.8, @age) * smoothstep(-0.03, 0.16, speed)
  Thread {
    at: @trail[joint] + waver * 0.45 + aside * across,
    across,
    opacity: opacity * (1 - F32(joint) / (joints - 1)),
  }
}

// Fresh air's threads are pale blue, and stale air's are yellow.
fn Thread.color(self, stage: Stage) -> Rgba {
  stale = smoothstep(0.04, haze.stale_limit, stage.fields.gas_at(@at).stale)
  clear = smoothstep(0.35, 0.6, stage.fields.cave_at(@at).clear)
  rgb(0.4, 0.85, 1.6)
    .mix(rgb(0.9, 0.85, 0.2), stale)
    .with_alpha(@opacity * clear * saturate(1 - abs(@across)) * 0.58)
}
