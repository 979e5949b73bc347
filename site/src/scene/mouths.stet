// What shows outdoors where a passage opens: a plume of smoke, and arrows for the way that it
// draws.
import gpu
import graphics { RenderPass }
import random { Rng }
import shading { Quad, Rgba, Vec2, abs, fract, noise, rgb, saturate, smoothstep, vec2 }
import ../rules/city { City }
import ./places { center }
import ./stage { Stage }
import ../rules/grid

const lifetime: F32 = 110
const breeze = vec2(0.045, -0.03)

// `age` is in minutes.
data Puff { at: Vec2, velocity: Vec2, thickness: F32, age: F32 = 0 }

pub type Plumes { puffs: List<Puff> = [], dice: Rng }

pub fn Plumes.of(city: City) -> Plumes {
  var plumes = Plumes { dice: random.new(2) }
  for _ in 0..100 { plumes.drift(city, 1) }
  plumes
}

pub fn Plumes.drift(edit self, city: City, minutes: F32) {
  for edit puff in @puffs {
    eddy = vec2(noise(puff.at * 0.4), noise(puff.at * 0.4 + 7)) - 0.5
    puff.velocity = puff.velocity.mix(breeze + eddy * 0.08, saturate(minutes * 0.07))
    puff.at += puff.velocity * minutes
    puff.age += minutes
  }

  @puffs.retain(puff => puff.age < lifetime)
  for mouth in city.survey.mouths {
    outflow = city.atmosphere.wind.out_of(mouth)
    if @dice.float() >= outflow * F64(minutes) * 1.5 { continue }
    (inside, outside) = (center(mouth.inside), center(mouth.outside))
    @puffs.push(Puff {
      at: inside.mix(outside, 0.6) + vec2(F32(@dice.float()) - 0.5, 0) * 0.7,
      velocity: (outside - inside) * F32(outflow),
      thickness: saturate(F32(city.atmosphere.smoke[mouth.inside]) * 6),
    })
  }
}

pub fn Plumes.draw(self, edit pass: RenderPass, stage: Stage) {
  pass.draw_quads(
    gpu.Buffer.of(@puffs),
    :alpha,
    puff => Quad.square(puff.at, puff.radius()),
    (pixel, puff) => puff.color_at(pixel.position_2d(), stage),
  )
}

fn Puff.radius(self) -> F32 { 0.7 + @age * 0.018 }

fn Puff.color_at(self, at: Vec2, stage: Stage) -> Rgba {
  offset = (at - @at) / @radius()
  body = smoothstep(1, 0.2, offset.length() + noise(offset * 1.8 + @at * 0.6) * 0.35)
  fading = smoothstep(0, 3, @age) * (1 - @age / lifetime).powi(2)
  shade = stage.hour.light * (0.42 - offset.y * 0.25) + 0.1
  shade.with_alpha(body * fading * @thickness * 0.75)
}

// ## Arrows

// One opening, which is a run of mouths that lie together. `outflow` is the sum of theirs.
data Opening { at: Vec2, outward: Vec2, outflow: F32, mouth_count: F32 }

fn openings(city: City) -> List<Opening> {
  var found = List<Opening>()
  for mouth in city.survey.mouths.sorted_by(it => grid.column_of(it.inside)) {
    (at, outward) = (center(mouth.outside), center(mouth.outside) - center(mouth.inside))
    next = Opening { at, outward, outflow: F32(city.atmosphere.wind.out_of(mouth)), mouth_count: 1 }
    if edit found.last() is some(last) and at.x - last.at.x < 1.1 + last.mouth_count / 2 {
      last.take_in(next)
    } else {
      found.push(next)
    }
  }

  found
}

fn Opening.take_in(edit self, other: Opening) {
  @mouth_count += 1
  @at = @at.mix(other.at, 1 / @mouth_count)
  @outward += other.outward
  @outflow += other.outflow
}

pub fn draw_arrows(edit pass: RenderPass, city: City, stage: Stage) {
  pass.draw_quads(
    gpu.Buffer.of(openings(city)),
    :alpha,
    opening => opening.quad(),
    (pixel, opening) => opening.arrows_at(pixel.uv, stage),
  )
}

// Its uv.x runs the way that the air does.
fn Opening.quad(self) -> Quad {
  outward = @outward.normalize_or_zero()
  along = if @outflow > 0 { outward } else { outward * -1 }
  Quad { center: @at + outward * 1.5, across: along * 1.5, down: along.perpendicular() * 0.65 }
}

// Chevrons that march in blue toward a mouth that's drawing, and in orange away from one that
// isn't.
fn Opening.arrows_at(self, uv: Vec2, stage: Stage) -> Rgba {
  aside = abs(uv.y - 0.5)
  stripe = abs(fract(uv.x * 3 + aside * 0.9 - stage.air_time * 1.5) - 0.5)
  chevron = smoothstep(0.17, 0.1, stripe) * smoothstep(0.5, 0.42, aside)
  strength = smoothstep(0.02, 0.2, abs(@outflow)) * smoothstep(0.5, 0.25, abs(uv.x - 0.5))
  (if @outflow > 0 { rgb(1.6, 0.32, 0.03) } else { rgb(0.03, 0.45, 1.6) }).with_alpha(
    chevron * strength
  )
}
