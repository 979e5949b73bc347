// A raid as it's drawn: the raiders and their torches, the ground that they hold, and a sign in
// each home that they have an open way to.
import gpu
import graphics { RenderPass }
import shading { Quad, Rgba, Vec2, abs, exp, fract, noise, rgb, sin, smoothstep, vec2 }
import ../folk/band { Raider }
import ../rules/city { City }
import ../rules/terrain { surface }
import ./brush { Brush }
import ./flames { Flame, firelight }
import ./places { center }
import ./stage { Stage }

const leather = rgb(0.02, 0.016, 0.02)
const iron = rgb(0.4, 0.42, 0.48)
const skin = rgb(0.5, 0.24, 0.13)
const wood = rgb(0.2, 0.09, 0.03)
const crimson = rgb(0.8, 0.015, 0.03)

// Where a torch's flame is, from the feet of a raider who faces right.
const torch = vec2(0.36, -1.42)

// A torch only gives light. It's no source of the city's, so it uses no air and makes no smoke.
pub fn torches(raiders: [Raider]) -> List<Flame> {
  raiders.map(it => Flame {
    at: it.feet + torch * vec2(it.facing, 1),
    strength: 0.2,
    is_lamp: false,
  })
}

pub fn draw_raiders(edit pass: RenderPass, raiders: [Raider], stage: Stage) {
  pass.draw_quads(
    gpu.Buffer.of(raiders),
    :premultiplied,
    raider => Quad.square(raider.feet - vec2(0, 1.1), 1.4),
    (pixel, raider) => raider_at(pixel.position_2d(), raider, stage),
  )
}

fn raider_at(at: Vec2, raider: Raider, stage: Stage) -> Rgba {
  var brush = Brush { at: (at - raider.feet) * vec2(raider.facing, 1), blur: stage.blur }
  paint(edit brush, if raider.is_walking { sin((raider.feet.x + raider.feet.y) * 5) } else { 0.5 })

  flicker = noise(vec2(stage.time * 7, raider.feet.x * 3))
  from_flame = ((brush.at - torch + vec2(0, 0.08)) * vec2(1.5, 1.1 - flicker * 0.4)).length()
  glow = firelight * exp(from_flame * -4) * smoothstep(0.9, 0.5, from_flame)
    + rgb(6, 3, 0.7) * smoothstep(0.24, 0.14, from_flame)

  // Whatever would stick out into the rock is hidden by it.
  is_outdoors = smoothstep(stage.blur, -stage.blur, at.y - surface(at.x))
  (brush.lit(stage.light_at(raider.feet - vec2(0, 0.9)) * 0.6 + 0.4) + glow.with_alpha(0))
    * max(is_outdoors, stage.fields.opening(at, stage.blur))
}

// A dark coat, a pointed helmet and a red shield, which no villager has.
fn paint(edit brush: Brush, stride: F32) {
  for side in [F32(-1), F32(1)] {
    brush.line(vec2(0, -0.6), vec2(side * stride * 0.24, -0.06), 0.11, 0.07, leather)
  }

  brush.line(vec2(0, -1.02), vec2(0, -0.6), 0.21, 0.23, leather)
  brush.disc(vec2(0.03, -1.33), 0.16, skin)
  brush.line(vec2(0, -1.45), vec2(0, -1.72), 0.17, 0.02, iron)
  brush.line(vec2(0.27, -0.8), torch, 0.035, 0.05, wood)
  brush.line(vec2(0.05, -1.05), vec2(0.29, -0.93), 0.07, 0.06, leather)
  brush.disc(vec2(-0.12, -0.82), 0.28, crimson)
  brush.disc(vec2(-0.12, -0.82), 0.08, iron)
}

// Every cave that they hold is hatched in red, which shows under any lens.
pub fn draw_ground(edit pass: RenderPass, city: City, stage: Stage) {
  pass.draw_quads(
    gpu.Buffer.of(city.survey.hollows.filter(cell => city.raids.hold(cell)).map(center)),
    :premultiplied,
    middle => Quad.square(middle, 0.5),
    (pixel, _) => hatching_at(pixel.position_2d(), stage),
  )
}

fn hatching_at(at: Vec2, stage: Stage) -> Rgba {
  stripe = smoothstep(-stage.blur, stage.blur, abs(fract(at.x + at.y) - 0.5) - 0.3)
  (crimson * 0.4).opaque() * (0.2 + stripe * 0.55) * stage.fields.opening(at, stage.blur)
}

pub fn draw_warnings(edit pass: RenderPass, city: City, stage: Stage) {
  pass.draw_quads(
    gpu.Buffer.of(city.exposed_homes().map(home => places.floor_of(home.site) - vec2(0, 3))),
    :premultiplied,
    middle => Quad.square(middle, 1.6),
    (pixel, middle) => warning_at(pixel.position_2d() - middle, stage),
  )
}

// A red triangle with an exclamation mark.
fn warning_at(at: Vec2, stage: Stage) -> Rgba {
  var brush = Brush { at, blur: stage.blur }
  outside = max(abs(at.x) * 0.866 - at.y * 0.5, at.y) - 0.58 - sin(stage.time * 4) * 0.04
  white = rgb(2, 1.9, 1.7)
  brush.cover(outside - 0.1, white)
  brush.cover(outside, crimson)
  brush.line(vec2(0, -0.5), vec2(0, 0.05), 0.11, 0.07, white)
  brush.disc(vec2(0, 0.34), 0.1, white)
  brush.paint
}
