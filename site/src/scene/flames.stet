// Lamps and oven fires, and the light that they throw on the walls.
import gpu
import graphics { Frame, RenderPass, Texture }
import shading {
  Camera2d, Quad, Rgb, Rgba, Vec2, abs, exp, noise, rgb, saturate, smoothstep, transparent, vec2,
}
import ../rules/chambers { oven_heat }
import ../rules/city { City }
import ../rules/grid { Cell }
import ./brush { Brush }
import ./fields { Fields }
import ./places { center, hill_size }
import ./stage { Stage }

pub const firelight = rgb(1, 0.5, 0.17)
const clay = rgb(0.3, 0.11, 0.05)

// `strength` is 1.0 for a lamp that's burning well.
pub data Flame { at: Vec2, strength: F32, is_lamp: Bool }

pub fn all(city: City, time: F32) -> List<Flame> {
  var flames = city.lamps.map(cell => flame(city, cell, 0.9, true, time))
  for chamber in city.chambers {
    hearth = chamber.flame() else continue
    flames.push(match chamber.site.kind {
      :home => flame(city, hearth, 1.3, true, time)
      :stable => flame(city, hearth, 0.7, true, time)
      :kitchen => flame(city, hearth, F32(oven_heat(city.minute)) * 2.6, false, time)
    })
  }

  flames
}

fn flame(city: City, cell: Cell, size: F32, is_lamp: Bool, time: F32) -> Flame {
  flicker = 0.85 + noise(vec2(time * 7, F32(cell))) * 0.3
  Flame { at: center(cell), strength: size * flicker * F32(city.atmosphere.vigor(cell)), is_lamp }
}

// ## Their light

const reach: F32 = 11
const pixels_per_cell = 4
const shadow_samples = 14

// A picture of all the firelight in the hill.
pub fn light_map(edit frame: Frame, flames: [Flame], fields: Fields) -> Texture {
  (width, height) = (grid.columns * pixels_per_cell, grid.rows * pixels_per_cell)
  frame.render_to_texture(width, height, transparent, (edit pass) => {
    pass.camera = Camera2d { top_left: vec2(0, 0), size: hill_size }
    pass.draw_quads(
      gpu.Buffer.of(flames),
      :add,
      it => Quad.square(it.at, reach),
      (pixel, it) => it.light_on(pixel.position_2d(), fields).opaque(),
    )
  })
}

// Light is dimmed by the thickness of the rock and doors on its way, which gives soft shadows.
fn Flame.light_on(self, at: Vec2, fields: Fields) -> Rgb {
  distance = (at - @at).length()
  var blocked: F32 = 0
  for k in 0..shadow_samples {
    blocked += smoothstep(0.55, 0.1, fields.cave_at(@at.mix(at, F32(k) / shadow_samples)).clear)
  }

  shadow = exp(blocked * distance / shadow_samples * -2.5)
  firelight * (
    @strength * shadow * smoothstep(reach, 3, distance) * 0.95 / (1 + distance * distance * 0.16)
  )
}

// ## The flames themselves

pub fn draw(edit pass: RenderPass, flames: [Flame], stage: Stage) {
  pass.draw_quads(
    gpu.Buffer.of(flames),
    :premultiplied,
    it => Quad.square(it.at, 2),
    (pixel, it) => it.color_at(pixel.position_2d() - it.at, stage),
  )
}

fn Flame.color_at(self, at: Vec2, stage: Stage) -> Rgba {
  var brush = Brush { at, blur: stage.blur }
  if @is_lamp { paint_bowl(edit brush) }

  halo = exp(at.length() * -2.6) * smoothstep(2, 1, at.length()) * min(@strength, 1.4)
  glow = firelight * halo * 0.9 + rgb(6, 3, 0.7) * @tongue(at, stage.time)
  brush.lit(stage.light_at(@at)) + glow.with_alpha(0)
}

// A clay bowl of linseed oil, on a ledge.
fn paint_bowl(edit brush: Brush) {
  brush.box(vec2(0, 0.42), vec2(0.42, 0.05), clay * 0.5)
  brush.cover(max((brush.at - vec2(0, 0.05)).length() - 0.33, 0.14 - brush.at.y), clay)
}

// How much of the flame covers a place, from 0.0 to 1.0.
fn Flame.tongue(self, at: Vec2, time: F32) -> F32 {
  (base, width): (F32, F32) = if @is_lamp { (0.14, 0.13) } else { (0.45, 0.42) }
  height = if @is_lamp { 0.5 * min(@strength, 1.1) } else { 0.3 + 0.22 * @strength }
  up = (base - at.y) / max(height, 0.01)
  lick = (noise(vec2(at.x * 5 + @at.x, at.y * 3 + time * 6)) - 0.5) * up
  half_width = width * saturate(up * 5 + 0.3) * (1 - up * up)
  smoothstep(0, 0.06, half_width - abs(at.x + lick * width * 1.6)) * saturate(@strength * 4)
}
