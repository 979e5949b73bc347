// What stands in each kind of chamber. Shapes are placed from the middle of its floor, with y
// running down.
import gpu
import graphics { RenderPass }
import shading { Quad, Rgb, Rgba, Vec2, abs, fract, noise, random, rgb, sin, smoothstep, vec2 }
import ../rules/chambers { Kind, Site }
import ../rules/city { City }
import ./brush { Brush, from_box, from_oval }
import ./places
import ./stage { Stage }

const wood = rgb(0.2, 0.09, 0.04)
const clay = rgb(0.55, 0.2, 0.09)
const ledge = rgb(0.26, 0.17, 0.12)
const recess = rgb(0.1, 0.06, 0.045)
const straw = rgb(0.75, 0.55, 0.14)
const linen = rgb(0.85, 0.78, 0.62)

// A family brings its own things, so only a home that `is_furnished` has them.
data Room { floor: Vec2, kind: Kind, is_furnished: Bool, family: Int }

pub fn draw(edit pass: RenderPass, city: City, stage: Stage) {
  rooms = city.chambers.map(chamber => Room {
    floor: places.floor_of(chamber.site),
    kind: chamber.site.kind,
    is_furnished: chamber.is_occupied(),
    family: chamber.tenancy.family else 0,
  })

  pass.draw_quads(
    gpu.Buffer.of(rooms),
    :premultiplied,
    room => Quad.rectangle(room.floor - vec2(0, 1.9), vec2(10, 4), 0),
    (pixel, room) => room.color_at(pixel.position_2d(), stage),
  )
}

// Each family weaves and dresses in a color of its own.
pub fn dye(family: Int) -> Rgb {
  dyes = [
    rgb(0.6, 0.04, 0.04),
    rgb(0.04, 0.16, 0.7),
    rgb(0.03, 0.42, 0.36),
    rgb(0.36, 0.06, 0.5),
    rgb(0.85, 0.42, 0.03),
    rgb(0.14, 0.4, 0.06),
    rgb(0.8, 0.14, 0.3),
  ]
  dyes[family.floor_mod(dyes.size)]
}

fn Room.color_at(self, at: Vec2, stage: Stage) -> Rgba {
  var brush = Brush { at: at - @floor, blur: stage.blur }
  match @kind {
    :home => {
      paint_home(edit brush)
      if @is_furnished { paint_belongings(edit brush, @family) }
    }
    :kitchen => paint_kitchen(edit brush)
    :stable => paint_stable(edit brush, stage.time + @floor.x)
  }

  brush.lit(stage.light_at(at))
}

// An arched recess in the back wall.
fn paint_niche(edit brush: Brush, sill: Vec2, half_width: F32, height: F32) {
  offset = brush.at - sill
  arch = from_box(offset, vec2(half_width, height), half_width * 0.95)
  brush.cover(max(arch, offset.y), recess)
}

fn paint_jar(edit brush: Brush, base: Vec2, size: F32, color: Rgb) {
  brush.oval(base - vec2(0, size * 0.42), vec2(0.33, 0.44) * size, color)
  brush.line(base - vec2(0, size * 0.7), base - vec2(0, size), size * 0.1, size * 0.14, color)
}

// The bench and the niches are cut from the rock, and are there before anyone is.
fn paint_home(edit brush: Brush) {
  paint_niche(edit brush, vec2(2.1, -1.75), 0.5, 1.05)
  brush.box(vec2(-1.9, -0.25), vec2(1.25, 0.25), ledge)
}

fn paint_belongings(edit brush: Brush, family: Int) {
  // A kilim hangs on the wall, woven in the family's own pattern of diamonds.
  color = dye(family)
  weave = brush.at - vec2(-1.6, -2.25)
  diamonds = abs(fract(weave.x * (0.8 + random(family) * 1.6) + 0.5) - 0.5)
    + abs(weave.y) * (0.75 + random(family +% 50))
  pattern = color.mix(linen, smoothstep(0.06, 0.02, abs(diamonds - 0.27)))
  brush.box(vec2(-1.6, -2.25), vec2(0.9, 0.62), color * 0.35)
  brush.box(vec2(-1.6, -2.25), vec2(0.8, 0.5), pattern)

  brush.line(vec2(-2.9, -0.58), vec2(-0.85, -0.58), 0.13, 0.13, color)
  brush.oval(vec2(-2.7, -0.8), vec2(0.32, 0.17), linen)
  paint_jar(edit brush, vec2(2.1, -1.75), 0.65, linen)
  paint_jar(edit brush, vec2(3.1, 0), 0.75 + random(family +% 9) * 0.5, clay)
  brush.box(vec2(1.3, -0.2), vec2(0.45, 0.22), wood * 0.6)
  brush.box(vec2(1.3, -0.45), vec2(0.7, 0.06), wood)
  brush.oval(vec2(1.3, -0.58), vec2(0.26, 0.1), straw)
}

fn paint_kitchen(edit brush: Brush) {
  // The oven is a dome of clay bricks, with its fire at the hearth's cell.
  dome = brush.at - vec2(1.5, 0)
  course = smoothstep(0.08, 0.2, fract(dome.length() * 2.6))
  brush.box(vec2(1.5, -2), vec2(0.3, 0.4), clay * 0.5)
  brush.cover(from_oval(dome, vec2(1.55, 2)), clay * (0.5 + course * 0.25))
  paint_niche(edit brush, vec2(1.5, 0), 0.65, 1.2)

  brush.box(vec2(-1.7, -0.85), vec2(1.05, 0.07), wood)
  brush.box(vec2(-1.7, -2.1), vec2(1.05, 0.05), wood)
  for k in 0..3 {
    x = -2.35 + F32(k) * 0.65
    brush.oval(vec2(x, -1.05), vec2(0.27, 0.15), straw)
    paint_jar(edit brush, vec2(x, -2.15), 0.45 + random(k) * 0.25, clay.mix(linen, F32(k) * 0.4))
  }

  for x in [F32(-2.5), F32(-0.9)] { brush.box(vec2(x, -0.4), vec2(0.07, 0.42), wood) }
  brush.oval(vec2(-1.7, -0.28), vec2(0.42, 0.33), linen * 0.7)
}

fn paint_stable(edit brush: Brush, time: F32) {
  for x in [F32(-2.9), F32(2.6)] { paint_niche(edit brush, vec2(x, -1.5), 0.7, 1.1) }
  hay = straw * (0.6 + noise(brush.at * vec2(14, 5)) * 0.6)
  for x in [F32(-2.9), F32(2.6)] { brush.oval(vec2(x, -1.55), vec2(0.6, 0.22), hay) }
  brush.oval(vec2(0, 0), vec2(4.6, 0.2), hay)

  paint_beast(edit brush, vec2(-2.2, 0), -1.15, rgb(0.12, 0.11, 0.12), time)
  paint_beast(edit brush, vec2(0.7, 0), 0.72, linen, time * 1.3 + 2)
  paint_beast(edit brush, vec2(3.2, 0), -0.68, rgb(0.3, 0.13, 0.05), time * 0.9 + 4)
}

// A donkey or a goat, which grazes and swishes its tail. It faces left if its size is negative.
fn paint_beast(edit room: Brush, feet: Vec2, size: F32, coat: Rgb, time: F32) {
  var brush = Brush {
    at: (room.at - feet) / vec2(size, abs(size)),
    blur: room.blur / abs(size),
    paint: room.paint,
  }

  grazing = smoothstep(-0.3, 0.3, sin(time * 0.6))
  head = vec2(0.85, -1.3).mix(vec2(0.95, -0.55), grazing)
  muzzle = head + vec2(0.33, 0.15).mix(vec2(0.14, 0.32), grazing)
  for x in [F32(-0.5), F32(-0.3), F32(0.28), F32(0.46)] {
    brush.line(vec2(x, -0.7), vec2(x, -0.04), 0.1, 0.05, coat * 0.7)
  }

  brush.line(vec2(-0.62, -0.95), vec2(-0.8 + sin(time * 3) * 0.08, -0.5), 0.03, 0.06, coat * 0.5)
  brush.line(vec2(-0.35, -0.82), vec2(0.3, -0.82), 0.3, 0.28, coat)
  brush.line(vec2(0.4, -0.88), head, 0.2, 0.15, coat)
  brush.line(head, muzzle, 0.17, 0.1, coat)
  brush.line(head, head + vec2(-0.12 + grazing * 0.25, -0.42), 0.07, 0.03, coat * 0.6)
  room.paint = brush.paint
}
