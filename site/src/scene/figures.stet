// People as they're drawn, and the ladders and planks that they've put up.
import gpu
import graphics { RenderPass }
import shading { Quad, Rgb, Rgba, Vec2, abs, fract, rgb, sin, vec2 }
import ../folk/people { People, Person, Role, is_bedtime }
import ../rules/city { City }
import ./brush { Brush }
import ./furniture { dye }
import ./places { center }
import ./stage { Stage }

const timber = rgb(0.36, 0.17, 0.06)
const skin = rgb(0.62, 0.3, 0.16)
const dark_wool = rgb(0.035, 0.025, 0.03)
const linen = rgb(0.9, 0.86, 0.76)

// One cell's length of a ladder or a plank.
data Timber { at: Vec2, is_ladder: Bool }

pub fn draw_timbers(edit pass: RenderPass, people: People, city: City, stage: Stage) {
  var timbers = List<Timber>()
  for cell in city.survey.hollows {
    if people.ways.ladders.has(cell) { timbers.push(Timber { at: center(cell), is_ladder: true }) }
    if people.ways.planks.has(cell) { timbers.push(Timber { at: center(cell), is_ladder: false }) }
  }

  pass.draw_quads(
    gpu.Buffer.of(timbers),
    :premultiplied,
    it => Quad.square(it.at, 0.7),
    (pixel, it) => it.color_at(pixel.position_2d(), stage),
  )
}

fn Timber.color_at(self, at: Vec2, stage: Stage) -> Rgba {
  var brush = Brush { at: at - @at, blur: stage.blur }
  if @is_ladder {
    for x in [F32(-0.27), F32(0.27)] { brush.box(vec2(x, 0), vec2(0.045, 0.54), timber) }
    for y in [F32(-0.25), F32(0.25)] { brush.box(vec2(0, y), vec2(0.3, 0.04), timber) }
  } else {
    brush.box(vec2(0, 0.56), vec2(0.66, 0.07), timber)
  }

  brush.lit(stage.light_at(at) * 0.1 + 0.38)
}

// `stride` is how far apart the feet are, from -1.0 to 1.0.
data Figure {
  feet: Vec2,
  role: Role,
  dye: Rgb,
  facing: F32,
  stride: F32,
  presence: F32,
  is_asleep: Bool,
}

pub fn draw(edit pass: RenderPass, people: People, city: City, stage: Stage) {
  pass.draw_quads(
    gpu.Buffer.of(people.all.map(person => figure_of(person, city))),
    :premultiplied,
    figure => Quad.square(figure.feet - vec2(0, 0.8), 1.1),
    (pixel, figure) => figure.color_at(pixel.position_2d(), stage),
  )
}

fn figure_of(person: Person, city: City) -> Figure {
  Figure {
    feet: person.feet,
    role: person.role,
    dye: dye(person.family),
    facing: person.facing,
    stride: if person.is_walking() { sin((person.feet.x + person.feet.y) * 5) } else { 0.25 },
    presence: max(person.presence, 0),
    is_asleep: is_bedtime(city) and person.route.is_empty() and not person.is_leaving,
  }
}

fn Figure.color_at(self, at: Vec2, stage: Stage) -> Rgba {
  size: F32 = if @role == :child { 0.66 } else { 1 }
  offset = (at - @feet) / size

  // A sleeper is the same figure, laid on its back. The mother has the bench.
  bed_height: F32 = if @role == :mother { 0.88 } else { 0.24 }
  upright = if @is_asleep {
    vec2(-offset.y - bed_height, offset.x - 0.6)
  } else {
    offset * vec2(@facing, 1)
  }

  var brush = Brush { at: upright, blur: stage.blur / size }
  @paint(edit brush)
  brush.lit(stage.light_at(@feet - vec2(0, 0.9)) * 0.8 + 0.22) * @presence
}

fn Figure.paint(self, edit brush: Brush) {
  for side in [F32(-1), F32(1)] {
    brush.line(vec2(0, -0.6), vec2(side * @stride * 0.24, -0.06), 0.11, 0.07, dark_wool)
  }

  hem: F32 = if @role == :mother { -0.42 } else { -0.66 }
  brush.line(vec2(0, -1.05), vec2(0, hem), 0.18, if @role == :mother { 0.27 } else { 0.21 }, @dye)
  brush.box(vec2(0, -0.74), vec2(0.21, 0.045), linen)
  hand = vec2(0.08 - @stride * 0.22, -0.68)
  brush.line(vec2(0, -1.08), hand, 0.07, 0.055, @dye * 0.5)
  brush.disc(hand, 0.06, skin)

  if @role == :mother {
    brush.line(vec2(-0.02, -1.43), vec2(-0.16, -1.1), 0.21, 0.1, linen)
  } else {
    brush.disc(vec2(-0.02, -1.45), 0.2, dark_wool)
  }

  brush.disc(vec2(0.07, -1.38), 0.15, skin)
  if @role == :father { brush.oval(vec2(0.08, -1.25), vec2(0.13, 0.08), dark_wool) }
}
