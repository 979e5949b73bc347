// The city's cells as small textures, one pixel to a cell, so that shaders can blend between them.
import gpu
import graphics { Frame, Texture }
import shading { Rgba, Vec2, exp, noise, rgba, saturate, transparent, vec2 }
import ../rules/air { cellful }
import ../rules/city { City }
import ../rules/grid { Cell, Layer }
import ./places { hill_size }

// What the rock is like around a place. Each of these runs from 0.0 to 1.0.
pub data Cave { carved: F32, clear: F32, daylight: F32, soot: F32 }

// The air around a place. `stale` is a share of it, and `density` is 1.0 in the open.
pub data Gas { stale: F32, smoke: F32, warmth: F32, density: F32 }

// How far each cell has been carved, as it's drawn. It lags a moment behind the terrain, so that
// rock crumbles away and doesn't just vanish.
pub type Carving { depth: Layer<F32> }

pub fn Carving.of(city: City) -> Carving {
  Carving { depth: List.filled_by(grid.cell_count, cell => true_depth(city, cell)) }
}

pub fn Carving.follow(edit self, city: City, seconds: F32) {
  for cell in 0..grid.cell_count {
    @depth[cell] += (true_depth(city, cell) - @depth[cell]).clamp(seconds * -5, seconds * 5)
  }
}

// The drawn ground is smoother than the cells. So the sky counts as carved only beside a mouth, and
// no sliver of rock or cave shows where the two differ.
fn true_depth(city: City, cell: Cell) -> F32 {
  match city.terrain.ground[cell] {
    :rock => 0
    :hollow | :stone => 1
    :sky => if city.terrain.ground[cell + grid.columns] == :hollow { 1 } else { 0 }
  }
}

pub data Fields { caves: Texture, gases: Texture, winds: Texture }

pub fn Fields.new(edit frame: Frame, city: City, carving: Carving) -> Fields {
  Fields {
    caves: texture_of(edit frame, cave_pixels(city, carving)),
    gases: texture_of(edit frame, hollow_pixels(city, cell => gas_pixel(city, cell))),
    winds: texture_of(edit frame, hollow_pixels(city, cell => wind_pixel(city, cell))),
  }
}

fn cave_pixels(city: City, carving: Carving) -> List<Rgba> {
  var pixels = List.filled_by(grid.cell_count, cell => {
    daylight = if city.survey.steps_in[cell] is some(steps) { exp(F32(steps) * -0.2) } else { 0 }
    rgba(carving.depth[cell], if city.terrain.is_open(cell) { 1 } else { 0 }, daylight, 0)
  })

  // Soot is put in the rock that it's on, from where it fades out into the room.
  for cell in city.survey.hollows {
    soot = 1 - exp(F32(city.atmosphere.soot[cell]) * -1.1)
    for wall in [cell - grid.columns, cell - 1, cell + 1] {
      if city.terrain.ground[wall] == :rock { pixels[wall].a = max(pixels[wall].a, soot) }
    }
  }

  pixels
}

fn hollow_pixels(city: City, pixel_of: fn(Cell) -> Rgba) -> List<Rgba> {
  var pixels = List.filled(grid.cell_count, transparent)
  for cell in city.survey.hollows { pixels[cell] = pixel_of(cell) }
  pixels
}

fn gas_pixel(city: City, cell: Cell) -> Rgba {
  atmosphere = city.atmosphere
  amount = F32(atmosphere.air.amount(cell))
  stale = F32(atmosphere.air.stale[cell]) / max(amount, 1)
  rgba(stale, F32(atmosphere.smoke[cell]), F32(atmosphere.warmth[cell]), amount / F32(cellful))
}

// The last channel marks the cells that have air, so that a blend can leave out the others.
fn wind_pixel(city: City, cell: Cell) -> Rgba {
  (east, south) = city.atmosphere.wind.at(cell)
  rgba(F32(east), F32(south), 0, 1)
}

fn texture_of(edit frame: Frame, pixels: [Rgba]) -> Texture {
  buffer = gpu.Buffer.of(pixels)
  frame.render_to_texture(
    grid.columns,
    grid.rows,
    transparent,
    (edit pass) => pass.fill_with_alpha(
      :replace,
      pixel => buffer.items()[pixel.row() * grid.columns + pixel.column()],
    ),
  )
}

pub fn Fields.cave_at(self, at: Vec2) -> Cave {
  pixel = @caves.sample(at / hill_size)
  Cave { carved: pixel.r, clear: pixel.g, daylight: pixel.b / max(pixel.g, 0.05), soot: pixel.a }
}

// How carved the rock is on average within `reach` of a place, which rounds off the cells' corners.
pub fn Fields.carved_around(self, at: Vec2, reach: F32) -> F32 {
  var sum: F32 = 0
  for corner in [vec2(-1, -1), vec2(1, -1), vec2(-1, 1), vec2(1, 1)] {
    sum += @caves.sample((at + corner * reach) / hill_size).r
  }

  sum / 4
}

// Hand tools leave no wall quite straight.
pub fn Fields.hewn(self, at: Vec2) -> F32 {
  @carved_around(at + (vec2(noise(at * 1.1), noise(at * 0.9 + 17)) - 0.5) * vec2(0.3, 0.16), 0.38)
}

// How much of a pixel is in a cave, from 0.0 to 1.0.
pub fn Fields.opening(self, at: Vec2, blur: F32) -> F32 { saturate(0.5 + (@hewn(at) - 0.5) / blur) }

pub fn Fields.gas_at(self, at: Vec2) -> Gas {
  pixel = @gases.sample(at / hill_size) / max(@winds.sample(at / hill_size).a, 0.01)
  Gas { stale: pixel.r, smoke: pixel.g, warmth: pixel.b, density: pixel.a }
}

// In cells a minute.
pub fn Fields.wind_at(self, at: Vec2) -> Vec2 { @winds.sample(at / hill_size).rg() }
