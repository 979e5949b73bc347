// The city's cells as small textures, one pixel to a cell, so that shaders can blend between them.
import gpu
import graphics { Frame, Texture }
import shading { Rgba, Vec2, exp, rgba, transparent, vec2 }
import ../rules/city { City }
import ../rules/grid { Cell, Layer }
import ./places { hill_size }

// What the rock is like around a place. Each of these runs from 0.0 to 1.0.
pub data Cave { carved: F32, clear: F32, daylight: F32 }

// How far each cell has been carved, as it's drawn. It lags a moment behind the terrain, so that
// rock crumbles away and doesn't just vanish.
pub type Carving { depth: Layer<F32> }

pub fn Carving.of(city: City) -> Carving {
  Carving { depth: List.filled_by(grid.cell_count, cell => true_depth(city, cell)) }
}

pub fn Carving.follow(edit self, city: City, seconds: F32) {
  for cell in 0..grid.cell_count {
    @depth[cell] += (true_depth(city, cell) - @depth[cell]).clamp(seconds * -5, seconds * 5)
  }
}

// The drawn ground is smoother than the cells. So the sky counts as carved only beside a mouth, and
// no sliver of rock or cave shows where the two differ.
fn true_depth(city: City, cell: Cell) -> F32 {
  match city.terrain.ground[cell] {
    :rock => 0
    :hollow | :stone => 1
    :sky => if city.terrain.ground[cell + grid.columns] == :hollow { 1 } else { 0 }
  }
}

pub data Fields { caves: Texture }

pub fn Fields.new(edit frame: Frame, city: City, carving: Carving) -> Fields {
  Fields { caves: texture_of(edit frame, cave_pixels(city, carving)) }
}

fn cave_pixels(city: City, carving: Carving) -> List<Rgba> {
  List.filled_by(grid.cell_count, cell => {
    daylight = if city.survey.steps_in[cell] is some(steps) { exp(F32(steps) * -0.2) } else { 0 }
    rgba(carving.depth[cell], if city.terrain.is_open(cell) { 1 } else { 0 }, daylight, 0)
  })
}

fn texture_of(edit frame: Frame, pixels: [Rgba]) -> Texture {
  buffer = gpu.Buffer.of(pixels)
  frame.render_to_texture(
    grid.columns,
    grid.rows,
    transparent,
    (edit pass) => pass.fill_with_alpha(
      :replace,
      pixel => buffer.items()[pixel.row() * grid.columns + pixel.column()],
    ),
  )
}

pub fn Fields.cave_at(self, at: Vec2) -> Cave {
  pixel = @caves.sample(at / hill_size)
  Cave { carved: pixel.r, clear: pixel.g, daylight: pixel.b / max(pixel.g, 0.05) }
}

// How carved the rock is on average within `reach` of a place, which rounds off the cells' corners.
pub fn Fields.carved_around(self, at: Vec2, reach: F32) -> F32 {
  var sum: F32 = 0
  for corner in [vec2(-1, -1), vec2(1, -1), vec2(-1, 1), vec2(1, 1)] {
    sum += @caves.sample((at + corner * reach) / hill_size).r
  }

  sum / 4
}
