// Which part of the hill the canvas shows. Places in the hill are measured in cells.
import shading { Camera2d, Vec2, vec2 }
import extra/gestures { Motion }
import extra/zoomable/zoom { Extent, Zoom, drawn_at, point_at }
import ./rules/grid { Cell }
import ./scene/places

const closest_zoom = 6.0

// `width` and `height` are the canvas's, in the same pixels as the pointer's events.
pub type Viewport { zoom: Zoom, width: F64 = 1.0, height: F64 = 1.0 }

pub fn Viewport.new() -> Viewport { Viewport { zoom: Zoom() } }

pub fn Viewport.resize(edit self, width: F64, height: F64) {
  // On a phone the whole hill is too small to dig in, so the view begins closer.
  if @width == 1.0 and height > width { @zoom = Zoom(scale: 2.0, x: 0.46) }
  (@width, @height) = (width, height)
}

// Before any zooming, the whole hill just fits.
fn Viewport.extents(self) -> (Extent, Extent) {
  cell_size = min(@width / F64(grid.columns), @height / F64(grid.rows))
  (Extent(@width, cell_size * F64(grid.columns)), Extent(@height, cell_size * F64(grid.rows)))
}

pub fn Viewport.follow(edit self, motion: Motion) {
  (across, down) = @extents()
  @zoom.follow(motion, across, down, closest_zoom)
}

// The place in the hill that's drawn at this pixel.
pub fn Viewport.place_at(self, x: F64, y: F64) -> Vec2 {
  (across, down) = @extents()
  vec2(
    F32(point_at(x, @zoom.x, @zoom.scale, across) * F64(grid.columns)),
    F32(point_at(y, @zoom.y, @zoom.scale, down) * F64(grid.rows)),
  )
}

// For a pixel that's off the hill it's a cell at the edge, along which a drag goes on.
pub fn Viewport.nearest_cell(self, x: F64, y: F64) -> Cell { places.nearest_cell(@place_at(x, y)) }

pub fn Viewport.pixel_of(self, place: Vec2) -> (F64, F64) {
  (across, down) = @extents()
  (
    drawn_at(F64(place.x) / F64(grid.columns), @zoom.x, @zoom.scale, across),
    drawn_at(F64(place.y) / F64(grid.rows), @zoom.y, @zoom.scale, down),
  )
}

pub fn Viewport.middle(self) -> (F64, F64) { (@width / 2.0, @height / 2.0) }

// Moves the view just enough to keep a place clear of its edges.
pub fn Viewport.show(edit self, place: Vec2) {
  (x, y) = @pixel_of(place)
  (to_x, to_y) = (x.clamp(@width * 0.15, @width * 0.85), y.clamp(@height * 0.15, @height * 0.85))
  @follow(Motion { x: to_x, y: to_y, dx: to_x - x, dy: to_y - y })
}

pub fn Viewport.camera(self) -> Camera2d {
  top_left = @place_at(0.0, 0.0)
  Camera2d { top_left, size: @place_at(@width, @height) - top_left }
}

test "a wide canvas shows the whole hill, in the middle and not stretched" {
  var viewport = Viewport()
  viewport.resize(1000.0, 500.0)
  expect (viewport.camera().top_left - vec2(-10, 0)).length() < 0.001
  expect (viewport.camera().size - vec2(100, 50)).length() < 0.001
}

test "a tall canvas begins on half of the hill's width" {
  var viewport = Viewport()
  viewport.resize(400.0, 700.0)
  expect (viewport.camera().size.x - 40).abs() < 0.001
}

test "any cell can be shown, and is found again at its pixel" (cell: Cell) {
  var viewport = Viewport()
  viewport.resize(900.0, 500.0)
  viewport.follow(Motion { x: 300.0, y: 200.0, scale: each(1.0, 2.5, 6.0) })
  place = vec2(F32(grid.column_of(cell)) + 0.5, F32(grid.row_of(cell)) + 0.5)
  viewport.show(place)
  (x, y) = viewport.pixel_of(place)
  expect 0.0 < x < 900.0 and 0.0 < y < 500.0
  expect (viewport.place_at(x, y) - place).length() < 0.001
}
