// The doors, which are drawn face on as the millstones that they are. An open one has been rolled
// into a slot in the rock.
import gpu
import graphics { RenderPass }
import shading { Quad, Rgba, Vec2, abs, direction, fract, noise, rgb, smoothstep, vec2 }
import ../rules/city { City }
import ../rules/doors { Door }
import ../rules/grid { Cell }
import ./brush { Brush }
import ./places { center }
import ./stage { Stage }

const radius: F32 = 1.25
const basalt = rgb(0.42, 0.42, 0.44)

// `rolled` is how far along its `slot` it has gone from the doorway, from 0.0 to 1.0.
data Millstone { doorway: Vec2, slot: Vec2, rolled: F32 }

// Each door is known by its first cell.
pub type Millstones { by_door: Map<Cell, Millstone> = Map() }

pub fn Millstones.of(city: City) -> Millstones {
  var millstones = Millstones {}
  millstones.roll(city, 1)
  millstones
}

pub fn doorway(door: Door) -> Vec2 {
  center(door.cells[0]).mix(center(door.cells[door.cells.size - 1]), 0.5)
}

// Where the middle of an open door is, from its doorway.
fn slot(door: Door) -> Vec2 {
  if door.is_upright { vec2(0.9, -2.3) } else { vec2(2.35, 0) }
}

pub fn resting_place(door: Door, city: City) -> Vec2 {
  if door.is_closed(city.terrain) { doorway(door) } else { doorway(door) + slot(door) }
}

pub fn Millstones.roll(edit self, city: City, seconds: F32) {
  @by_door = Map.of(city.doors, door => {
    goal: F32 = if door.is_closed(city.terrain) { 0 } else { 1 }
    before = @by_door.get(door.cells[0])?.rolled else goal
    rolled = before + (goal - before).clamp(seconds * -2.5, seconds * 2.5)
    (door.cells[0], Millstone { doorway: doorway(door), slot: slot(door), rolled })
  })
}

pub fn Millstones.draw(self, edit pass: RenderPass, stage: Stage) {
  pass.draw_quads(
    gpu.Buffer.of(@by_door.values()),
    :premultiplied,
    stone => Quad.stroke(stone.doorway, stone.doorway + stone.slot, radius + 0.3),
    (pixel, stone) => stone.color_at(pixel.position_2d(), stage),
  )
}

fn Millstone.color_at(self, at: Vec2, stage: Stage) -> Rgba {
  // The slot only shows where it's cut into rock.
  var brush = Brush { at: at - @doorway, blur: stage.blur }
  brush.line(vec2(0, 0), @slot, radius + 0.1, radius + 0.1, rgb(0.035, 0.022, 0.02))
  brush.paint *= 0.85 - stage.fields.opening(at, stage.blur) * 0.7

  eased = smoothstep(0, 1, @rolled)
  offset = brush.at - @slot * eased
  turned = offset.rotate(direction(eased * -2))
  furrows = smoothstep(
    0.12,
    0.04,
    abs(fract(turned.y.atan2(turned.x) * 1.273 + turned.length() * 0.4) - 0.5),
  )
  bevel = smoothstep(radius * 0.78, radius, offset.length()) * (offset.y + offset.x * 0.4) * 0.45
  face = basalt * (0.8 + noise(turned * 6) * 0.3 - furrows * 0.3 - bevel)
  brush.disc(@slot * eased, radius, face)
  brush.disc(@slot * eased, 0.38, basalt * 0.6)
  brush.disc(@slot * eased, 0.22, basalt * 0.05)
  brush.lit(stage.light_at(@doorway) * 0.25 + rgb(0.42, 0.36, 0.32) * (1 - eased * 0.45))
}
