// The outline under the pointer, which shows what a press would do.
import gpu
import graphics { RenderPass }
import shading { Quad, Rgb, Rgba, Vec2, abs, rgb, smoothstep, vec2 }
import ../rules/city { City }
import ../rules/grid { Cell }
import ../rules/works { Work }
import ./brush { from_box }
import ./millstones
import ./places { center }
import ./stage { Stage }

const adding = rgb(1.6, 1.3, 0.8)
const removing = rgb(1.5, 0.45, 0.08)
const refusing = rgb(1.2, 0.04, 0.04)

data Mark { at: Vec2, half_size: Vec2, rounding: F32, color: Rgb }

// `cell` is the one that the work was planned for.
fn mark_of(work: Work, cell: Cell, city: City) -> Mark? {
  match work {
    :nothing => none
    :dig(cells) => around(cells, 0.4, adding)
    :fill(cells) => around(cells, 0.4, removing)
    :carve(site) => around(site.cells(), 1.1, adding)
    :light_lamp(lamp) => ring(center(lamp), 0.7, adding)
    :remove_lamp(lamp) => ring(center(lamp), 0.8, removing)
    :add_door(door) => ring(millstones.doorway(door), 1.25, adding)
    :roll_door(door) => ring(millstones.resting_place(door, city), 1.5, adding)
    :remove_door(door) => ring(millstones.resting_place(door, city), 1.5, removing)
    :refuse(_) => ring(center(cell), 0.6, refusing)
  }
}

fn ring(at: Vec2, radius: F32, color: Rgb) -> Mark {
  Mark { at, half_size: vec2(radius, radius), rounding: radius, color }
}

fn around(cells: [Cell], rounding: F32, color: Rgb) -> Mark? {
  var low = center(try cells.first()), high = low
  for cell in cells {
    (low, high) = (low.min(center(cell)), high.max(center(cell)))
  }

  Mark { at: low.mix(high, 0.5), half_size: (high - low + 1) / 2, rounding, color }
}

pub fn draw(edit pass: RenderPass, work: Work, cell: Cell, city: City, stage: Stage) {
  shown = mark_of(work, cell, city) else return
  pass.draw_quads(
    gpu.Buffer.of([shown]),
    :alpha,
    mark => Quad.rectangle(mark.at, mark.half_size * 2 + 1, 0),
    (pixel, mark) => mark.color_at(pixel.position_2d(), stage.blur),
  )
}

fn Mark.color_at(self, at: Vec2, blur: F32) -> Rgba {
  outside = from_box(at - @at, @half_size, @rounding)
  @color.with_alpha(
    max(smoothstep(blur * 1.6, blur * 0.4, abs(outside)), smoothstep(0, -blur, outside) * 0.08)
  )
}
