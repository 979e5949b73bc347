// A dial in the rock under each home. Its ring fills as the air stays good through a day and a
// night, and its middle has the color of the air.
import gpu
import graphics { RenderPass }
import math { tau }
import shading { Quad, Rgba, Vec2, abs, fract, rgb, sin, vec2 }
import ../rules/chambers { Chamber, stale_warning_percent }
import ../rules/city { City }
import ../rules/day { minutes_per_day }
import ./brush { Brush }
import ./haze
import ./places
import ./stage { Stage }

const stale_warning = F32(stale_warning_percent) / 100

// `stale` is none for a home that has no air.
data Dial { at: Vec2, progress: F32, stale: F32?, is_occupied: Bool }

pub fn draw(edit pass: RenderPass, city: City, stage: Stage) {
  dials = city.chambers.filter(it => it.site.kind == :home).map(home => dial_of(home, city))
  pass.draw_quads(
    gpu.Buffer.of(dials),
    :premultiplied,
    dial => Quad.square(dial.at, 0.9),
    (pixel, dial) => dial.color_at(pixel.position_2d(), stage),
  )
}

fn dial_of(home: Chamber, city: City) -> Dial {
  blend = city.atmosphere.air.within(home.cells)
  Dial {
    at: places.floor_of(home.site) + vec2(0, 0.95),
    progress: F32(home.tenancy.good_minutes) / F32(minutes_per_day),
    stale: if home.has_enough(blend) {
      F32(blend.stale) / F32(blend.fresh + blend.stale)
    } else {
      none
    },
    is_occupied: home.is_occupied(),
  }
}

fn Dial.color_at(self, at: Vec2, stage: Stage) -> Rgba {
  var brush = Brush { at: at - @at, blur: stage.blur }
  brush.disc(vec2(0, 0), 0.72, rgb(0.015, 0.01, 0.01))

  is_reached = fract(brush.at.x.atan2(-brush.at.y) / tau) < @progress
  filled = if @is_occupied { rgb(0.6, 0.33, 0.08) } else { rgb(1.3, 1.3, 1.2) }
  brush.cover(
    abs(brush.at.length() - 0.54) - 0.085,
    if is_reached { filled } else { rgb(0.07, 0.055, 0.05) },
  )

  // It throbs while the air is near the limit, or past it.
  if @stale is some(stale) {
    throb = if stale > stale_warning { sin(stage.time * 6) * 0.06 } else { 0 }
    brush.disc(vec2(0, 0), 0.3 + throb, haze.freshness_color(stale))
  }

  brush.paint
}
