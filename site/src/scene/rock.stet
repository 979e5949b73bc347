// The hill as if it had been sliced open: the cut face of the rock, and the caves in it.
import shading {
  Rgb, Vec2, abs, exp, floor, random, fract, mix, noise, rgb, saturate, sin, smoothstep, vec2,
}
import ../rules/grid
import ../rules/terrain { rim, surface }
import ./brush { Brush, from_box, from_oval }
import ./sky
import ./stage { Stage }

// Past this box the rock is too hard to dig, and is drawn darker. Its top is far up in the sky.
const diggable_middle = vec2(F32(grid.columns) / 2, 0)
const diggable_reach = vec2(F32(grid.columns / 2 - rim), F32(grid.rows - rim))

const lampblack = rgb(0.004, 0.0035, 0.004)

// The color of any place, before anything is put in front of it.
pub fn backdrop(at: Vec2, stage: Stage) -> Rgb {
  depth = at.y - surface(at.x)
  ground = smoothstep(-stage.blur, stage.blur, depth)
  var color = rgb(0, 0, 0)
  if ground < 1 {
    color += sky.color_at(at, stage.hour, stage.time, stage.blur) * (1 - ground)
  }

  if ground > 0 { color += underground(at, depth, stage) * ground }
  color
}

fn underground(at: Vec2, depth: F32, stage: Stage) -> Rgb {
  carved = stage.fields.hewn(at)
  stone = strata(at)
  var color = cut_face(at, depth, stone, carved, stage)
  if carved > 0.3 {
    color = color.mix(back_wall(at, stone, stage), saturate(0.5 + (carved - 0.5) / stage.blur))
  }

  color.mix(lampblack, soot(at, carved, stage))
}

// Soot hangs down the wall in ragged streaks, and soaks a little way into the cut edge.
fn soot(at: Vec2, carved: F32, stage: Stage) -> F32 {
  streaks = noise(at * vec2(1.5, 0.8)) * 0.75 + noise(at * vec2(6, 1.5)) * 0.25
  near = stage.fields.cave_at(at).soot
  above = stage.fields.cave_at(at - vec2(0, streaks * 0.9)).soot * smoothstep(0.4, 0.6, carved)
  saturate(max(near * 1.7, above * 1.2)) * smoothstep(0.1, 0.26, carved + streaks * 0.16 - 0.06)
    * 0.96
}

// The hill is layers of ash from many eruptions, with pebbles of pumice in them.
fn strata(at: Vec2) -> Rgb {
  level = at.y + at.x * 0.045 + noise(at * vec2(0.05, 0.09)) * 4 + noise(at * 0.6) * 0.35
  (thick, thin) = (noise(vec2(level * 0.33, 0.5)), noise(vec2(level * 1.7, at.x * 0.03)))
  ash = rgb(0.5, 0.25, 0.17)
    .mix(rgb(0.62, 0.42, 0.24), smoothstep(0.3, 0.42, thick))
    .mix(rgb(0.76, 0.56, 0.38), smoothstep(0.6, 0.66, thick))
  grit = noise(at * 13) * 0.1 + noise(at * 4.3) * 0.07
  pebbles = smoothstep(0.86, 0.9, noise(at.rotate(vec2(2.1, 1.3)))) * smoothstep(0.4, 0.7, thin)
  ash * (0.8 + thin * 0.24 + grit - pebbles * 0.28)
}

// Thin cracks run down through a few patches of the rock.
fn cracks(at: Vec2) -> F32 {
  line = abs(noise(at * vec2(0.33, 0.1) + noise(at * 1.3) * 0.12) - 0.5)
  smoothstep(0.014, 0.004, line) * smoothstep(0.6, 0.75, noise(at * 0.17 + 40))
}

// The volcano threw stones as well as ash. Some of the squares of a coarse grid have one.
fn with_boulder(at: Vec2, ash: Rgb, blur: F32) -> Rgb {
  square = (at / 4).map(floor)
  seed = (square.x * 4 + square.y * 1009).to_int_clamped(-1_000_000, 1_000_000)
  if random(seed) < 0.62 { return ash }

  offset = at - (square + vec2(random(seed + 1), random(seed + 2)) * 0.4 + 0.3) * 4
  size = 0.22 + random(seed + 3).powi(2) * 0.7
  outline = from_oval(offset, vec2(size, size * 0.68)) + (noise(at * 2.2) - 0.5) * size * 0.5
  var brush = Brush { at, blur, paint: ash.opaque() }
  brush.cover(outline - 0.05, ash * 0.62)
  brush.cover(outline, ash.mix(rgb(0.5, 0.52, 0.52), 0.55) * (1.05 - offset.y / size * 0.55))
  brush.paint.rgb()
}

// The face darkens with depth, so that the rooms shine out of it.
fn cut_face(at: Vec2, depth: F32, stone: Rgb, carved: F32, stage: Stage) -> Rgb {
  turf = smoothstep(0.45, 0.3, depth + (noise(at * 3) - 0.5) * 0.35)
  soil = smoothstep(1.6, 0.3, depth + noise(at * 1.4) * 0.6)
  earth = with_boulder(at, stone * (1 - cracks(at) * 0.45), stage.blur)
    .mix(rgb(0.22, 0.12, 0.06), soil * 0.8)
    .mix(rgb(0.16, 0.2, 0.04), turf)
  light = rgb(0.092, 0.056, 0.06) + stage.hour.light * (0.02 + exp(depth * -0.16) * 0.5)
  lip = smoothstep(0.3, 0.42, carved)
  bedrock =
    smoothstep(-0.5, 2.5, from_box(at - diggable_middle, diggable_reach, 1) + noise(at * 0.5) - 0.5)
  earth * (1 - bedrock * 0.55) * (light + stage.firelight_at(at) * lip * 0.12) * (1 + lip * 0.7)
}

fn back_wall(at: Vec2, stone: Rgb, stage: Stage) -> Rgb {
  pick_marks = noise(at.rotate(vec2(0.8, 0.6)) * vec2(7, 2.2))
  corner = smoothstep(0.3, 1, stage.fields.carved_around(at - vec2(0, 0.2), 0.6))
  wall = stone.mix(rgb(0.7, 0.56, 0.42), 0.55) * (0.86 + pick_marks * 0.22)
  wall * stage.light_at(at) * mix(0.3, 1, corner)
}
