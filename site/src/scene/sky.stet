// The sky, and the country behind the hill: a volcano, far ridges and cones of soft rock.
import shading {
  Rgb, Vec2, abs, exp, floor, fract, gray, mix, noise, random, rgb, saturate, sin, smoothstep, tanh,
  vec2,
}
import ../rules/terrain { surface }
import ./brush { Brush }
import ./hour { Hour }

// `blur` is the width of a pixel.
pub fn color_at(at: Vec2, hour: Hour, time: F32, blur: F32) -> Rgb {
  var brush = Brush { at, blur, paint: heavens(at, hour, time, blur).opaque() }
  haze = glow(vec2(at.x, 13), hour)
  paint_volcano(edit brush, hour, haze)

  far_ridge = 11.5 + noise(vec2(at.x * 0.11, 3)) * 3.2 + noise(vec2(at.x * 0.5, 7)) * 0.5
  brush.cover(far_ridge - at.y, (rgb(0.2, 0.2, 0.13) * hour.light).mix(haze, 0.3))
  paint_cones(edit brush, hour, haze, 3.1, 0.3)
  paint_cones(edit brush, hour, haze, 6.7, 0.05)
  paint_grass(edit brush, hour, time)
  brush.paint.rgb()
}

// The color of clear sky.
fn glow(at: Vec2, hour: Hour) -> Rgb {
  low = smoothstep(-8, 16, at.y)
  night = rgb(0.004, 0.007, 0.03).mix(rgb(0.025, 0.04, 0.11), low)
  day = rgb(0.08, 0.3, 0.85).mix(rgb(0.75, 0.88, 1.0), low * low)
  sunset = rgb(0.14, 0.1, 0.3).mix(rgb(1.5, 0.5, 0.18), low * low)
  sunward = exp(-abs(at.x - hour.sun.x) / 55)
  night.mix(day, hour.daylight * hour.daylight).mix(sunset, hour.twilight * (0.25 + sunward * 0.7))
}

fn heavens(at: Vec2, hour: Hour, time: F32, blur: F32) -> Rgb {
  (to_sun, to_moon) = ((at - hour.sun).length(), (at - hour.moon).length())
  sun = rgb(1, 0.75, 0.4) * (smoothstep(blur, -blur, to_sun - 1.1) * 6 + exp(-to_sun * 0.45) * 1.2)
  crescent =
    smoothstep(blur, -blur, max(to_moon - 1, 0.9 - (at - hour.moon - vec2(0.45, -0.2)).length()))
  moon = rgb(0.85, 0.9, 1) * (crescent * 1.8 + exp(-to_moon * 0.5) * 0.07)
  clear =
    glow(at, hour) + sun * hour.daylight + (moon + gray(stars(at, time))) * (1 - hour.daylight)

  drift = vec2(at.x * 0.07 - time * 0.025, at.y * 0.42)
  cloud = noise(drift) * 0.6 + noise(drift * 2.7) * 0.28 + noise(drift * 7) * 0.12
  clear.mix(hour.light * 1.15, smoothstep(0.56, 0.8, cloud) * smoothstep(12, 5, at.y) * 0.8)
}

// There's one star somewhere in each small square of the sky, and most are faint.
fn stars(at: Vec2, time: F32) -> F32 {
  square = (at * 0.8).map(floor)
  seed = (square.x * 3 + square.y * 997).to_int_clamped(-1_000_000, 1_000_000)
  place = square + vec2(random(seed), random(seed + 1)) * 0.7 + 0.15
  brightness = random(seed + 2).powi(5) * (1.2 + sin(time * 2 + place.x * 40) * 0.4)
  brightness * smoothstep(0.09, 0.0, (at * 0.8 - place).length())
}

fn paint_volcano(edit brush: Brush, hour: Hour, haze: Rgb) {
  at = brush.at
  crags = noise(vec2(at.x * 0.8, at.y * 0.25))
  peak = 14 - 9.5 * exp(-abs(at.x - 17) / 10) + crags * 0.5
  snow = smoothstep(0.1, -0.1, at.y - 6.3 - crags * 2.4)
  slope = rgb(0.08, 0.1, 0.22).mix(gray(1.3), snow) * hour.light
  brush.cover(max(peak, 5.3) - at.y, slope.mix(haze, 0.25 + smoothstep(6, 14, at.y) * 0.25))
}

// A row of the tapering towers that the weather leaves, each under a cap of harder stone. They
// stand about `spacing` apart, and the farther row is `hazy`.
fn paint_cones(edit brush: Brush, hour: Hour, haze: Rgb, spacing: F32, hazy: F32) {
  slot = floor(brush.at.x / spacing)
  seed = (slot + spacing * 100).to_int_clamped(-1_000_000, 1_000_000) * 3
  x = (slot + 0.4 + random(seed) * 0.2) * spacing
  height = spacing * mix(0.3, 0.8, random(seed + 1)) + 0.8
  tip = vec2(x, surface(x) - hazy * 2.5 - height)
  (aside, down) = (brush.at.x - x, (brush.at.y - tip.y) / height)

  half_width = spacing * (0.035 + 0.25 * down * (0.4 + 0.6 * saturate(down)))
  sunny_side = saturate(0.55 + aside / max(half_width, 0.1) * tanh((hour.sun.x - x) * 0.1) * 0.42)
  streaks = noise(vec2(aside / max(half_width, 0.1) * 3 + x, down * 2))
  tuff = rgb(0.16, 0.08, 0.08).mix(rgb(0.66, 0.4, 0.22), sunny_side * 0.8 + streaks * 0.2)
  color = (tuff * hour.light).mix(haze, hazy)
  brush.cover(
    surface(brush.at.x) - hazy * 2.5 + 0.2 - brush.at.y,
    (rgb(0.5, 0.38, 0.2) * hour.light).mix(haze, hazy),
  )
  if random(seed + 2) < 0.3 { return }

  outline = abs(aside) - min(half_width, spacing * 0.38)
  brush.cover(max(outline, max(tip.y - brush.at.y, (down - 1.3) * height)), color)
  cap = (rgb(0.16, 0.11, 0.1) * hour.light).mix(haze, hazy)
  brush.line(tip, tip - vec2(0, spacing * 0.06), spacing * 0.065, spacing * 0.02, cap)
}

fn paint_grass(edit brush: Brush, hour: Hour, time: F32) {
  above = surface(brush.at.x) - brush.at.y
  x = brush.at.x + above * sin(time * 1.5 + brush.at.x * 0.4) * 0.25
  blades = noise(vec2(x * 0.7, 1)) * (0.15 + abs(fract(x * 5) - 0.5) * noise(vec2(x * 9, 5)) * 1.6)
  brush.cover(above - blades, rgb(0.2, 0.24, 0.05) * hour.light)
}
