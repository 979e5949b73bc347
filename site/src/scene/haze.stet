// The air itself, drawn over everything that stands in it. Stale air is a sour green murk, and
// smoke is gray. A lens replaces those with a map of one measurement.
import shading {
  Rgb, Rgba, Vec2, abs, exp, fract, mix, noise, rgb, saturate, smoothstep, transparent, vec2,
}
import ../rules/chambers { stale_limit_percent }
import ../rules/terrain { surface }
import ./fields { Gas }
import ./stage { Stage }

pub type Lens = plain | freshness | warmth

pub const stale_limit = F32(stale_limit_percent) / 100

pub fn color_at(at: Vec2, stage: Stage, lens: Lens) -> Rgba {
  cover = stage.fields.opening(at, stage.blur) * smoothstep(-0.1, 0.3, at.y - surface(at.x))
  if cover == 0 { return transparent }

  gas = stage.fields.gas_at(at)
  paint = match lens {
    :plain => murk(at, gas, stage)
    :freshness => freshness_color(gas.stale).opaque() * 0.88
    :warmth => warmth_color(gas.warmth).opaque() * 0.88
  }

  paint * cover * saturate(gas.density * 2)
}

fn murk(at: Vec2, gas: Gas, stage: Stage) -> Rgba {
  curls = billows(at, stage.fields.wind_at(at), stage.air_time)
  light = stage.light_at(at)
  sour = rgb(0.12, 0.23, 0.035) * (light.g * 0.6 + 0.45)
  staleness = smoothstep(0.1, stale_limit * 1.4, gas.stale) * mix(0.66, 0.36, curls)
  smoke = 1 - exp(gas.smoke * -4.5 * curls * curls)
  ((light * 0.22 + 0.09).opaque() * smoke * 0.7).mix(sour.opaque(), staleness)
}

// Noise that's carried along by the wind. It would soon be stretched to threads, so two copies take
// turns to fade out and start again.
fn billows(at: Vec2, wind: Vec2, time: F32) -> F32 {
  (first, second) = (fract(time * 1.1), fract(time * 1.1 + 0.5))
  mix(
    curl(at - wind * (first - 0.5) * 14),
    curl(at - wind * (second - 0.5) * 14 + 31),
    abs(first * 2 - 1),
  )
}

fn curl(at: Vec2) -> F32 {
  twisted = at + vec2(noise(at * 0.9), noise(at * 0.9 + 9)) * 1.4
  smoothstep(0.1, 0.9, noise(twisted * 0.9) * 0.7 + noise(twisted * 2.3) * 0.3)
}

// Blue while the air is good, yellow as it nears the limit, and red from there on.
pub fn freshness_color(stale: F32) -> Rgb {
  rgb(0.03, 0.32, 0.8)
    .mix(rgb(0.08, 0.6, 0.4), smoothstep(0.02, stale_limit * 0.5, stale))
    .mix(rgb(1, 0.7, 0.06), smoothstep(stale_limit * 0.5, stale_limit * 0.8, stale))
    .mix(rgb(0.75, 0.03, 0.04), smoothstep(stale_limit * 0.88, stale_limit, stale))
}

fn warmth_color(degrees: F32) -> Rgb {
  rgb(0.12, 0.5, 1.2)
    .mix(rgb(0.07, 0.04, 0.22), smoothstep(0, 14, degrees))
    .mix(rgb(0.8, 0.08, 0.08), smoothstep(13, 24, degrees))
    .mix(rgb(2, 1.1, 0.12), smoothstep(22, 48, degrees))
}
