// The light of the time of day, which colors everything outdoors and reaches a little way in.
import math { tau }
import shading { Rgb, Vec2, cos, rgb, sin, smoothstep, vec2 }

// `daylight` and `twilight` run from 0.0 to 1.0. The moon is always opposite the sun.
pub data Hour { sun: Vec2, moon: Vec2, daylight: F32, twilight: F32, light: Rgb }

pub fn Hour.new(hour: F32) -> Hour {
  angle = (hour - 12.5) / 24 * tau
  height = cos(angle)
  daylight = smoothstep(-0.3, 0.3, height)
  twilight = smoothstep(0.5, 0.0, (height + 0.02).abs())
  swing = vec2(sin(angle) * 35, height * -9.5)
  Hour {
    sun: vec2(40, 12) + swing,
    moon: vec2(40, 12) - swing,
    daylight,
    twilight,
    light: rgb(0.07, 0.1, 0.2)
      .mix(rgb(1.15, 1.05, 0.9), daylight)
      .mix(rgb(0.9, 0.45, 0.3), twilight * 0.55),
  }
}
