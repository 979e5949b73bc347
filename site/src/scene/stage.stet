// All that a shader needs to know about the moment that's being drawn.
import graphics { Texture }
import shading { Rgb, Vec2, rgb }
import ./fields { Fields }
import ./hour { Hour }
import ./places { hill_size }

// What the deepest, darkest cave is still lit by, so that the player can see to dig.
const gloom = rgb(0.055, 0.06, 0.085)

// `time` is in seconds, and so is `air_time`, which keeps the city's pace. `blur` is the width of a
// pixel, in cells.
pub data Stage {
  fields: Fields,
  firelight: Texture,
  hour: Hour,
  time: F32,
  air_time: F32,
  blur: F32,
}

pub fn Stage.light_at(self, at: Vec2) -> Rgb {
  gloom + @hour.light * @fields.cave_at(at).daylight * 0.8 + @firelight_at(at)
}

pub fn Stage.firelight_at(self, at: Vec2) -> Rgb { @firelight.sample(at / hill_size).rgb() }
