// All that a shader needs to know about the moment that's being drawn.
import shading { Rgb, Vec2, rgb }
import ./fields { Fields }
import ./hour { Hour }

// What the deepest, darkest cave is still lit by, so that the player can see to dig.
const gloom = rgb(0.055, 0.06, 0.085)

// `time` is in seconds, and `blur` is the width of a pixel, in cells.
pub data Stage { fields: Fields, hour: Hour, time: F32, blur: F32 }

pub fn Stage.light_at(self, at: Vec2) -> Rgb {
  gloom + @hour.light * @fields.cave_at(at).daylight * 0.8
}
