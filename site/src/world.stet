// The city, together with all that only moves for the eye, and the order that it's drawn in.
import browser
import graphics { Frame }
import shading { Camera2d, Rgb, black, exp, transparent }
import ./rules/city { City }
import ./rules/day
import ./scene/fields { Carving, Fields }
import ./scene/hour { Hour }
import ./scene/rock
import ./scene/stage { Stage }

// At the usual pace, a day and a night take a minute.
const minutes_per_second = 24.0

// `part_minute` is the time that the city has yet to catch up on.
pub type World { pub city: City, carving: Carving, time: F64 = 0.0, part_minute: F64 = 0.0 }

pub fn World.new(take city: City) -> World { World { carving: Carving.of(city), city } }

pub fn World.advance(edit self, seconds: F64) {
  @time += seconds
  @part_minute += seconds * minutes_per_second
  while @part_minute >= 1.0 {
    @city.pass_minute()
    @part_minute -= 1.0
  }

  @carving.follow(@city, F32(seconds))
}

pub fn World.draw(self, canvas: HTMLCanvasElement, camera: Camera2d) {
  var frame = Frame(canvas)
  stage = Stage {
    fields: Fields.new(edit frame, @city, @carving),
    hour: Hour(F32(day.hour(@city.minute) + @part_minute / 60.0)),
    time: F32(@time),
    blur: camera.size.y / F32(frame.height),
  }

  scene = frame.render_to_texture(frame.width, frame.height, transparent, (edit pass) => {
    pass.camera = camera
    pass.fill(pixel => rock.backdrop(pixel.position_2d(), stage))
  })

  frame.render_to_screen(
    black,
    (edit pass) => pass.fill(pixel => develop(pixel.sample(scene, pixel.uv).rgb())),
  )
}

// Lets flames and the sun fade gently to white, as they do on film.
fn develop(light: Rgb) -> Rgb { light.map(amount => 1 - exp(amount * -1.5)) }
