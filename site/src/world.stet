// The city, together with all that only moves for the eye, and the order that it's drawn in.
import browser
import graphics { Frame }
import shading { Camera2d, Rgb, black, exp, transparent }
import ./folk/people { People }
import ./rules/city { City }
import ./rules/day
import ./rules/grid { Cell }
import ./rules/works { Tool }
import ./scene/dials
import ./scene/fields { Carving, Fields }
import ./scene/figures
import ./scene/flames
import ./scene/furniture
import ./scene/haze { Lens }
import ./scene/hour { Hour }
import ./scene/marks
import ./scene/millstones { Millstones }
import ./scene/mouths { Plumes }
import ./scene/rock
import ./scene/stage { Stage }
import ./scene/wisps { Wisps }

// At the usual pace, a day and a night take a minute.
const minutes_per_second = 24.0

// `part_minute` is the time that the city has yet to catch up on.
pub type World {
  pub city: City,
  carving: Carving,
  people: People,
  wisps: Wisps,
  plumes: Plumes,
  millstones: Millstones,
  time: F64 = 0.0,
  part_minute: F64 = 0.0,
}

pub fn World.new(take city: City) -> World {
  World {
    carving: Carving.of(city),
    people: People.of(city),
    wisps: Wisps.of(city),
    plumes: Plumes.of(city),
    millstones: Millstones.of(city),
    city,
  }
}

// `pace` is how many times as fast as usual the city's clock runs.
pub fn World.advance(edit self, seconds: F64, pace: F64) {
  minutes = seconds * pace * minutes_per_second
  @time += seconds
  @part_minute += minutes
  while @part_minute >= 1.0 {
    @city.pass_minute()
    @part_minute -= 1.0
  }

  @stir(F32(minutes))
  @carving.follow(@city, F32(seconds))
  @millstones.roll(@city, F32(seconds))
}

// Moves the people and what rides on the wind, in steps too short to jump a wall.
fn World.stir(edit self, minutes: F32) {
  steps = minutes.ceil().to_int_clamped(0, 100)
  for _ in 0..steps {
    @people.live(@city, minutes / F32(steps))
    @wisps.drift(@city, minutes / F32(steps))
    @plumes.drift(@city, minutes / F32(steps))
  }
}

pub fn World.draw(
  self,
  canvas: HTMLCanvasElement,
  camera: Camera2d,
  lens: Lens,
  tool: Tool,
  aim: Cell?,
) {
  var frame = Frame(canvas)
  fields = Fields.new(edit frame, @city, @carving)
  burning = flames.all(@city, F32(@time))
  stage = Stage {
    fields,
    firelight: flames.light_map(edit frame, burning, fields),
    hour: Hour(F32(day.hour(@city.minute) + @part_minute / 60.0)),
    time: F32(@time),
    air_time: F32((F64(@city.minute % day.minutes_per_day) + @part_minute) / minutes_per_second),
    blur: camera.size.y / F32(frame.height),
  }

  scene = frame.render_to_texture(frame.width, frame.height, transparent, (edit pass) => {
    pass.camera = camera
    pass.fill(pixel => rock.backdrop(pixel.position_2d(), stage))
    furniture.draw(edit pass, @city, stage)
    figures.draw_timbers(edit pass, @people, @city, stage)
    pass.fill_with_alpha(:premultiplied, pixel => haze.color_at(pixel.position_2d(), stage, lens))
    @wisps.draw(edit pass, stage)
    figures.draw(edit pass, @people, @city, stage)
    flames.draw(edit pass, burning, stage)
    @millstones.draw(edit pass, stage)
    dials.draw(edit pass, @city, stage)
    @plumes.draw(edit pass, stage)
    mouths.draw_arrows(edit pass, @city, stage)
    if aim is some(cell) {
      marks.draw(edit pass, works.plan(@city, tool, cell), cell, @city, stage)
    }
  })

  frame.render_to_screen(
    black,
    (edit pass) => pass.fill(pixel => develop(pixel.sample(scene, pixel.uv).rgb())),
  )
}

// Lets flames and the sun fade gently to white, as they do on film.
fn develop(light: Rgb) -> Rgb {
  light.map(amount => (1 - exp(max(amount, 0) * -1.8)).pow(1.15))
}
