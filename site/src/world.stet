// The city, together with all that only moves for the eye, and the order that it's drawn in.
import browser
import graphics { Frame, RenderPass }
import shading { Camera2d, Rgb, black, exp, transparent }
import ./folk/band { Raider }
import ./folk/people { People }
import ./rules/city { City }
import ./rules/day
import ./rules/game { Game }
import ./rules/grid { Cell }
import ./rules/news { Event }
import ./rules/works { Tool }
import ./scene/dials
import ./scene/fields { Carving, Fields }
import ./scene/figures
import ./scene/flames { Flame }
import ./scene/furniture
import ./scene/haze { Lens }
import ./scene/hour { Hour }
import ./scene/marks
import ./scene/millstones { Millstones }
import ./scene/mouths { Plumes }
import ./scene/raid
import ./scene/rock
import ./scene/stage { Stage }
import ./scene/wisps { Wisps }

// At the usual pace, a day and a night take a minute.
const minutes_per_second = 24.0

// `part_minute` is the time that the city has yet to catch up on.
pub type World {
  pub game: Game,
  carving: Carving,
  people: People,
  wisps: Wisps,
  plumes: Plumes,
  millstones: Millstones,
  time: F64 = 0.0,
  part_minute: F64 = 0.0,
}
  // No whole minute is left owing, which would pass even in a pause.
  claim not (@part_minute >= 1.0)

pub fn World.new(take city: City) -> World {
  World {
    carving: Carving.of(city),
    people: People.of(city),
    wisps: Wisps.of(city),
    plumes: Plumes.of(city),
    millstones: Millstones.of(city),
    game: Game(city),
  }
}

// `pace` is how many times as fast as usual the city's clock runs. Returns who came and went. An
// alarm stops the clock in its own minute, and the rest of the time is dropped.
pub fn World.advance(edit self, seconds: F64, pace: F64) -> ignorable List<Event> {
  claim if pace == 0.0 { identical(@game, old @game) }

  var events = List<Event>()
  var minutes = seconds * pace * minutes_per_second
  @time += seconds
  @part_minute += minutes
  while @part_minute >= 1.0 {
    invariant if pace == 0.0 { identical(@game, old @game) and not (@part_minute >= 1.0) }

    before = copy @game.city.chambers
    @game.pass_minute()
    events += news.since(before, @game.city)
    @part_minute -= 1.0
    if news.alarm(@game.city) is some(alarm) {
      events.push(:alarm(alarm))
      minutes -= @part_minute
      @part_minute = 0.0
    }
  }

  @stir(F32(minutes))
  @carving.follow(@game.city, F32(seconds))
  @millstones.roll(@game.city, F32(seconds))
  events
}

// Moves the people and what rides on the wind, in steps too short to jump a wall.
fn World.stir(edit self, minutes: F32) {
  steps = minutes.ceil().to_int_clamped(0, 100)
  for _ in 0..steps {
    @people.live(@game.city, minutes / F32(steps))
    @wisps.drift(@game.city, minutes / F32(steps))
    @plumes.drift(@game.city, minutes / F32(steps))
  }
}

// How the player is looking at the world, and which cell their tool is over.
pub data Sight { camera: Camera2d, lens: Lens, tool: Tool, aim: Cell? }

pub fn World.draw(self, canvas: HTMLCanvasElement, sight: Sight) {
  var frame = Frame(canvas)
  burning = flames.all(@game.city, F32(@time))
  raiders = band.all(@game.city, F32(@part_minute))
  stage = @set_stage(edit frame, burning + raid.torches(raiders), sight.camera)
  scene = frame.render_to_texture(frame.width, frame.height, transparent, (edit pass) => {
    pass.camera = sight.camera
    @draw_hill(edit pass, stage, burning, raiders, sight.lens)
    @draw_signs(edit pass, stage, sight)
  })

  frame.render_to_screen(
    black,
    (edit pass) => pass.fill(pixel => develop(pixel.sample(scene, pixel.uv).rgb())),
  )
}

fn World.set_stage(self, edit frame: Frame, burning: [Flame], camera: Camera2d) -> Stage {
  fields = Fields.new(edit frame, @game.city, @carving)
  since_midnight = F64(@game.city.minute % day.minutes_per_day) + @part_minute
  Stage {
    fields,
    firelight: flames.light_map(edit frame, burning, fields),
    hour: Hour(F32(since_midnight / 60.0)),
    time: F32(@time),
    air_time: F32(since_midnight / minutes_per_second),
    blur: camera.size.y / F32(frame.height),
  }
}

// From back to front. People and flames are in front of the haze, so that it never hides them.
fn World.draw_hill(
  self,
  edit pass: RenderPass,
  stage: Stage,
  burning: [Flame],
  raiders: [Raider],
  lens: Lens,
) {
  pass.fill(pixel => rock.backdrop(pixel.position_2d(), stage))
  furniture.draw(edit pass, @game.city, stage)
  figures.draw_timbers(edit pass, @people, @game.city, stage)
  pass.fill_with_alpha(:premultiplied, pixel => haze.color_at(pixel.position_2d(), stage, lens))
  raid.draw_ground(edit pass, @game.city, stage)
  @wisps.draw(edit pass, stage)
  figures.draw(edit pass, @people, @game.city, stage)
  flames.draw(edit pass, burning, stage)
  @millstones.draw(edit pass, stage)
  @plumes.draw(edit pass, stage)
  raid.draw_raiders(edit pass, raiders, stage)
}

// What's only there to tell the player something.
fn World.draw_signs(self, edit pass: RenderPass, stage: Stage, sight: Sight) {
  dials.draw(edit pass, @game.city, stage)
  mouths.draw_arrows(edit pass, @game.city, stage)
  raid.draw_warnings(edit pass, @game.city, stage)
  cell = sight.aim else return
  marks.draw(edit pass, works.plan(@game.city, sight.tool, cell), cell, @game.city, stage)
}

// Lets flames and the sun fade gently to white, as they do on film.
fn develop(light: Rgb) -> Rgb {
  light.map(amount => (1 - exp(max(amount, 0) * -1.8)).pow(1.15))
}
