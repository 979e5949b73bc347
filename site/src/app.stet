// The page: it passes the player's orders to the world, moves the world on, and draws it on each
// frame.
import browser
import gpu
import graphics
import extra/gestures
import widgets/dialog { ConfirmDialog }
import widgets/toasts { ToastList }
import widgets/tooltips { Tooltips }
import ./choices
import ./controls { Order }
import ./keeping
import ./panels { Readings }
import ./report { Report }
import ./rules/city { City, is_same_but_for_roll, is_same_moment }
import ./rules/founding { Start }
import ./rules/layout { Layout }
import ./rules/news { Event }
import ./rules/works
import ./toolbar { Toolbar }
import ./turns { WaitingNotice }
import ./world { Sight, World }

// Nothing on the page throws the city away unless the player has said yes.
claim before controls.start_over(_) { dialog.confirm returned true }

// Time only passes by `run_clock`, which is given no pace while the Guide is open. A city that's
// just been made may also live through its first day.
claim before run_clock(_, pace) { pace == 0.0 or not choices.shows_guide }
claim never uses City.pass_minute except [run_clock, Start.city, Layout.open]

var screen: HTMLCanvasElement? = none
var has_gpu: Bool? = none
var latest: Report? = none

live can_undo = keeping.world.game.can_undo() and not turns.is_waiting

// A browser may take its GPU away, as after a long sleep, and then have none for a while.
task find_gpu {
  loop {
    @has_gpu = await gpu.start()
    if @has_gpu == true {
      await gpu.lost()
      @has_gpu = none
    }

    await sleep(2s)
  }
}

// The world keeps nothing on the GPU between frames, so it outlives the loss of one.
task play {
  run while @screen is some(canvas)

  var last_frame = await Window.next_frame()
  loop {
    now = await Window.next_frame()

    // A hidden tab gets no frames, so the gap is limited.
    seconds = min(now - last_frame, 200.0) / 1000.0
    last_frame = now
    if @has_gpu != true { continue }

    graphics.resize_to_display(canvas)
    controls.resize(F64(canvas.client_width), F64(canvas.client_height))
    keeping.catch_up()
    run_clock(seconds, if turns.is_waiting { 0.0 } else { choices.clock_pace.times })

    camera = controls.viewport.camera()
    keeping.world.draw(canvas, Sight {
      camera,
      lens: choices.lens,
      tool: choices.tool,
      aim: controls.aim,
    })

    @latest = Report.of(keeping.world.game.city, controls.aim)
  }
}

fn run_clock(seconds: F64, pace: F64) {
  events = keeping.advance(seconds, pace)
  announce(events)
  if events.any(event => event is :alarm(_)) { choices.choose_pace(:paused) }
}

// Orders don't wait for a frame, which a reload could come before.
task build {
  run while @has_gpu == true

  loop {
    await until controls.has_orders
    orders = controls.take_orders()
    keeping.change((edit world) => {
      for order in orders { obey(edit world, order) }
    })
  }
}

fn obey(edit world: World, order: Order) {
  claim order is :start_over(_) or is_same_but_for_roll(old world.game.city, world.game.city)
  claim order is :start_over(_) | :undo or is_same_moment(old world.game.city, world.game.city)

  before = copy world.game.city.chambers
  match order {
    :start_over(start) => {
      world = World(start.city())
      return
    }
    :undo => {
      turned_out = world.game.turned_out()
      if world.game.undo() is some(refusal) {
        toasts.show(refusal.reason)
      } else {
        announce(news.of_undo(before, turned_out, world.game.city))
      }

      return
    }
    :drag(it) => {
      if world.game.drag(it.tool, it.from, it.to, it.drag) is some(refusal) {
        explain_drag(refusal)
      }
    }
    :press(tool, cell) => {
      if world.game.press(tool, cell) is some(refusal) { toasts.show(refusal.reason) }
    }
  }

  announce(news.since(before, world.game.city))
}

// A fourth toast would replace the first, unless they're warnings, and many may leave or come
// back at once.
fn announce(events: [Event]) {
  for event in events {
    toasts.show(report.headline(event), kind: match event {
      :arrival(_) => :info
      :alarm(:gone(0)) => :success
      :departure(_, _) | :back(_) | :kept_away(_) | :alarm(_) => :warning
    })
  }
}

// A drag is an order for each move of the pointer, and one explanation will do for them all.
action explain_drag(refusal: works.Refusal) {
  skip if running

  toasts.show(refusal.reason)
  await sleep(5s)
}

fn hear_key(event: KeyEvent) {
  toolbar.hear_key(event)
  canvas = @screen else return

  // gestures leaves a key to whatever has the focus, but a button has no use for these.
  as_own = KeyEvent { ..event, target_is_self: true }
  motion = gestures.key(as_own, F64(canvas.client_width), F64(canvas.client_height)) else return
  controls.move_view(motion)
}

view Page() {
  <main
    class="dark"
    on.keydown={hear_key(event)}
    on.pointerdown={controls.land_on_page(event)}
    on.wheel={turns.take_turn()}
  >
    <div class="hill">
      <Hill/>
      if @latest is some(it) { <Readings report={it}/> }
      <WaitingNotice/>
      if @has_gpu == false { <p class="no-gpu">"This page needs WebGPU."</p> }
    </div>
    <Toolbar can_undo={@can_undo}/>
    <Tooltips/>
    <ToastList/>
    <ConfirmDialog/>
  </main>
}

view Hill() {
  <canvas
    role="img"
    aria-label="A city carved into a hill, seen from the side, with drafts of air running through it"
    class.looking={choices.tool == :look}
    on.mount={@screen = element}
    on.pointerdown={controls.land(event)}
    on.pointermove={controls.move(event)}
    on.pointerup={controls.lift(event)}
    on.pointercancel={controls.cancel(event)}
    on.pointerleave={controls.leave(event)}
    on.contextmenu.prevent={}
    on.wheel.prevent={controls.move_view(gestures.wheel(event, always_zooms: true))}
  ></canvas>
}
